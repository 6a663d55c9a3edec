// Works out the order that the pipeline was meant to run in: a legal one in which readers follow
// their producers, and winners have their way as far as that allows. Every suggestion points
// forward in this one order, so they can't form a cycle.
part proofs/plan

import bitset { BitSet }
import ./dag { Dag }
import ./orders { are_earlier }
import ./pipeline { Pipeline }
import ./precedence { Precedence }
import ./preference
import ./scheduler { Scheduler }
import ./sharing { are_partners, reads_from, writers_of_reads }
import ./wishes as wishing { Wish, asks, is_wish }

// A read that only works if another step has written the resource first. Any writer will do.
pub data Demand { reader: Size, resource: Size }

pub type Plan {
  pub readonly order: List<Size>,
  // Where each step is in `order`.
  pub readonly positions: List<Size>,
  // None of these can be met without giving up a declared dependency or another demand.
  pub readonly unmet: Set<Demand>,
}
  claim orders.are_positions(@positions, @order)

// The plan with no winners named.
pub fn Plan.new(pipeline: Pipeline, partners: [BitSet]) -> Plan {
  claim result.fits(pipeline)
  claim are_forced(pipeline, result.unmet)

  // First, a strict run makes every reader wait for a producer. Usually all the steps get to run.
  // Those that don't are stuck in a cycle of waits, or behind one.
  demands = all_demands(pipeline)
  strict = scheduler_for(pipeline, demands)
  strict_order = strict.run(pipeline, pipeline.first_traces)
  unstuck = BitSet.of(strict_order)

  // Then a relaxed scheduler starts with just the waits that can't get any step stuck.
  var relaxed = scheduler_for(pipeline, demands.filter(it => is_sure(pipeline, unstuck, it)))
  prove never_sticks(pipeline, relaxed.waiting_readers) by {
    sure_demands_never_stick(pipeline, relaxed.waiting_readers, strict_order)
  }

  // It takes on the other waits a reader at a time. One that would close a cycle is a conflict.
  var unmet = Set<Demand>()
  doubtful = demands.filter(it => not is_sure(pipeline, unstuck, it))
  by_reader = doubtful.group_by(it => it.reader)
  for reader, wanted in by_reader {
    invariant relaxed.is_for(pipeline) and never_sticks(pipeline, relaxed.waiting_readers)
    invariant is_sound(pipeline, relaxed.waiting_readers, unmet)
    invariant every demand in demands {
      is_awaited(relaxed.waiting_readers, demand)
        or unmet.has(demand)
        or (_rest.has(demand.reader) and doubtful.has(demand))
    }

    prove every demand in doubtful {
      if demand.reader == reader { wanted.has(demand) }
    }

    settle(pipeline, reader, wanted, edit relaxed, edit unmet)
  }

  // Last, of the orders that obey all those waits, one is chosen that keeps to the traces. That
  // only chooses among steps that are ready, so the proofs don't depend on it.
  draft = relaxed.run(pipeline, pipeline.first_traces)
  preferred = preference.preferred_positions(pipeline, partners, relaxed.waiting_readers, draft)
  order = relaxed.run(pipeline, preferred)
  positions = orders.positions_in(pipeline.dag, order)
  spec waiting = relaxed.waiting_readers
  prove every demand in unmet { not is_fed(pipeline, positions, demand) } by {
    stuck_is_never_fed(pipeline, waiting, order, positions, demand)
  }

  prove every demand: Demand {
    if is_awaited(waiting, demand) { is_fed(pipeline, positions, demand) }
  } by {
    awaited_is_fed(pipeline, waiting, order, positions, demand)
  }

  proof stuck_demands_are_forced(pipeline, waiting, unmet)
  Plan { positions, order, unmet }
}

// Turns the races that go against a winner, as far as it can. A trace can't show which writer
// deletes a file, so each step stays after every writer of what it reads that it now follows.
pub fn Plan.with_winners(
  self,
  pipeline: Pipeline,
  partners: [BitSet],
  winners: Map<Text, Text>,
) -> Plan {
  proved require @fits(pipeline), are_forced(pipeline, @unmet)
  claim result.fits(pipeline) and identical(result.unmet, @unmet)
  claim keeps_reads(pipeline, @positions, result.positions)
  claim grants_what_it_can(pipeline, winners, @positions, result.positions)
  claim if winners.is_empty() { identical(result, self) }

  wishes = wishing.find_wishes(pipeline, winners)
  pending = wishing.by_priority(
    pipeline,
    wishes.filter(wish => @positions[wish.later] < @positions[wish.earlier]),
  )
  if pending.is_empty() { return self }

  firm = @firm_needs(pipeline, wishes)
  var settled = Precedence(firm, self)
  settled.grant(pending)

  // Arranging the steps again could swap two writers that no winner asked about. So if no race was
  // turned, the advice stays as if no winner had been named.
  if not settled.has_granted_any(pending) {
    proof settled_order_suits_winners(
      pipeline, winners, self, wishes, firm, pending, settled, @positions,
    )
    return self
  }

  order = preference.preferred_order(pipeline, partners, settled)
  prove orders.is_legal(pipeline.dag.needs, order) by {
    prove every step, direct in pipeline.dag.needs {
      every need in direct { firm[step].has(need) and settled.needs[step].has(need) }
    }
  }

  positions = orders.positions_in(pipeline.dag, order)
  prove are_earlier(settled.needs, positions)
  proof settled_order_suits_winners(
    pipeline, winners, self, wishes, firm, pending, settled, positions,
  )
  proof same_reads_are_fed(pipeline, self, positions)
  Plan { positions, order, unmet: @unmet }
}

// For each step, those that it now follows and that no winner may put after it.
fn Plan.firm_needs(self, pipeline: Pipeline, wishes: [Wish]) -> List<BitSet> {
  proved require @fits(pipeline)
  claim are_firm(pipeline, @positions, wishes, result)

  var wanted = writers_of_reads(pipeline)
  spec writers = wanted
  for step, needs in pipeline.dag.needs {
    invariant wanted.size == writers.size and every later, steps in wanted {
      every earlier: Size {
        steps.has(earlier)
          == (writers[later].has(earlier)
            or (later < step and pipeline.dag.needs[later].has(earlier)))
      }
    }

    wanted[step].add_all(BitSet.of(needs))
  }

  spec needed = wanted
  for at, wish in wishes {
    invariant wanted.size == needed.size and every later, steps in wanted {
      every earlier: Size {
        steps.has(earlier) == (needed[later].has(earlier) or asks(wishes[..at], earlier, later))
      }
    }

    wanted[wish.later].add(wish.earlier)
  }

  @earlier_among(wanted)
}

// For each step, those in its set that the plan puts before it.
pub fn Plan.earlier_among(self, sets: [BitSet]) -> List<BitSet> {
  proved require sets.size == @positions.size
  claim result.size == sets.size and every step, steps in result {
    every other: Size {
      steps.has(other)
        == (sets[step].has(other) and other < sets.size and @positions[other] < @positions[step])
    }
  }

  var earlier = copy sets, done = BitSet.new()
  for position, step in @order {
    invariant every other: Size {
      done.has(other) == (other < sets.size and @positions[other] < position)
    }

    invariant earlier.size == sets.size and every later, steps in earlier {
      every other: Size {
        steps.has(other)
          == (sets[later].has(other)
            and (@positions[later] >= position
              or (other < sets.size and @positions[other] < @positions[later])))
      }
    }

    earlier[step].retain_all(done)
    done.add(step)
  }

  earlier
}

fn all_demands(pipeline: Pipeline) -> List<Demand> {
  claim every demand: Demand { result.has(demand) == is_demand(pipeline, demand) }

  var demands = List<Demand>()
  for reader, touched in pipeline.touched {
    for number in touched.reads {
      invariant every demand: Demand {
        demands.has(demand)
          == (is_demand(pipeline, demand)
            and (demand.reader < reader
              or (demand.reader == reader and not _rest.has(demand.resource))))
      }

      if pipeline.needs_producer(reader, number) {
        demands.push(Demand { reader, resource: number })
      }
    }
  }

  demands
}

fn scheduler_for(pipeline: Pipeline, demands: [Demand]) -> Scheduler {
  claim result.is_for(pipeline)
  claim every demand: Demand {
    is_awaited(result.waiting_readers, demand) == demands.has(demand)
  }

  claim every resource, readers in result.waiting_readers {
    every reader in readers { demands.has(Demand { reader, resource }) }
  }

  var made = Scheduler(pipeline)
  for at, demand in demands {
    invariant every done in demands[..at] { is_awaited(made.waiting_readers, done) }
    invariant every resource, readers in made.waiting_readers {
      every reader in readers { demands.has(Demand { reader, resource }) }
    }

    made.wait_for(demand.reader, demand.resource)
  }

  made
}

// These demands can all be met together, by running the steps that don't get stuck, and then the
// others by number. That feeds a stuck reader if any writer has a lower number than it does.
fn is_sure(pipeline: Pipeline, unstuck: BitSet, demand: Demand) -> Bool {
  unstuck.has(demand.reader) or pipeline.lowest_writer(demand.resource) < demand.reader
}

// A reader can wait for exactly the writers that can run without it.
fn settle(
  pipeline: Pipeline,
  reader: Size,
  wanted: [Demand],
  edit relaxed: Scheduler,
  edit unmet: Set<Demand>,
) {
  proved require relaxed.is_for(pipeline) and never_sticks(pipeline, relaxed.waiting_readers)
  proved require is_sound(pipeline, relaxed.waiting_readers, unmet)
  proved require every demand in wanted { demand.reader == reader and is_demand(pipeline, demand) }
  claim relaxed.is_for(pipeline) and never_sticks(pipeline, relaxed.waiting_readers)
  claim is_sound(pipeline, relaxed.waiting_readers, unmet)
  claim every demand: Demand {
    if wanted.has(demand)
        or (old unmet).has(demand)
        or is_awaited(old relaxed.waiting_readers, demand) {
      unmet.has(demand) or is_awaited(relaxed.waiting_readers, demand)
    }
  }

  without_reader = relaxed.run(pipeline, pipeline.first_traces, withheld: reader)
  independent = BitSet.of(without_reader)
  for at, demand in wanted {
    // Only the reader gets new waits, so one run without it does for all its demands.
    invariant scheduler.is_feasible(pipeline, relaxed.waiting_readers, without_reader)
    invariant scheduler.is_finished(pipeline, relaxed.waiting_readers, without_reader, reader)
    invariant is_sound(pipeline, relaxed.waiting_readers, unmet)
    invariant every done: Demand {
      if wanted[..at].has(done)
          or (old unmet).has(done)
          or is_awaited(old relaxed.waiting_readers, done) {
        unmet.has(done) or is_awaited(relaxed.waiting_readers, done)
      }
    }

    if pipeline.resources[demand.resource].writers.any(writer => independent.has(writer)) {
      spec waiting = relaxed.waiting_readers
      relaxed.wait_for(reader, demand.resource)
      proof more_waits_free_nothing(pipeline, waiting, relaxed.waiting_readers)
      proof one_more_wait_never_sticks(pipeline, waiting, relaxed.waiting_readers, without_reader)
    } else {
      unmet.add(demand)
    }
  }
}

// The order is legal, and `unmet` has exactly the demands that it doesn't feed.
pub spec fn Plan.fits(self, pipeline: Pipeline) -> Bool {
  orders.is_legal(pipeline.dag.needs, @order)
    and orders.are_legal_positions(pipeline.dag, @positions)
    and every demand: Demand {
      @unmet.has(demand)
        == (is_demand(pipeline, demand) and not is_fed(pipeline, @positions, demand))
    }
}

// Each step still follows the writers of what it reads that it did in `plain`.
pub spec fn keeps_reads(pipeline: Pipeline, plain: [Size], positions: [Size]) -> Bool {
  positions.size == plain.size and every reader in 0..plain.size {
    every writer in 0..plain.size {
      if reads_from(pipeline, reader, writer) and plain[writer] < plain[reader] {
        positions[writer] < positions[reader]
      }
    }
  }
}

// No order that does as much for the readers and the winners grants a wish that this doesn't.
pub spec fn grants_what_it_can(
  pipeline: Pipeline,
  winners: Map<Text, Text>,
  plain: [Size],
  positions: [Size],
) -> Bool {
  every alternative: [Size] {
    if orders.are_legal_positions(pipeline.dag, alternative)
        and keeps_reads(pipeline, plain, alternative)
        and grants_as_much(pipeline, winners, positions, alternative) {
      grants_as_much(pipeline, winners, alternative, positions)
    }
  }
}

// The `alternative` positions grant each wish that `positions` do.
pub spec fn grants_as_much(
  pipeline: Pipeline,
  winners: Map<Text, Text>,
  positions: [Size],
  alternative: [Size],
) -> Bool {
  alternative.size == positions.size and every later in 0..alternative.size {
    every earlier in 0..alternative.size {
      if is_wish(pipeline, winners, earlier, later) and positions[earlier] < positions[later] {
        alternative[earlier] < alternative[later]
      }
    }
  }
}

// Some writer of the resource comes before its reader.
pub spec fn is_fed(pipeline: Pipeline, positions: [Size], demand: Demand) -> Bool {
  demand.reader < positions.size
    and demand.resource < pipeline.resources.size
    and any writer in pipeline.resources[demand.resource].writers {
      writer < positions.size and positions[writer] < positions[demand.reader]
    }
}

// No run that serves all the other demands gets to one of these writers before its reader.
pub spec fn are_forced(pipeline: Pipeline, unmet: Set<Demand>) -> Bool {
  every started: [Bool] {
    every positions: [Size] {
      if serves(pipeline, unmet, started, positions) {
        every demand in unmet { reader_is_first(pipeline, started, demand) }
      }
    }
  }
}

pub spec fn reader_is_first(pipeline: Pipeline, started: [Bool], demand: Demand) -> Bool {
  demand.reader < started.size
    and demand.resource < pipeline.resources.size
    and every writer in pipeline.resources[demand.resource].writers {
      if writer < started.size and started[writer] { started[demand.reader] }
    }
}

// Each step that has started came after all that it needs, and after a writer for each of its
// demands that isn't excused.
pub spec fn serves(
  pipeline: Pipeline,
  excused: Set<Demand>,
  started: [Bool],
  positions: [Size],
) -> Bool {
  orders.are_legal_positions(pipeline.dag, positions)
    and orders.respects(started, pipeline.dag.needs)
    and every demand: Demand {
      if is_demand(pipeline, demand) and started[demand.reader] and not excused.has(demand) {
        any writer in pipeline.resources[demand.resource].writers {
          started[writer] and positions[writer] < positions[demand.reader]
        }
      }
    }
}

pub spec fn is_demand(pipeline: Pipeline, demand: Demand) -> Bool {
  pipeline.touched.get(demand.reader) is some(touched)
    and pipeline.resources.get(demand.resource) is some(resource)
    and touched.reads.has(demand.resource)
    and (not touched.writes.has(demand.resource)
      or pipeline.updated[demand.reader].has(demand.resource))
    and not resource.is_source
    and resource.writers.size > 0
}

pub spec fn is_met(pipeline: Pipeline, plan: Plan, demand: Demand) -> Bool {
  is_demand(pipeline, demand) and not plan.unmet.has(demand)
}

// With these positions, each read that the plan feeds has a producer.
pub spec fn feeds_as_planned(pipeline: Pipeline, plan: Plan, positions: [Size]) -> Bool {
  every demand: Demand {
    if is_met(pipeline, plan, demand) { is_fed(pipeline, positions, demand) }
  }
}

// No step has started without a partner that the plan puts before it.
pub spec fn follows_plan(pipeline: Pipeline, plan: Plan, started: [Bool]) -> Bool {
  started.size == plan.positions.size and every later in 0..started.size {
    every earlier in 0..started.size {
      if are_partners(pipeline, later, earlier)
          and plan.positions[earlier] < plan.positions[later]
          and started[later] {
        started[earlier]
      }
    }
  }
}
