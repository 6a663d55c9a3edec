// Works out the order that the pipeline was meant to run in: a legal one in which readers follow
// their producers. Every suggestion points forward in this one order, so they can't form a cycle.
import bitset { BitSet }
import ./dag { Dag }
import ./orders
import ./pipeline { Pipeline }
import ./scheduler { Scheduler }

// A read that only works if another step has written the resource first. Any writer will do.
pub data Demand { reader: Size, resource: Size }

pub type Plan {
  pub readonly order: List<Size>,
  // Where each step is in `order`.
  pub readonly positions: List<Size>,
  // None of these can be met without giving up a declared dependency or another demand.
  pub readonly unmet: Set<Demand>,
}
  claim orders.are_positions(@positions, @order)

pub fn Plan.new(pipeline: Pipeline) -> Plan {
  claim orders.is_legal(pipeline.dag, result.order)
  claim orders.is_ranking(pipeline.dag, result.positions)

  demands = all_demands(pipeline)
  strict = scheduler_for(pipeline, demands)
  strict_order = strict.run(pipeline)
  unstuck = BitSet.of(strict_order)
  var relaxed = scheduler_for(pipeline, demands.filter(it => is_sure(pipeline, unstuck, it)))
  prove never_sticks(pipeline, relaxed.waiting_readers) by {
    sure_demands_never_stick(pipeline, relaxed.waiting_readers, strict_order)
  }

  var unmet = Set<Demand>()
  doubtful = demands.filter(it => not is_sure(pipeline, unstuck, it)).group_by(it => it.reader)
  for reader, wanted in doubtful {
    invariant relaxed.is_for(pipeline) and never_sticks(pipeline, relaxed.waiting_readers)

    settle(pipeline, reader, wanted, edit relaxed, edit unmet)
  }

  order = relaxed.run(pipeline)
  Plan { positions: orders.positions_in(pipeline.dag, order), order, unmet }
}

fn all_demands(pipeline: Pipeline) -> List<Demand> {
  claim every demand: Demand { result.has(demand) == is_demand(pipeline, demand) }

  var demands = List<Demand>()
  for reader, touched in pipeline.touched {
    invariant every demand: Demand {
      demands.has(demand) == (demand.reader < reader and is_demand(pipeline, demand))
    }

    for number in touched.reads {
      invariant every demand: Demand {
        demands.has(demand)
          == (is_demand(pipeline, demand)
            and (demand.reader < reader
              or (demand.reader == reader and not _rest.has(demand.resource))))
      }

      resource = pipeline.resources[number]
      if resource.is_source or resource.writers.is_empty() or touched.writes.has(number) {
        continue
      }

      demands.push(Demand { reader, resource: number })
    }
  }

  demands
}

fn scheduler_for(pipeline: Pipeline, demands: [Demand]) -> Scheduler {
  claim result.is_for(pipeline)
  claim every demand: Demand {
    is_awaited(result.waiting_readers, demand) == demands.has(demand)
  }

  claim every resource, readers in result.waiting_readers {
    every reader in readers { demands.has(Demand { reader, resource }) }
  }

  var made = Scheduler(pipeline)
  for at, demand in demands {
    invariant made.is_for(pipeline)
    invariant every done in demands[..at] { is_awaited(made.waiting_readers, done) }
    invariant every resource, readers in made.waiting_readers {
      every reader in readers { demands.has(Demand { reader, resource }) }
    }

    made.wait_for(demand.reader, demand.resource)
  }

  made
}

// These demands can all be met together, by running the steps that don't get stuck, and then the
// others by number. Usually that's all of them.
fn is_sure(pipeline: Pipeline, unstuck: BitSet, demand: Demand) -> Bool {
  unstuck.has(demand.reader) or pipeline.resources[demand.resource].writers[0] < demand.reader
}

// A reader can wait for exactly the writers that can run without it.
fn settle(
  pipeline: Pipeline,
  reader: Size,
  wanted: [Demand],
  edit relaxed: Scheduler,
  edit unmet: Set<Demand>,
) {
  proved require relaxed.is_for(pipeline) and never_sticks(pipeline, relaxed.waiting_readers)
  claim relaxed.is_for(pipeline) and never_sticks(pipeline, relaxed.waiting_readers)

  without_reader = relaxed.run(pipeline, withheld: reader)
  independent = BitSet.of(without_reader)
  for demand in wanted {
    invariant relaxed.is_for(pipeline) and never_sticks(pipeline, relaxed.waiting_readers)
    invariant scheduler.is_feasible(pipeline, relaxed.waiting_readers, without_reader)

    if pipeline.resources[demand.resource].writers.any(writer => independent.has(writer)) {
      spec waiting = relaxed.waiting_readers
      relaxed.wait_for(reader, demand.resource)
      proof one_more_wait_never_sticks(pipeline, waiting, relaxed.waiting_readers, without_reader)
    } else {
      unmet.add(demand)
    }
  }
}

pub spec fn is_demand(pipeline: Pipeline, demand: Demand) -> Bool {
  pipeline.touched.get(demand.reader) is some(touched)
    and pipeline.resources.get(demand.resource) is some(resource)
    and touched.reads.has(demand.resource)
    and not touched.writes.has(demand.resource)
    and not resource.is_source
    and resource.writers.size > 0
}

spec fn is_awaited(waiting: [List<Size>], demand: Demand) -> Bool {
  demand.resource < waiting.size and waiting[demand.resource].has(demand.reader)
}

// With these waits, a run only ends once every step has had its turn.
spec fn never_sticks(pipeline: Pipeline, waiting: [List<Size>]) -> Bool {
  every done: [Size] {
    if scheduler.is_finished(pipeline, waiting, done, none) {
      every step in 0..pipeline.dag.needs.size { done.has(step) }
    }
  }
}

proof fn sure_demands_never_stick(pipeline: Pipeline, waiting: [List<Size>], unstuck: [Size]) {
  require scheduler.is_feasible(pipeline, waiting, unstuck),
    waits_point_back(pipeline, waiting, unstuck)
  claim never_sticks(pipeline, waiting)

  prove every done: [Size] {
    if scheduler.is_finished(pipeline, waiting, done, none) {
      every step in 0..pipeline.dag.needs.size { done.has(step) }
    }
  } by {
    scheduler.finished_has_all(pipeline, waiting, done, none, unstuck)
    rest_run_by_number(pipeline, waiting, done, pipeline.dag.needs.size)
  }
}

// A step that isn't in `done` only waits for what a lower number writes.
spec fn waits_point_back(pipeline: Pipeline, waiting: [List<Size>], done: [Size]) -> Bool {
  waiting.size == pipeline.resources.size and every resource, readers in waiting {
    every reader in readers {
      done.has(reader) or any writer in pipeline.resources[resource].writers { writer < reader }
    }
  }
}

proof fn rest_run_by_number(pipeline: Pipeline, waiting: [List<Size>], done: [Size], count: Size) {
  require scheduler.is_finished(pipeline, waiting, done, none),
    waits_point_back(pipeline, waiting, done)
  require count <= pipeline.dag.needs.size
  claim every step in 0..count { done.has(step) }

  if count > 0 {
    rest_run_by_number(pipeline, waiting, done, count - 1)
    prove done.has(count - 1) or scheduler.is_ready(pipeline, waiting, done, count - 1)
  }
}

// A new wait does no harm if some writer of its resource can still run.
proof fn one_more_wait_never_sticks(
  pipeline: Pipeline,
  waiting: [List<Size>],
  more: [List<Size>],
  free: [Size],
) {
  require never_sticks(pipeline, waiting), scheduler.is_feasible(pipeline, more, free)
  require more.size == waiting.size
  require every resource, readers in more {
    readers == waiting[resource] or scheduler.has_writer(pipeline, free, resource)
  }

  claim never_sticks(pipeline, more)

  prove every done: [Size] {
    if scheduler.is_finished(pipeline, more, done, none) {
      scheduler.is_finished(pipeline, waiting, done, none)
    }
  } by {
    scheduler.finished_has_all(pipeline, more, done, none, free)
  }
}
