// Why the plan runs every step, and only gives up a demand when it has to.
part of plan

spec fn is_awaited(waiting: [List<Size>], demand: Demand) -> Bool {
  demand.resource < waiting.size and waiting[demand.resource].has(demand.reader)
}

// With these waits, a run only ends once every step has had its turn.
spec fn never_sticks(pipeline: Pipeline, waiting: [List<Size>]) -> Bool {
  every done: [Size] {
    if scheduler.is_finished(pipeline, waiting, done, none) {
      every step in 0..pipeline.dag.needs.size { done.has(step) }
    }
  }
}

proof fn sure_demands_never_stick(pipeline: Pipeline, waiting: [List<Size>], unstuck: [Size]) {
  require scheduler.is_feasible(pipeline, waiting, unstuck),
    waits_point_back(pipeline, waiting, unstuck)
  claim never_sticks(pipeline, waiting)

  prove every done: [Size] {
    if scheduler.is_finished(pipeline, waiting, done, none) {
      every step in 0..pipeline.dag.needs.size { done.has(step) }
    }
  } by {
    scheduler.finished_has_all(pipeline, waiting, done, none, unstuck)
    rest_run_by_number(pipeline, waiting, done, pipeline.dag.needs.size)
  }
}

// A step that isn't in `done` only waits for what a lower number writes.
spec fn waits_point_back(pipeline: Pipeline, waiting: [List<Size>], done: [Size]) -> Bool {
  waiting.size == pipeline.resources.size and every resource, readers in waiting {
    every reader in readers {
      done.has(reader) or any writer in pipeline.resources[resource].writers { writer < reader }
    }
  }
}

proof fn rest_run_by_number(pipeline: Pipeline, waiting: [List<Size>], done: [Size], count: Size) {
  require scheduler.is_finished(pipeline, waiting, done, none),
    waits_point_back(pipeline, waiting, done)
  require count <= pipeline.dag.needs.size
  claim every step in 0..count { done.has(step) }

  if count > 0 { rest_run_by_number(pipeline, waiting, done, count - 1) }
}

// A new wait does no harm if some writer of its resource can still run.
proof fn one_more_wait_never_sticks(
  pipeline: Pipeline,
  waiting: [List<Size>],
  more: [List<Size>],
  free: [Size],
) {
  require never_sticks(pipeline, waiting), scheduler.is_feasible(pipeline, more, free)
  require more.size == waiting.size
  require every resource, readers in more {
    readers == waiting[resource] or scheduler.has_writer(pipeline, free, resource)
  }

  claim never_sticks(pipeline, more)

  prove every done: [Size] {
    if scheduler.is_finished(pipeline, more, done, none) {
      scheduler.is_finished(pipeline, waiting, done, none)
    }
  } by {
    scheduler.finished_has_all(pipeline, more, done, none, free)
  }
}

// With these waits, a run that withholds the reader ends before it gets to any writer.
spec fn is_stuck(pipeline: Pipeline, waiting: [List<Size>], demand: Demand) -> Bool {
  any done: [Size] {
    scheduler.is_finished(pipeline, waiting, done, demand.reader)
      and not scheduler.has_writer(pipeline, done, demand.resource)
  }
}

// Only demands are waited for, and only stuck ones are given up.
spec fn is_sound(pipeline: Pipeline, waiting: [List<Size>], unmet: Set<Demand>) -> Bool {
  waiting.size == pipeline.resources.size
    and (every resource, readers in waiting {
      every reader in readers { is_demand(pipeline, Demand { reader, resource }) }
    })
    and every demand in unmet {
      is_demand(pipeline, demand) and is_stuck(pipeline, waiting, demand)
    }
}

proof fn more_waits_free_nothing(pipeline: Pipeline, waiting: [List<Size>], more: [List<Size>]) {
  require more.size == waiting.size
  require every resource, readers in waiting {
    every reader in readers { more[resource].has(reader) }
  }

  claim every done: [Size] {
    every withheld: Size {
      if scheduler.is_finished(pipeline, waiting, done, withheld) {
        scheduler.is_finished(pipeline, more, done, withheld)
      }
    }
  }

  claim every demand: Demand {
    if is_stuck(pipeline, waiting, demand) { is_stuck(pipeline, more, demand) }
  }
}

proof fn stuck_is_never_fed(
  pipeline: Pipeline,
  waiting: [List<Size>],
  order: [Size],
  positions: [Size],
  demand: Demand,
) {
  require scheduler.is_feasible(pipeline, waiting, order), orders.are_positions(positions, order)
  require is_stuck(pipeline, waiting, demand), demand.reader < positions.size
  claim not is_fed(pipeline, positions, demand)

  earlier = order[..positions[demand.reader]]
  prove every done: [Size] {
    if scheduler.is_finished(pipeline, waiting, done, demand.reader) {
      every step in earlier { done.has(step) }
    }
  } by {
    scheduler.finished_has_all(pipeline, waiting, done, demand.reader, earlier)
  }
}

proof fn awaited_is_fed(
  pipeline: Pipeline,
  waiting: [List<Size>],
  order: [Size],
  positions: [Size],
  demand: Demand,
) {
  require scheduler.is_feasible(pipeline, waiting, order), orders.are_positions(positions, order)
  require is_awaited(waiting, demand), demand.reader < positions.size
  claim is_fed(pipeline, positions, demand)

  prove scheduler.is_ready(pipeline, waiting, order[..positions[demand.reader]], demand.reader)
}

proof fn stuck_demands_are_forced(pipeline: Pipeline, waiting: [List<Size>], unmet: Set<Demand>) {
  require is_sound(pipeline, waiting, unmet),
    every demand in unmet { not is_awaited(waiting, demand) }
  claim are_forced(pipeline, unmet)

  prove every started: [Bool] {
    every positions: [Size] {
      if serves(pipeline, unmet, started, positions) {
        every demand in unmet { reader_is_first(pipeline, started, demand) }
      }
    }
  } by {
    prove obeys_waits(pipeline, waiting, started, positions)
    prove every demand in unmet { reader_is_first(pipeline, started, demand) } by {
      stuck_reader_is_first(pipeline, waiting, started, positions, demand)
    }
  }
}

spec fn obeys_waits(
  pipeline: Pipeline,
  waiting: [List<Size>],
  started: [Bool],
  positions: [Size],
) -> Bool {
  orders.are_legal_positions(pipeline.dag, positions)
    and orders.respects(started, pipeline.dag.needs)
    and waiting.size == pipeline.resources.size
    and every resource, readers in waiting {
      every reader in readers {
        if reader < started.size and started[reader] {
          any writer in pipeline.resources[resource].writers {
            started[writer] and positions[writer] < positions[reader]
          }
        }
      }
    }
}

proof fn stuck_reader_is_first(
  pipeline: Pipeline,
  waiting: [List<Size>],
  started: [Bool],
  positions: [Size],
  demand: Demand,
) {
  require obeys_waits(pipeline, waiting, started, positions)
  require is_demand(pipeline, demand), is_stuck(pipeline, waiting, demand)
  claim reader_is_first(pipeline, started, demand)

  prove every done: [Size] {
    every step in 0..started.size {
      if scheduler.is_finished(pipeline, waiting, done, demand.reader)
          and started[step]
          and not started[demand.reader] {
        done.has(step)
      }
    }
  } by {
    started_steps_are_done(
      pipeline,
      waiting,
      started,
      positions,
      done,
      demand.reader,
      positions[step],
    )
  }
}

proof fn started_steps_are_done(
  pipeline: Pipeline,
  waiting: [List<Size>],
  started: [Bool],
  positions: [Size],
  done: [Size],
  withheld: Size,
  position: Size,
) {
  require obeys_waits(pipeline, waiting, started, positions)
  require scheduler.is_finished(pipeline, waiting, done, withheld)
  require withheld < started.size, not started[withheld]
  claim every step in 0..started.size {
    if started[step] and positions[step] <= position { done.has(step) }
  }

  if position > 0 {
    started_steps_are_done(pipeline, waiting, started, positions, done, withheld, position - 1)
  }

  prove every step in 0..started.size {
    if started[step] and positions[step] <= position {
      scheduler.is_ready(pipeline, waiting, done, step)
    }
  }
}

spec fn are_firm(pipeline: Pipeline, plain: [Size], wishes: [Wish], firm: [BitSet]) -> Bool {
  firm.size == plain.size and firm.size == pipeline.names.size and every later, steps in firm {
    every earlier: Size {
      steps.has(earlier)
        == (earlier < plain.size
          and plain[earlier] < plain[later]
          and (reads_from(pipeline, later, earlier)
            or pipeline.dag.needs[later].has(earlier)
            or asks(wishes, earlier, later)))
    }
  }
}

// An order that does as much obeys all that was settled, so it can't grant what was refused.
proof fn settled_order_suits_winners(
  pipeline: Pipeline,
  winners: Map<Text, Text>,
  plain: Plan,
  wishes: [Wish],
  firm: [BitSet],
  pending: [Wish],
  settled: Precedence,
  positions: [Size],
) {
  require every wish: Wish { wishes.has(wish) == wishing.is_real(pipeline, winners, wish) }
  require plain.fits(pipeline), are_firm(pipeline, plain.positions, wishes, firm)
  require every wish: Wish {
    pending.has(wish)
      == (wishes.has(wish) and plain.positions[wish.later] < plain.positions[wish.earlier])
  }

  require settled.settles(firm, pending), are_earlier(settled.needs, positions)
  claim keeps_reads(pipeline, plain.positions, positions)
  claim grants_what_it_can(pipeline, winners, plain.positions, positions)

  prove every wish in wishes {
    settled.needs[wish.later].has(wish.earlier) or settled.ancestors[wish.earlier].has(wish.later)
  }

  prove every alternative: [Size] {
    if orders.are_legal_positions(pipeline.dag, alternative)
        and keeps_reads(pipeline, plain.positions, alternative)
        and grants_as_much(pipeline, winners, positions, alternative) {
      grants_as_much(pipeline, winners, alternative, positions)
    }
  } by {
    prove every wish in wishes {
      if settled.needs[wish.later].has(wish.earlier) {
        alternative[wish.earlier] < alternative[wish.later]
      }
    } by {
      prove is_wish(pipeline, winners, wish.earlier, wish.later)
    }

    prove every later in 0..alternative.size {
      every earlier in 0..alternative.size {
        if settled.needs[later].has(earlier) { alternative[earlier] < alternative[later] }
      }
    } by {
      if not asks(wishes, earlier, later) {
        prove not asks(pending, earlier, later)
        prove reads_from(pipeline, later, earlier) or pipeline.dag.needs[later].has(earlier)
      }
    }

    // A wish was only refused if one of these chains goes against it.
    prove are_earlier(settled.needs, alternative) and are_earlier(settled.ancestors, alternative)
  }
}

// Each read keeps its producers, and the conflicts were forced.
proof fn same_reads_are_fed(pipeline: Pipeline, plain: Plan, positions: [Size]) {
  require plain.fits(pipeline), are_forced(pipeline, plain.unmet)
  require orders.are_legal_positions(pipeline.dag, positions),
    keeps_reads(pipeline, plain.positions, positions)
  claim every demand: Demand {
    if is_demand(pipeline, demand) {
      is_fed(pipeline, positions, demand) != plain.unmet.has(demand)
    }
  }

  prove every demand: Demand {
    if is_demand(pipeline, demand) and not plain.unmet.has(demand) {
      is_fed(pipeline, positions, demand)
    }
  }

  prove every demand in plain.unmet { not is_fed(pipeline, positions, demand) } by {
    started = positions.map(position => position < positions[demand.reader])
    prove serves(pipeline, plain.unmet, started, positions)
  }
}
