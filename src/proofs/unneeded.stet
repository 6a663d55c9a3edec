// Why mending the races orders every pair of partners, and how far the pruners have got.
part of unneeded

// Each of a conflict's writers has its reader in its set, unless it's declared to wait for it.
spec fn writers_await_readers(pipeline: Pipeline, plan: Plan, awaited: [BitSet]) -> Bool {
  awaited.size == pipeline.names.size and every demand in plan.unmet {
    every writer in 0..awaited.size {
      if must_await_reader(pipeline, demand, writer) { awaited[writer].has(demand.reader) }
    }
  }
}

spec fn must_await_reader(pipeline: Pipeline, demand: Demand, writer: Size) -> Bool {
  pipeline.writes(writer, demand.resource)
    and writer != demand.reader
    and not pipeline.dag.is_before(demand.reader, writer)
}

spec fn is_split(all: [Size], kept: [Size], unneeded: [Size]) -> Bool {
  every need: Size {
    all.count_of(need) == kept.count_of(need) + unneeded.count_of(need)
  }
}

spec fn are_in_step(a: Pruner, b: Pruner) -> Bool {
  a.order == b.order and a.position == b.position and a.at == b.at
}

// It has decided the first `count` needs of its current step, and kept these.
spec fn has_decided(start: Pruner, now: Pruner, count: Size, kept: [Size]) -> Bool {
  now.has_same_task(start)
    and now.position == start.position
    and now.at == count
    and start.order.get(start.position) is some(step)
    and now.kept == start.kept.with_item_at(step, start.kept[step] + kept)
}

proof fn causes_make_writers_wait(
  pipeline: Pipeline,
  plan: Plan,
  causes: [List<Size>],
  ancestors: [BitSet],
) {
  require plan.fits(pipeline),
    put_readers_first(pipeline, plan, causes),
    are_ancestors(causes, ancestors)
  claim writers_await_readers(pipeline, plan, ancestors)

  prove every demand in plan.unmet {
    every writer in 0..ancestors.size {
      if must_await_reader(pipeline, demand, writer) { ancestors[writer].has(demand.reader) }
    }
  } by {
    started = range_list(0, causes.size).map(step => step == writer or ancestors[writer].has(step))
    prove reader_is_first(pipeline, started, demand)
  }
}

// Partners that neither wait for each other nor race are a conflict's reader and writer.
proof fn all_partners_are_ordered(
  pipeline: Pipeline,
  plan: Plan,
  kept: [List<Size>],
  rivals: [BitSet],
  awaited: [BitSet],
  started: [Bool],
) {
  require plan.fits(pipeline), keeps_sharers_ordered(pipeline, kept)
  require races.are_the_rivals(pipeline, plan, rivals),
    writers_await_readers(pipeline, plan, awaited)
  require orders.respects(started, kept),
    orders.respects_sets(started, rivals),
    orders.respects_sets(started, awaited)
  claim follows_plan(pipeline, plan, started)

  prove every later in 0..started.size {
    every earlier in 0..started.size {
      if are_partners(pipeline, later, earlier)
          and plan.positions[earlier] < plan.positions[later]
          and started[later] {
        started[earlier]
      }
    }
  } by {
    orders.ancestors_come_first(pipeline.dag, plan.positions, earlier)
    prove started[earlier] or not races.is_race(pipeline, plan, earlier, later)
    prove started[earlier] or not races.has_hazard(pipeline, plan, earlier, later)
    prove started[earlier] or awaited[later].has(earlier)
  }
}

spec fn has_dropped(holds: Holds, step: Size, needs: [Size]) -> Bool {
  every need in needs { not holds.has_need(step, need) }
}

// It has dropped these needs of one step, and left the other steps alone.
spec fn has_moved_on(start: Holds, now: Holds, step: Size, dropped: [Size]) -> Bool {
  now.has_same_task(start) and has_dropped(now, step, dropped) and every other: Size {
    every need: Size {
      if other != step { now.has_need(other, need) == start.has_need(other, need) }
    }
  }
}

// A conflict's writer is either held, or declared after its reader, with which it shares something.
proof fn conflicts_stay_forced(
  pipeline: Pipeline,
  plan: Plan,
  first: Holds,
  last: Holds,
  kept: [List<Size>],
  unneeded: [List<Size>],
) {
  require plan.fits(pipeline), keeps_sharers_ordered(pipeline, kept), unneeded.size == kept.size
  require first.is_for(pipeline, plan), last.has_same_task(first), last.is_sound(pipeline)
  require every step, direct in pipeline.dag.needs {
    is_split(direct, kept[step], unneeded[step]) and has_dropped(last, step, unneeded[step])
  }

  claim keeps_conflicts_forced(pipeline, plan, kept)

  prove last.is_for(pipeline, plan)
  prove every step, needs in kept {
    every need: Size {
      if last.has_need(step, need) { needs.has(need) }
    }
  }

  prove every positions: [Size] {
    every demand in plan.unmet {
      every writer in 0..kept.size {
        if orders.points_back(kept, positions)
            and feeds_as_planned(pipeline, plan, positions)
            and pipeline.writes(writer, demand.resource) {
          positions[demand.reader] <= positions[writer]
        }
      }
    }
  } by {
    if pipeline.dag.is_before(demand.reader, writer) {
      started = positions.map(position => position <= positions[writer])
      prove started[writer] and started[demand.reader]
    } else {
      orders.ancestors_come_first(pipeline.dag, plan.positions, demand.reader)
      prove not is_fed(pipeline, plan.positions, demand)
      writers_stay_held(pipeline, plan, last, kept, positions)
    }
  }
}
