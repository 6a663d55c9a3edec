// Why mending the races orders every pair of partners, and how far the pruners have got.
part of unneeded

spec fn are_held(pipeline: Pipeline, plan: Plan, held: [BitSet]) -> Bool {
  held.size == pipeline.names.size and every writer, readers in held {
    every reader: Size {
      readers.has(reader) == is_held(pipeline, plan.unmet.keys(), reader, writer)
    }
  }
}

spec fn is_held(pipeline: Pipeline, unmet: [Demand], reader: Size, writer: Size) -> Bool {
  any demand in unmet {
    demand.reader == reader and holds_up(pipeline, demand, writer)
  }
}

spec fn holds_up(pipeline: Pipeline, demand: Demand, writer: Size) -> Bool {
  pipeline.writes(writer, demand.resource)
    and writer != demand.reader
    and not pipeline.dag.is_before(demand.reader, writer)
}

spec fn is_split(all: [Size], kept: [Size], unneeded: [Size]) -> Bool {
  every need: Size {
    all.count_of(need) == kept.count_of(need) + unneeded.count_of(need)
  }
}

spec fn are_in_step(a: Pruner, b: Pruner) -> Bool {
  a.order == b.order and a.position == b.position and a.at == b.at
}

// It has decided the first `count` needs of its current step, and kept these.
spec fn has_decided(start: Pruner, now: Pruner, count: Size, kept: [Size]) -> Bool {
  now.has_same_task(start)
    and now.position == start.position
    and now.at == count
    and start.order.get(start.position) is some(step)
    and now.kept == start.kept.with_item_at(step, start.kept[step] + kept)
}

proof fn causes_hold_the_readers(
  pipeline: Pipeline,
  rivals: [BitSet],
  plan: Plan,
  causes: [List<Size>],
  held: [BitSet],
) {
  require are_the_causes(pipeline, rivals, plan, causes), are_held(pipeline, plan, held)
  claim orders.ensures(causes, held)
}

// Partners that neither wait for each other nor race are a conflict's reader and writer.
proof fn all_partners_are_ordered(
  pipeline: Pipeline,
  plan: Plan,
  kept: [List<Size>],
  rivals: [BitSet],
  held: [BitSet],
  started: [Bool],
) {
  require plan.fits(pipeline), keeps_partners_ordered(pipeline, kept)
  require races.are_the_rivals(pipeline, plan, rivals), are_held(pipeline, plan, held)
  require orders.respects(started, kept),
    orders.respects_sets(started, rivals),
    orders.respects_sets(started, held)
  claim follows_plan(pipeline, plan, started)

  prove every later in 0..started.size {
    every earlier in 0..started.size {
      if pipeline.are_partners(later, earlier)
          and plan.positions[earlier] < plan.positions[later]
          and started[later] {
        started[earlier]
      }
    }
  } by {
    orders.ancestors_rank_lower(pipeline.dag, plan.positions, earlier)
    prove started[earlier] or not races.is_race(pipeline, plan, earlier, later)
    prove started[earlier] or not races.has_hazard(pipeline, plan, earlier, later)
    prove started[earlier] or is_held(pipeline, plan.unmet.keys(), earlier, later)
  }
}
