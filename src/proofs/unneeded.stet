// Why mending the races orders every pair of partners, and how far the pruners have got.
part of unneeded

spec fn are_held(
  dag: Dag,
  partners: [BitSet],
  rivals: [BitSet],
  plan: Plan,
  step: Size,
  held: BitSet,
) -> Bool {
  step < min(min(dag.needs.size, partners.size), min(rivals.size, plan.positions.size))
    and every other in 0..plan.positions.size {
      held.has(other)
        == (partners[step].has(other)
          and plan.positions[other] < plan.positions[step]
          and not dag.is_before(other, step)
          and not rivals[step].has(other))
    }
}

spec fn is_split(all: [Size], kept: [Size], unneeded: [Size]) -> Bool {
  every need: Size {
    all.count_of(need) == kept.count_of(need) + unneeded.count_of(need)
  }
}

spec fn are_in_step(a: Pruner, b: Pruner) -> Bool {
  a.order == b.order and a.position == b.position and a.at == b.at
}

// It has decided the first `count` needs of its current step, and kept these.
spec fn has_decided(start: Pruner, now: Pruner, count: Size, kept: [Size]) -> Bool {
  now.has_same_task(start)
    and now.position == start.position
    and now.at == count
    and start.order.get(start.position) is some(step)
    and now.kept == start.kept.with_item_at(step, start.kept[step] + kept)
}

// Once the races are mended, each demand that the plan meets is served, so the others can't be.
proof fn mending_orders_all_partners(
  pipeline: Pipeline,
  plan: Plan,
  rivals: [BitSet],
  started: [Bool],
) {
  require plan.fits(pipeline), planning.are_forced(pipeline, plan.unmet)
  require races.are_the_rivals(pipeline, plan, rivals)
  require orders.respects(started, pipeline.dag.needs), orders.respects_sets(started, rivals)
  claim follows_plan(pipeline, plan, started)

  prove orders.respects_sets(started, pipeline.dag.ancestors)
  prove every demand: Demand {
    every writer in 0..started.size {
      if planning.is_demand(pipeline, demand)
          and pipeline.writes(writer, demand.resource)
          and plan.positions[writer] < plan.positions[demand.reader] {
        pipeline.dag.is_before(writer, demand.reader)
          or races.is_race(pipeline, plan, writer, demand.reader)
      }
    }
  } by {
    orders.ancestors_rank_lower(pipeline.dag, plan.positions, writer)
  }

  prove planning.serves(pipeline, plan.unmet, started, plan.positions)
  prove every demand in plan.unmet { planning.reader_is_first(pipeline, started, demand) }
  prove every later in 0..started.size {
    every earlier in 0..started.size {
      if pipeline.are_partners(later, earlier)
          and plan.positions[earlier] < plan.positions[later]
          and started[later] {
        started[earlier]
      }
    }
  } by {
    orders.ancestors_rank_lower(pipeline.dag, plan.positions, earlier)
    prove started[earlier] or not races.is_race(pipeline, plan, earlier, later)
    prove started[earlier] or not races.has_hazard(pipeline, plan, earlier, later)
  }
}
