// Why the races that are found by number keep the rules by name.
part of rules

pub proof fn races_keep_the_rules(
  steps: [Step],
  traces: [Trace],
  sources: [Text],
  pipeline: Pipeline,
  plan: Plan,
  races: [Race],
  conflicts: [Conflict],
) {
  require pipeline.has_steps(steps), pipeline.has_traces(traces, sources), plan.fits(pipeline)
  require are_the_races(pipeline, plan, races), are_the_conflicts(pipeline, plan, conflicts)
  claim ordered_steps_never_race(steps, races)
  claim no_race_is_missed(steps, traces, races, conflicts)
  claim hazards_are_exact(traces, races, conflicts)

  prove every race in races {
    not is_chained(steps, race.first, race.second)
      and not is_chained(steps, race.second, race.first)
  } by {
    naming.chains_lead_to_ancestors(pipeline, steps, race.first, race.second)
    naming.chains_lead_to_ancestors(pipeline, steps, race.second, race.first)
  }

  prove every a: Text {
    every b: Text {
      if contend(traces, a, b) and may_precede(steps, a, b) and may_precede(steps, b, a) {
        is_told(traces, races, conflicts, a, b) or is_told(traces, races, conflicts, b, a)
      }
    }
  } by {
    naming.partners_match(pipeline, traces, sources, a, b)
    one = pipeline.numbers[a]
    other = pipeline.numbers[b]

    // Either may go first, so neither is the other's ancestor.
    naming.legal_orders_keep_ancestors_first(pipeline, steps, other, one)
    naming.legal_orders_keep_ancestors_first(pipeline, steps, one, other)
    if plan.positions[one] < plan.positions[other] {
      unordered_partners_are_told(traces, sources, pipeline, plan, races, conflicts, one, other)
    } else {
      unordered_partners_are_told(traces, sources, pipeline, plan, races, conflicts, other, one)
    }
  }

  prove every race in races {
    race.hazards.size > 0 and every hazard: Hazard {
      race.hazards.has(hazard) == applies(traces, conflicts, race.first, race.second, hazard)
    }
  } by {
    hazards_match(traces, sources, pipeline, plan, conflicts, race)
  }
}

proof fn unordered_partners_are_told(
  traces: [Trace],
  sources: [Text],
  pipeline: Pipeline,
  plan: Plan,
  races: [Race],
  conflicts: [Conflict],
  first: Size,
  second: Size,
) {
  require pipeline.has_traces(traces, sources), plan.positions.size == pipeline.names.size
  require are_the_races(pipeline, plan, races), are_the_conflicts(pipeline, plan, conflicts)
  require pipeline.dag.are_unordered(first, second), are_partners(pipeline, first, second)
  require plan.positions[first] < plan.positions[second]
  claim is_told(traces, races, conflicts, pipeline.names[first], pipeline.names[second])

  if not is_race(pipeline, plan, first, second) { conflicts_match(pipeline, plan, conflicts) }
}

proof fn conflicts_match(pipeline: Pipeline, plan: Plan, conflicts: [Conflict]) {
  require are_the_conflicts(pipeline, plan, conflicts)
  claim every reader, name in pipeline.names {
    every resource, wanted in pipeline.resources {
      is_in_conflict(conflicts, name, wanted.name) == plan.unmet.has(Demand { reader, resource })
    }
  }
}

proof fn hazards_match(
  traces: [Trace],
  sources: [Text],
  pipeline: Pipeline,
  plan: Plan,
  conflicts: [Conflict],
  race: Race,
) {
  require pipeline.has_traces(traces, sources)
  require is_real(race, pipeline, plan), are_the_conflicts(pipeline, plan, conflicts)
  claim race.hazards.size > 0
  claim every hazard: Hazard {
    race.hazards.has(hazard) == applies(traces, conflicts, race.first, race.second, hazard)
  }

  naming.accesses_match(pipeline, traces, sources)
  conflicts_match(pipeline, plan, conflicts)
  first = pipeline.numbers[race.first]
  second = pipeline.numbers[race.second]
  prove every hazard: Hazard {
    applies(traces, conflicts, race.first, race.second, hazard)
      == any resource in 0..pipeline.resources.size {
        is_hazard(pipeline, plan, first, second, resource, hazard)
      }
  }
}
