// Why a race only goes against a winner when it has to.
part of rules

pub proof fn winners_keep_the_rules(
  steps: [Step],
  traces: [Trace],
  sources: [Text],
  winners: Map<Text, Text>,
  pipeline: Pipeline,
  plan: Plan,
  report: Report,
) {
  require pipeline.has_steps(steps), pipeline.has_traces(traces, sources)
  require pipeline.has_updates(steps), pipeline.has_winners(winners)
  require terms.can_all_win(steps, traces, winners)
  require plan.fits(pipeline), plan.grants_what_it_can(pipeline)
  require are_the_races(pipeline, plan, report.races),
    are_the_conflicts(pipeline, plan, report.conflicts)
  claim winners_have_their_way(steps, traces, sources, winners, report)

  prove every race in report.races {
    every order: [Text] {
      if terms.is_meant_before(traces, sources, winners, race.second, race.first)
          and is_legal(steps, order)
          and feeds_all_but(steps, traces, sources, report.conflicts, order)
          and keeps_won_races(traces, sources, winners, report.races, order) {
        not precedes(order, race.second, race.first)
      }
    }
  } by {
    conflicts_match(pipeline, plan, report.conflicts)
    prove every demand: Demand {
      if is_demand(pipeline, demand) and not plan.unmet.has(demand) {
        has_earlier_writer(pipeline, order, demand)
      }
    } by {
      demands_match(steps, traces, sources, pipeline, demand)
    }

    granted_wishes_are_won_races(traces, sources, winners, pipeline, plan, report.races, order)
    (first, second) = (pipeline.numbers[race.first], pipeline.numbers[race.second])
    prove is_race(pipeline, plan, first, second)
    wishes_match(traces, sources, winners, pipeline, second, first)
    denied_stays_denied(pipeline, plan, order, second, first)
  }
}

proof fn wishes_match(
  traces: [Trace],
  sources: [Text],
  winners: Map<Text, Text>,
  pipeline: Pipeline,
  earlier: Size,
  later: Size,
) {
  require pipeline.has_traces(traces, sources), pipeline.has_winners(winners)
  require pipeline.dag.are_unordered(earlier, later)
  claim is_wish(pipeline, earlier, later) == terms.is_meant_before(
    traces,
    sources,
    winners,
    pipeline.names[earlier],
    pipeline.names[later],
  )

  naming.accesses_match(pipeline, traces, sources)
}

spec fn keeps_granted_wishes(pipeline: Pipeline, plan: Plan, order: [Text]) -> Bool {
  plan.positions.size == pipeline.names.size and every later, b in pipeline.names {
    every earlier, a in pipeline.names {
      if is_wish(pipeline, earlier, later) and plan.positions[earlier] < plan.positions[later] {
        precedes(order, a, b)
      }
    }
  }
}

proof fn granted_wishes_are_won_races(
  traces: [Trace],
  sources: [Text],
  winners: Map<Text, Text>,
  pipeline: Pipeline,
  plan: Plan,
  races: [Race],
  order: [Text],
) {
  require pipeline.has_traces(traces, sources), pipeline.has_winners(winners)
  require plan.positions.size == pipeline.names.size, are_the_races(pipeline, plan, races)
  require every resource, name in winners { writes(traces, name, resource) }
  require keeps_won_races(traces, sources, winners, races, order)
  claim keeps_granted_wishes(pipeline, plan, order)

  prove every later, b in pipeline.names {
    every earlier, a in pipeline.names {
      if is_wish(pipeline, earlier, later) and plan.positions[earlier] < plan.positions[later] {
        precedes(order, a, b)
      }
    }
  } by {
    wishes_match(traces, sources, winners, pipeline, earlier, later)
    naming.accesses_match(pipeline, traces, sources)
    prove is_race(pipeline, plan, earlier, later)
  }
}

proof fn denied_stays_denied(
  pipeline: Pipeline,
  plan: Plan,
  order: [Text],
  earlier: Size,
  later: Size,
) {
  require plan.grants_what_it_can(pipeline), keeps_granted_wishes(pipeline, plan, order)
  require is_wish(pipeline, earlier, later), plan.positions[later] < plan.positions[earlier]
  require naming.obeys(pipeline, order, pipeline.dag.needs), order.size <= 1 << 56
  require every demand: Demand {
    if is_demand(pipeline, demand) and not plan.unmet.has(demand) {
      has_earlier_writer(pipeline, order, demand)
    }
  }

  claim not precedes(order, pipeline.names[earlier], pipeline.names[later])

  times = pipeline.names.map(name => Size(terms.place(order, name)))
  started = times.map(time => time < times[later])
  prove serves(pipeline, plan.unmet, started, times)
  prove grants_as_much(pipeline, plan.positions, started, times)
  prove grants_no_more(pipeline, plan.positions, started)
}
