// Why the additions and the unneeded dependencies keep the rules by name.
part of rules

// The planned order obeys the additions too.
pub proof fn additions_keep_the_rules(
  steps: [Step],
  pipeline: Pipeline,
  plan: Plan,
  races: [Race],
  rivals: [BitSet],
  added: [List<Size>],
  additions: [Dependency],
) {
  require pipeline.has_steps(steps),
    plan.fits(pipeline),
    pipeline.has_dependencies(added, additions)
  require are_the_races(pipeline, plan, races),
    are_the_rivals(pipeline, plan, rivals),
    are_required(added, rivals)
  claim additions_make_no_cycle(steps, additions)
  claim additions_are_for_races(races, additions)

  order = plan.order.map(step => pipeline.names[step])
  naming.naming_keeps_an_order(pipeline, plan.order, order)
  prove every step, name in pipeline.names { terms.position(order, name) == plan.positions[step] }
  prove is_legal(steps, order) and obeys(order, additions)
}

pub proof fn unneeded_keep_the_rules(
  steps: [Step],
  traces: [Trace],
  sources: [Text],
  pipeline: Pipeline,
  needs: Division,
  unneeded: [Dependency],
) {
  require pipeline.has_steps(steps),
    pipeline.has_traces(traces, sources),
    pipeline.has_outputs(steps),
    pipeline.has_gates(steps)
  require divides(pipeline.dag.needs, needs), keeps_sharers_ordered(pipeline, needs.kept)
  require pipeline.has_dependencies(needs.unneeded, unneeded)
  claim unneeded_can_be_removed(steps, traces, unneeded)

  prove every order: [Text] {
    every a: Text {
      every b: Text {
        if is_legal_without(steps, unneeded, order)
            and (share(steps, traces, a, b) or terms.is_gate(steps, b))
            and is_chained(steps, a, b) {
          precedes(order, a, b)
        }
      }
    }
  } by {
    naming.sharers_match(pipeline, steps, traces, sources, b, a)
    naming.chains_lead_to_ancestors(pipeline, steps, a, b)
    trimmed_orders_obey_kept_needs(steps, pipeline, needs, unneeded, order)
    started = naming.moment_of(pipeline, order, b)
    prove orders.respects(started, needs.kept)
  }
}

proof fn trimmed_orders_obey_kept_needs(
  steps: [Step],
  pipeline: Pipeline,
  needs: Division,
  unneeded: [Dependency],
  order: [Text],
) {
  require pipeline.has_steps(steps), divides(pipeline.dag.needs, needs)
  require pipeline.has_dependencies(needs.unneeded, unneeded),
    is_legal_without(steps, unneeded, order)
  claim naming.obeys(pipeline, order, needs.kept)
  claim every name in pipeline.names { terms.position(order, name) < order.size }

  prove every step, direct in needs.kept {
    every need in direct {
      pipeline.dag.needs[step].has(need) and not needs.unneeded[step].has(need)
    }
  }
}

pub proof fn advice_keeps_the_rules(
  steps: [Step],
  traces: [Trace],
  sources: [Text],
  pipeline: Pipeline,
  plan: Plan,
  needs: Division,
  added: [List<Size>],
  report: Report,
) {
  require pipeline.has_steps(steps), pipeline.has_traces(traces, sources), plan.fits(pipeline)
  require are_the_races(pipeline, plan, report.races), divides(pipeline.dag.needs, needs)
  require pipeline.has_dependencies(needs.unneeded, report.unneeded),
    pipeline.has_dependencies(added, report.additions)
  require added.size == pipeline.names.size
  require every started: [Bool] {
    if orders.respects(started, needs.kept) and orders.respects(started, added) {
      follows_plan(pipeline, plan, started)
    }
  }

  claim every order: [Text] {
    if follows_advice(steps, report, order) { agrees_with_plan(pipeline, plan, order) }
  }

  claim advice_leaves_no_race(steps, traces, report)

  prove every order: [Text] {
    if follows_advice(steps, report, order) { agrees_with_plan(pipeline, plan, order) }
  } by {
    trimmed_orders_obey_kept_needs(steps, pipeline, needs, report.unneeded, order)
    prove naming.obeys(pipeline, order, added)
    prove every later in 0..pipeline.names.size {
      every earlier in 0..pipeline.names.size {
        if are_partners(pipeline, later, earlier)
            and plan.positions[earlier] < plan.positions[later] {
          precedes(order, pipeline.names[earlier], pipeline.names[later])
        }
      }
    } by {
      started = naming.moment_of(pipeline, order, pipeline.names[later])
      prove orders.respects(started, needs.kept) and orders.respects(started, added)
      prove started[later] and started[earlier]
    }
  }

  prove every a: Text {
    every b: Text {
      if contend(traces, a, b) {
        advice_orders(steps, report, a, b) or advice_orders(steps, report, b, a)
      }
    }
  } by {
    naming.partners_match(pipeline, traces, sources, a, b)
    prove are_partners(pipeline, pipeline.numbers[b], pipeline.numbers[a])
  }

  prove every race in report.races {
    are_partners(pipeline, pipeline.numbers[race.second], pipeline.numbers[race.first])
  }
}

spec fn agrees_with_plan(pipeline: Pipeline, plan: Plan, order: [Text]) -> Bool {
  plan.positions.size == pipeline.names.size and every later in 0..pipeline.names.size {
    every earlier in 0..pipeline.names.size {
      if are_partners(pipeline, later, earlier)
          and plan.positions[earlier] < plan.positions[later] {
        precedes(order, pipeline.names[earlier], pipeline.names[later])
      }
    }
  }
}
