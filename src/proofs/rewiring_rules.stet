// Why a rewiring keeps the rules by name, though it never works out the audit's additions.
part of rules

// What a rewiring relies on: an audit's conflicts are its plan's, and its additions put partners in
// the planned order and do nothing more.
pub spec fn comes_from_plan(steps: [Step], pipeline: Pipeline, plan: Plan, report: Report) -> Bool {
  report.conflicts.is_empty() == plan.unmet.is_empty() and every mended: [Step] {
    if terms.is_mended(steps, report.additions, mended) { mends_as_planned(pipeline, plan, mended) }
  }
}

pub spec fn mends_as_planned(pipeline: Pipeline, plan: Plan, mended: [Step]) -> Bool {
  naming.has_known_needs(pipeline, mended) and every started: [Bool] {
    naming.allows(pipeline, mended, started) == is_mended_moment(pipeline, plan, started)
  }
}

pub proof fn report_comes_from_plan(
  steps: [Step],
  pipeline: Pipeline,
  plan: Plan,
  needs: Division,
  rivals: [BitSet],
  added: [List<Size>],
  report: Report,
) {
  require pipeline.has_steps(steps),
    are_the_conflicts(pipeline, plan, report.conflicts),
    plan.fits(pipeline)
  require divides(pipeline.dag.needs, needs), pipeline.has_dependencies(added, report.additions)
  require are_the_rivals(pipeline, plan, rivals), are_required(added, rivals)
  require every started: [Bool] {
    if orders.respects(started, needs.kept) and orders.respects(started, added) {
      follows_plan(pipeline, plan, started)
    }
  }

  claim comes_from_plan(steps, pipeline, plan, report)

  prove every step, direct in needs.kept {
    every need in direct { pipeline.dag.needs[step].has(need) }
  }

  prove every step, direct in added {
    every need in direct {
      are_partners(pipeline, step, need) and plan.positions[need] < plan.positions[step]
    }
  }

  prove every started: [Bool] {
    (orders.respects(started, pipeline.dag.needs) and orders.respects(started, added))
      == is_mended_moment(pipeline, plan, started)
  } by {
    prove if orders.respects(started, pipeline.dag.needs) { orders.respects(started, needs.kept) }
  }

  prove every mended: [Step] {
    if terms.is_mended(steps, report.additions, mended) { mends_as_planned(pipeline, plan, mended) }
  } by {
    mended_needs_match(steps, pipeline, added, report.additions, mended)
  }
}

proof fn mended_needs_match(
  steps: [Step],
  pipeline: Pipeline,
  added: [List<Size>],
  additions: [Dependency],
  mended: [Step],
) {
  require pipeline.has_steps(steps), terms.is_mended(steps, additions, mended)
  require pipeline.has_dependencies(added, additions), added.size == pipeline.names.size
  claim naming.has_known_needs(pipeline, mended)
  claim every started: [Bool] {
    naming.allows(pipeline, mended, started)
      == (orders.respects(started, pipeline.dag.needs) and orders.respects(started, added))
  }

  prove every later, name in pipeline.names {
    every earlier, need in pipeline.names {
      terms.declares_need(mended, name, need)
        == (pipeline.dag.needs[later].has(earlier) or added[later].has(earlier))
    }
  }
}

pub proof fn rewiring_keeps_the_waits(
  steps: [Step],
  traces: [Trace],
  sources: [Text],
  pipeline: Pipeline,
  plan: Plan,
  waits: [BitSet],
  rewired: [Step],
) {
  require pipeline.stands_for(steps, traces, sources), pipeline.has_gates(steps)
  require are_the_waits(pipeline, plan, waits),
    are_earlier(waits, plan.positions),
    follow_the_waits(steps, pipeline, waits, rewired)
  claim every mended: [Step] {
    if mends_as_planned(pipeline, plan, mended) { waits_as_it_must(steps, mended, traces, rewired) }
  }

  prove every mended: [Step] {
    if mends_as_planned(pipeline, plan, mended) { waits_as_it_must(steps, mended, traces, rewired) }
  } by {
    prove every a: Text {
      every b: Text {
        terms.must_wait(steps, mended, traces, b, a) == is_awaited(pipeline, waits, b, a)
      }
    } by {
      mended_chains_match(pipeline, plan, mended, a, b)
      declared_chains_match(pipeline, steps, a, b)
      naming.sharers_match(pipeline, steps, traces, sources, b, a)
      prove share(steps, traces, a, b) == share(steps, traces, b, a)
    }

    waits_are_chained(steps, pipeline, plan, waits, rewired)
  }
}

proof fn mended_chains_match(pipeline: Pipeline, plan: Plan, mended: [Step], a: Text, b: Text) {
  require mends_as_planned(pipeline, plan, mended)
  claim if a != b {
    is_chained(mended, a, b)
      == (pipeline.numbers.get(a) is some(earlier)
        and pipeline.numbers.get(b) is some(later)
        and is_put_before(pipeline, plan, earlier, later))
  }

  naming.chained_steps_wait(pipeline, mended, a, b)
  naming.waiting_steps_are_chained(pipeline, mended, a, b)
}

proof fn declared_chains_match(pipeline: Pipeline, steps: [Step], a: Text, b: Text) {
  require pipeline.has_steps(steps)
  claim is_chained(steps, a, b) == naming.is_ancestor(pipeline, a, b)

  naming.chains_lead_to_ancestors(pipeline, steps, a, b)
  naming.waiting_steps_are_chained(pipeline, steps, a, b)
}

proof fn waits_are_chained(
  steps: [Step],
  pipeline: Pipeline,
  plan: Plan,
  waits: [BitSet],
  rewired: [Step],
) {
  require are_earlier(waits, plan.positions), follow_the_waits(steps, pipeline, waits, rewired)
  claim every a: Text {
    every b: Text {
      if is_awaited(pipeline, waits, b, a) { is_chained(rewired, a, b) }
    }
  } by {
    naming.waiting_steps_are_chained(pipeline, rewired, a, b)
  }
}

pub proof fn rewiring_does_no_harm(
  steps: [Step],
  traces: [Trace],
  sources: [Text],
  pipeline: Pipeline,
  plan: Plan,
  waits: [BitSet],
  rewired: [Step],
) {
  require pipeline.stands_for(steps, traces, sources),
    pipeline.has_gates(steps),
    pipeline.has_updates(steps)
  require plan.fits(pipeline), plan.unmet.is_empty()
  require are_the_waits(pipeline, plan, waits),
    are_earlier(waits, plan.positions),
    follow_the_waits(steps, pipeline, waits, rewired)
  claim leaves_nothing_to_luck(steps, traces, sources, rewired)
  claim keeps_what_matters(steps, traces, rewired)

  waits_are_chained(steps, pipeline, plan, waits, rewired)
  partners_are_chained(pipeline, plan, waits, rewired)
  prove every a: Text {
    every b: Text {
      if contend(traces, a, b) { is_chained(rewired, a, b) or is_chained(rewired, b, a) }
    }
  } by {
    naming.partners_match(pipeline, traces, sources, a, b)
    prove are_partners(pipeline, pipeline.numbers[b], pipeline.numbers[a])
  }

  prove every reader: Text {
    every resource: Text {
      if wants(steps, traces, sources, reader, resource) {
        follows_a_writer(rewired, traces, reader, resource)
      }
    }
  } by {
    naming.accesses_match(pipeline, traces, sources)
    if pipeline.resources.find_where(it => it.name == resource) is some(number) {
      demand = Demand { reader: pipeline.numbers[reader], resource: number }
      demands_match(steps, traces, sources, pipeline, demand)
      fed_reader_follows_a_writer(traces, sources, pipeline, plan, rewired, demand)
    }
  }

  prove every a: Text {
    every b: Text {
      if is_chained(steps, a, b) and (terms.is_gate(steps, b) or share(steps, traces, a, b)) {
        is_awaited(pipeline, waits, b, a)
      }
    }
  } by {
    naming.chains_lead_to_ancestors(pipeline, steps, a, b)
    naming.sharers_match(pipeline, steps, traces, sources, b, a)
    prove is_put_before(pipeline, plan, pipeline.numbers[a], pipeline.numbers[b])
  }
}

spec fn chains_partners(pipeline: Pipeline, plan: Plan, rewired: [Step]) -> Bool {
  plan.positions.size == pipeline.names.size and every later, name in pipeline.names {
    every earlier, need in pipeline.names {
      if are_partners(pipeline, later, earlier)
          and plan.positions[earlier] < plan.positions[later] {
        is_chained(rewired, need, name)
      }
    }
  }
}

proof fn partners_are_chained(pipeline: Pipeline, plan: Plan, waits: [BitSet], rewired: [Step]) {
  require plan.fits(pipeline), are_the_waits(pipeline, plan, waits)
  require every a: Text {
    every b: Text {
      if is_awaited(pipeline, waits, b, a) { is_chained(rewired, a, b) }
    }
  }

  claim chains_partners(pipeline, plan, rewired)
}

proof fn fed_reader_follows_a_writer(
  traces: [Trace],
  sources: [Text],
  pipeline: Pipeline,
  plan: Plan,
  rewired: [Step],
  demand: Demand,
) {
  require pipeline.has_traces(traces, sources), chains_partners(pipeline, plan, rewired)
  require is_demand(pipeline, demand), is_fed(pipeline, plan.positions, demand)

  spec reader = pipeline.names[demand.reader]
  spec resource = pipeline.resources[demand.resource]
  claim follows_a_writer(rewired, traces, reader, resource.name)
}

// Every must-wait points back in the planned order.
pub proof fn plan_is_still_legal(
  steps: [Step],
  pipeline: Pipeline,
  plan: Plan,
  waits: [BitSet],
  rewired: [Step],
  order: [Text],
) {
  require pipeline.has_steps(steps), plan.fits(pipeline), are_earlier(waits, plan.positions)
  require terms.differ_only_in_needs(steps, rewired),
    follow_the_waits(steps, pipeline, waits, rewired)
  require order.size == plan.order.size,
    every at, step in plan.order { order[at] == pipeline.names[step] }
  claim is_legal(steps, order) and is_legal(rewired, order)

  naming.naming_keeps_an_order(pipeline, plan.order, order)
  prove every step, name in pipeline.names { terms.position(order, name) == plan.positions[step] }
  prove every name: Text {
    terms.is_declared(rewired, name) == terms.is_declared(steps, name)
  }
}
