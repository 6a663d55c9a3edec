// Why the conflicts are exactly the reads that can't be mended.
part of rules

pub proof fn conflicts_keep_the_rules(
  steps: [Step],
  traces: [Trace],
  sources: [Text],
  pipeline: Pipeline,
  plan: Plan,
  report: Report,
) {
  require pipeline.has_steps(steps),
    pipeline.has_traces(traces, sources),
    pipeline.has_updates(steps)
  require plan.fits(pipeline), are_forced(pipeline, plan.unmet)
  require are_the_conflicts(pipeline, plan, report.conflicts)
  require every order: [Text] {
    if follows_advice(steps, report, order) { agrees_with_plan(pipeline, plan, order) }
  }

  claim advice_feeds_every_reader(steps, traces, sources, report)
  claim conflicts_are_unavoidable(steps, traces, sources, report.conflicts)

  prove every order: [Text] {
    every reader: Text {
      every resource: Text {
        if follows_advice(steps, report, order)
            and wants(steps, traces, sources, reader, resource)
            and not is_in_conflict(report.conflicts, reader, resource) {
          feeds(order, traces, reader, resource)
        }
      }
    }
  } by {
    naming.accesses_match(pipeline, traces, sources)
    conflicts_match(pipeline, plan, report.conflicts)
    if pipeline.resources.find_where(it => it.name == resource) is some(number) {
      demand = Demand { reader: pipeline.numbers[reader], resource: number }
      demands_match(steps, traces, sources, pipeline, demand)
      prove is_fed(pipeline, plan.positions, demand)
    }
  }

  prove every demand in plan.unmet {
    wants(
      steps,
      traces,
      sources,
      pipeline.names[demand.reader],
      pipeline.resources[demand.resource].name,
    )
  } by {
    demands_match(steps, traces, sources, pipeline, demand)
  }

  prove every order: [Text] {
    every demand in plan.unmet {
      if is_legal(steps, order) and feeds_all_but(steps, traces, sources, report.conflicts, order) {
        not feeds(
          order,
          traces,
          pipeline.names[demand.reader],
          pipeline.resources[demand.resource].name,
        )
      }
    }
  } by {
    conflicts_match(pipeline, plan, report.conflicts)
    prove every other: Demand {
      if is_demand(pipeline, other) and not plan.unmet.has(other) {
        has_earlier_writer(pipeline, order, other)
      }
    } by {
      demands_match(steps, traces, sources, pipeline, other)
    }

    demands_match(steps, traces, sources, pipeline, demand)
    unmet_stays_unmet(pipeline, plan, order, demand)
  }
}

pub proof fn removals_keep_the_conflicts(
  steps: [Step],
  traces: [Trace],
  sources: [Text],
  pipeline: Pipeline,
  plan: Plan,
  needs: Division,
  report: Report,
) {
  require pipeline.has_steps(steps), pipeline.has_traces(traces, sources)
  require pipeline.has_updates(steps), pipeline.has_dependencies(needs.unneeded, report.unneeded)
  require plan.fits(pipeline), are_the_conflicts(pipeline, plan, report.conflicts)
  require divides(pipeline.dag.needs, needs), keeps_conflicts_forced(pipeline, plan, needs.kept)
  claim removals_leave_conflicts_forced(steps, traces, sources, report)

  prove every order: [Text] {
    every demand in plan.unmet {
      if is_legal_without(steps, report.unneeded, order)
          and feeds_all_but(steps, traces, sources, report.conflicts, order) {
        not feeds(
          order,
          traces,
          pipeline.names[demand.reader],
          pipeline.resources[demand.resource].name,
        )
      }
    }
  } by {
    conflicts_match(pipeline, plan, report.conflicts)
    trimmed_orders_obey_kept_needs(steps, pipeline, needs, report.unneeded, order)
    prove every other: Demand {
      if is_demand(pipeline, other) and not plan.unmet.has(other) {
        has_earlier_writer(pipeline, order, other)
      }
    } by {
      demands_match(steps, traces, sources, pipeline, other)
    }

    kept_needs_leave_it_unmet(pipeline, plan, needs.kept, order, demand)
    demands_match(steps, traces, sources, pipeline, demand)
  }
}

spec fn has_earlier_writer(pipeline: Pipeline, order: [Text], demand: Demand) -> Bool {
  demand.reader < pipeline.names.size and any writer, name in pipeline.names {
    pipeline.writes(writer, demand.resource)
      and precedes(order, name, pipeline.names[demand.reader])
  }
}

proof fn demands_match(
  steps: [Step],
  traces: [Trace],
  sources: [Text],
  pipeline: Pipeline,
  demand: Demand,
) {
  require pipeline.has_traces(traces, sources), pipeline.has_updates(steps)
  require demand.reader < pipeline.names.size, demand.resource < pipeline.resources.size

  spec reader = pipeline.names[demand.reader]
  spec resource = pipeline.resources[demand.resource].name
  claim wants(steps, traces, sources, reader, resource) == is_demand(pipeline, demand)
  claim every order: [Text] {
    feeds(order, traces, reader, resource) == has_earlier_writer(pipeline, order, demand)
  }

  naming.accesses_match(pipeline, traces, sources)
  updates_match(steps, traces, sources, pipeline, demand.reader, demand.resource)
  if pipeline.resources[demand.resource].writers.first() is some(writer) {
    prove pipeline.writes(writer, demand.resource)
      and writes(traces, pipeline.names[writer], resource)
  }
}

proof fn updates_match(
  steps: [Step],
  traces: [Trace],
  sources: [Text],
  pipeline: Pipeline,
  step: Size,
  number: Size,
) {
  require pipeline.has_traces(traces, sources), pipeline.has_updates(steps)
  require step < pipeline.names.size, number < pipeline.resources.size

  spec resource = pipeline.resources[number]
  claim terms.updates(steps, traces, pipeline.names[step], resource.name)
    == pipeline.updated[step].has(number)

  naming.accesses_match(pipeline, traces, sources)
  prove pipeline.updated[step].has(number)
    == (terms.takes_in(steps, traces, pipeline.names[step], resource.name)
      and pipeline.writes(step, number)
      and any writer in resource.writers {
        not terms.takes_in(steps, traces, pipeline.names[writer], resource.name)
      })

  prove every writer in resource.writers { writes(traces, pipeline.names[writer], resource.name) }
}

proof fn unmet_stays_unmet(pipeline: Pipeline, plan: Plan, order: [Text], demand: Demand) {
  require plan.fits(pipeline), are_forced(pipeline, plan.unmet), plan.unmet.has(demand)
  require naming.obeys(pipeline, order, pipeline.dag.needs), order.size <= 1 << 56
  require every other: Demand {
    if is_demand(pipeline, other) and not plan.unmet.has(other) {
      has_earlier_writer(pipeline, order, other)
    }
  }

  claim not has_earlier_writer(pipeline, order, demand)

  positions = pipeline.names.map(name => Size(terms.position(order, name)))
  started = positions.map(position => position < positions[demand.reader])
  prove serves(pipeline, plan.unmet, started, positions)
  prove reader_is_first(pipeline, started, demand)
}

proof fn kept_needs_leave_it_unmet(
  pipeline: Pipeline,
  plan: Plan,
  kept: [List<Size>],
  order: [Text],
  demand: Demand,
) {
  require plan.fits(pipeline), keeps_conflicts_forced(pipeline, plan, kept), plan.unmet.has(demand)
  require naming.obeys(pipeline, order, kept), order.size <= 1 << 56
  require every other: Demand {
    if is_demand(pipeline, other) and not plan.unmet.has(other) {
      has_earlier_writer(pipeline, order, other)
    }
  }

  claim not has_earlier_writer(pipeline, order, demand)

  positions = pipeline.names.map(name => Size(terms.position(order, name)))
  prove orders.points_back(kept, positions) and feeds_as_planned(pipeline, plan, positions)
  prove not is_fed(pipeline, positions, demand)
}
