// Why winners leave the readers after their writers, only give way when they have to, and are
// listed when they lose.
part of rules

pub proof fn winners_spare_the_readers(
  steps: [Step],
  traces: [Trace],
  sources: [Text],
  pipeline: Pipeline,
  first: Plan,
  plan: Plan,
  plain: Report,
  report: Report,
) {
  require pipeline.has_traces(traces, sources), first.fits(pipeline), plan.fits(pipeline)
  require keeps_reads(pipeline, first.positions, plan.positions)
  require comes_from_plan(steps, pipeline, first, plain),
    comes_from_plan(steps, pipeline, plan, report)
  claim readers_stay_after_writers(steps, traces, plain, report)

  prove every before: [Step] {
    every after: [Step] {
      every reader: Text {
        every writer: Text {
          if mends_as_planned(pipeline, first, before)
              and mends_as_planned(pipeline, plan, after)
              and terms.reads_from(traces, reader, writer)
              and is_chained(before, writer, reader) {
            is_chained(after, writer, reader)
          }
        }
      }
    }
  } by {
    reads_match(traces, sources, pipeline, reader, writer)
    (a, b) = (pipeline.numbers[writer], pipeline.numbers[reader])
    partners_go_as_planned(pipeline, first, before, a, b)

    // The winners kept them in that order, so the new advice does too.
    partners_go_as_planned(pipeline, plan, after, a, b)
  }
}

proof fn reads_match(
  traces: [Trace],
  sources: [Text],
  pipeline: Pipeline,
  reader: Text,
  writer: Text,
) {
  require pipeline.has_traces(traces, sources)
  claim terms.reads_from(traces, reader, writer)
    == (reader != writer
      and pipeline.numbers.get(reader) is some(b)
      and pipeline.numbers.get(writer) is some(a)
      and reads_from(pipeline, b, a))

  naming.accesses_match(pipeline, traces, sources)
}

proof fn partners_go_as_planned(pipeline: Pipeline, plan: Plan, mended: [Step], a: Size, b: Size) {
  require plan.fits(pipeline),
    mends_as_planned(pipeline, plan, mended),
    are_partners(pipeline, b, a)
  claim is_chained(mended, pipeline.names[a], pipeline.names[b])
    == (plan.positions[a] < plan.positions[b])

  mended_chains_match(pipeline, plan, mended, pipeline.names[a], pipeline.names[b])
  started = plan.positions.map(position => position <= plan.positions[b])
  prove is_mended_moment(pipeline, plan, started)
}

pub proof fn winners_keep_the_rules(
  steps: [Step],
  traces: [Trace],
  sources: [Text],
  winners: Map<Text, Text>,
  pipeline: Pipeline,
  first: Plan,
  plan: Plan,
  plain: [Race],
  races: [Race],
) {
  require pipeline.has_steps(steps), pipeline.has_traces(traces, sources)
  require terms.can_all_win(steps, traces, winners), first.fits(pipeline), plan.fits(pipeline)
  require grants_what_it_can(pipeline, winners, first.positions, plan.positions)
  require are_the_races(pipeline, first, plain), are_the_races(pipeline, plan, races)
  claim winners_have_their_way(steps, traces, sources, winners, plain, races)

  prove every race in races {
    every order: [Text] {
      if terms.is_meant_before(traces, sources, winners, race.second, race.first)
          and is_legal(steps, order)
          and keeps_read_races(traces, plain, order)
          and keeps_won_races(traces, sources, winners, races, order) {
        not precedes(order, race.second, race.first)
      }
    }
  } by {
    prove naming.obeys(pipeline, order, pipeline.dag.needs)
    positions = pipeline.names.map(name => Size(terms.position(order, name)))
    read_races_are_enough(traces, sources, pipeline, first, plain, order, positions)
    granted_wishes_are_won_races(traces, sources, winners, pipeline, plan, races, order)
    prove grants_as_much(pipeline, winners, plan.positions, positions)
    prove grants_as_much(pipeline, winners, positions, plan.positions)
    (a, b) = (pipeline.numbers[race.first], pipeline.numbers[race.second])
    prove is_race(pipeline, plan, a, b)
    wishes_match(traces, sources, winners, pipeline, b, a)
  }
}

// A reader and a writer that don't race are in the same order in every legal one.
proof fn read_races_are_enough(
  traces: [Trace],
  sources: [Text],
  pipeline: Pipeline,
  plan: Plan,
  races: [Race],
  order: [Text],
  positions: [Size],
) {
  require pipeline.has_traces(traces, sources), plan.fits(pipeline)
  require are_the_races(pipeline, plan, races), keeps_read_races(traces, races, order)
  require orders.are_legal_positions(pipeline.dag, positions)
  require every step, name in pipeline.names { positions[step] == terms.position(order, name) }
  claim keeps_reads(pipeline, plan.positions, positions)

  prove every reader in 0..positions.size {
    every writer in 0..positions.size {
      if reads_from(pipeline, reader, writer) and plan.positions[writer] < plan.positions[reader] {
        positions[writer] < positions[reader]
      }
    }
  } by {
    if pipeline.dag.is_before(writer, reader) {
      started =
        range_list(0, positions.size).map(it => it == reader or positions[it] < positions[reader])
      prove orders.respects(started, pipeline.dag.needs)
      prove orders.respects_sets(started, pipeline.dag.ancestors)
    } else {
      orders.ancestors_come_first(pipeline.dag, plan.positions, writer)
      reads_match(traces, sources, pipeline, pipeline.names[reader], pipeline.names[writer])
      prove is_race(pipeline, plan, writer, reader)
    }
  }
}

proof fn wishes_match(
  traces: [Trace],
  sources: [Text],
  winners: Map<Text, Text>,
  pipeline: Pipeline,
  earlier: Size,
  later: Size,
) {
  require pipeline.has_traces(traces, sources), pipeline.dag.are_unordered(earlier, later)
  claim is_wish(pipeline, winners, earlier, later) == terms.is_meant_before(
    traces,
    sources,
    winners,
    pipeline.names[earlier],
    pipeline.names[later],
  )

  naming.accesses_match(pipeline, traces, sources)
  prove every resource, _ in pipeline.resources {
    if wishes.is_real(pipeline, winners, Wish { resource, winner: earlier, earlier, later })
        or wishes.is_real(pipeline, winners, Wish { resource, winner: later, earlier, later }) {
      is_wish(pipeline, winners, earlier, later)
    }
  }
}

proof fn granted_wishes_are_won_races(
  traces: [Trace],
  sources: [Text],
  winners: Map<Text, Text>,
  pipeline: Pipeline,
  plan: Plan,
  races: [Race],
  order: [Text],
) {
  require pipeline.has_traces(traces, sources)
  require plan.positions.size == pipeline.names.size, are_the_races(pipeline, plan, races)
  require every resource, name in winners { writes(traces, name, resource) }
  require keeps_won_races(traces, sources, winners, races, order)
  claim every later, b in pipeline.names {
    every earlier, a in pipeline.names {
      if is_wish(pipeline, winners, earlier, later)
          and plan.positions[earlier] < plan.positions[later] {
        precedes(order, a, b)
      }
    }
  } by {
    wishes_match(traces, sources, winners, pipeline, earlier, later)
    naming.accesses_match(pipeline, traces, sources)
    prove is_race(pipeline, plan, earlier, later)
  }
}

pub proof fn defeats_keep_the_rules(
  steps: [Step],
  traces: [Trace],
  sources: [Text],
  winners: Map<Text, Text>,
  pipeline: Pipeline,
  plan: Plan,
  defeats: [Defeat],
) {
  require pipeline.has_steps(steps), pipeline.has_traces(traces, sources), plan.fits(pipeline)
  require terms.has_each_step_once(steps), terms.can_all_win(steps, traces, winners)
  require are_the_defeats(steps, winners, pipeline, plan, defeats)
  claim every mended: [Step] {
    if mends_as_planned(pipeline, plan, mended) {
      lists_the_defeats(steps, mended, traces, winners, defeats)
    }
  }

  naming.accesses_match(pipeline, traces, sources)
  prove every step in steps {
    every name: Text {
      terms.declares_input(steps, step.name, name) == step.inputs.has(name)
    }
  }

  prove every mended: [Step] {
    every it: Defeat {
      if mends_as_planned(pipeline, plan, mended)
          and winners.get(it.resource) == it.winner
          and it.later_writer != it.winner
          and writes(traces, it.later_writer, it.resource) {
        defeats.has(it)
          == terms.overwrites(steps, mended, traces, it.later_writer, it.winner, it.resource)
      }
    }
  } by {
    prove writes(traces, it.winner, it.resource)
    (a, b) = (pipeline.numbers[it.winner], pipeline.numbers[it.later_writer])
    partners_go_as_planned(pipeline, plan, mended, a, b)
  }
}
