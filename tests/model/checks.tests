// Compares a whole report or rewiring with the model.
import stepaudit {
  ConflictError, Dependency, Mismatch, MismatchKind, Report, Rewiring, RunTime, Step, Trace, audit,
  rewire,
}
import ../sketch { shown }
import ./world {
  World, contend, hazards_of, in_conflict, precedes, reported_hazards, shortest_chain,
}

// Audits and rewires the world, checks both answers, and returns the report.
pub fn checked_audit(world: World) -> Report {
  report = audit(world.steps, world.traces, world.sources, world.winners)
  check_report(world, report)
  check_rewiring(world, world.traces, report)
  report
}

pub fn check_report(world: World, report: Report) {
  check_mismatches(world, report)
  check_races(world, report)
  check_directions(world, report)
  check_additions(world, report)
  check_defeats(world, report, "{report}")
  check_conflicts(world, report)
  check_unneeded(world, report)
  check_second_audit(world, report)

  // If the traces are in the order of a run that worked, the advice is to keep that order.
  run = world.traces.map(trace => trace.step)
  suits_winners = world.wishes().all(((a, b)) => precedes(run, a, b))
  if world.is_legal(run) and world.starved_by(run).is_empty() and suits_winners {
    expect report.races.all(race => precedes(run, race.first, race.second))
  }
}

// `traces` are the ones that were audited, which may be the world's in pieces.
pub fn check_rewiring(world: World, traces: [Trace], report: Report) {
  rewiring = rewire(world.steps, traces, world.sources, world.winners) catch ConflictError(error) {
    expect report.conflicts.first() is some(first)
      and error == ConflictError { reader: first.reader, resource: first.resource }
    return
  }

  expect report.conflicts.is_empty()
  check_changes(world, report, rewiring)
  check_defeats(world, report, "{rewiring}")
  check_rewired(world, report, rewiring)
  check_run_time(world, rewiring.as_declared)
  check_run_time(World { ..world, steps: rewiring.steps }, rewiring.as_rewired)
  expect rewiring.as_rewired.milliseconds <= world.run_time(world.declared() + report.additions)
  expect rewiring.has_times == traces.any(trace => trace.milliseconds is not none)
}

pub fn check_defeats(world: World, report: Report, printed: Str) {
  expect shown(printed.lines().filter(line => line.contains("should win"))) == world.defeats(report)
}

fn check_mismatches(world: World, report: Report) {
  var expected = Set<Mismatch>()
  for step in world.steps {
    trace = world.traces.first_where(it => it.step == step.name) else panic("each step is traced")
    for resource in step.inputs + step.outputs + trace.reads + trace.writes {
      is_own = world.writers(resource) == [step.name] and not world.sources.has(resource)
      kinds: List<(MismatchKind, Bool)> = [
        (:undeclared_read, trace.reads.has(resource) and not (step.inputs.has(resource) or is_own)),
        (:undeclared_write, trace.writes.has(resource) and not step.outputs.has(resource)),
        (:unread_input, step.inputs.has(resource) and not trace.reads.has(resource)),
        (:unwritten_output, step.outputs.has(resource) and not trace.writes.has(resource)),
      ]

      for (kind, applies) in kinds {
        if applies { expected.add(Mismatch { step: step.name, resource, kind }) }
      }
    }
  }

  expect Set.of(report.mismatches) == expected and report.mismatches.size == expected.size
}

fn check_races(world: World, report: Report) {
  declared = world.chains(world.declared())
  starved = in_conflict(report)
  races = Map.of(report.races, race => ((race.first, race.second), Set.of(race.hazards)))
  expect races.size == report.races.size
  for a in world.traces {
    for b in world.traces {
      forward = reported_hazards(hazards_of(a, b), a.step, starved)
      if races.get((a.step, b.step)) is some(hazards) {
        expect not declared.orders(a.step, b.step) and not races.has((b.step, a.step))
        expect hazards == forward and not hazards.is_empty()
      } else if not forward.is_empty() and not declared.orders(a.step, b.step) {
        expect races.has((b.step, a.step))
          or reported_hazards(hazards_of(b, a), b.step, starved).is_empty()
      }
    }
  }

  for race in report.races {
    expect Set.of(race.hazards).size == race.hazards.size
    order = race.example_order()
    expect world.is_legal(order) and precedes(order, race.second, race.first)
  }
}

// A race only goes against the traces' order if a winner asks for that, if another step has to run
// between its two, or if its reader would otherwise have no producer that was traced before it.
// With winners, a reader also stays after a writer that it would follow without them.
fn check_directions(world: World, report: Report) {
  run = world.traces.map(trace => trace.step)
  advice = world.chains(world.declared() + report.additions)
  demands = world.demands()
  var asked = world.wishes()
  if not asked.is_empty() { asked.extend(world.writes_before_reads()) }
  for race in report.races {
    if precedes(run, race.first, race.second) or asked.has((race.first, race.second)) { continue }
    is_forced =
      run.any(it => advice.is_before(race.first, it) and advice.is_before(it, race.second))
    expect is_forced or demands.any(((reader, resource)) => {
      reader == race.second
        and race.hazards.has(:early_read(resource))
        and not world.writers(resource)
          .any(it => precedes(run, it, reader) and advice.is_before(it, reader))
    })
  }
}

fn check_additions(world: World, report: Report) {
  declared = world.chains(world.declared())
  extended = world.chains(world.declared() + report.additions)
  expect world.steps.all(step => not extended.is_before(step.name, step.name))

  kept = world.declared().filter(it => not report.unneeded.has(it))
  mended = world.chains(kept + report.additions)
  expect report.races.all(race => mended.is_before(race.first, race.second))

  starved = in_conflict(report)
  for (reader, resource) in world.demands() {
    is_fed = world.writers(resource).any(writer => mended.is_before(writer, reader))
    expect is_fed != starved.has((reader, resource))
  }

  for at, addition in report.additions {
    expect not declared.orders(addition.step, addition.needs)
    others = kept + report.additions[..at] + report.additions[at + 1..]
    expect not world.chains(others).is_before(addition.needs, addition.step)
  }
}

fn check_conflicts(world: World, report: Report) {
  feeds = world.feeds(report)
  dependencies = world.declared() + feeds
  extended = world.chains(world.declared() + report.additions)
  causes = world.chains(world.declared().filter(it => not report.unneeded.has(it)) + feeds)
  expect Set.of(world.demands()).has_all(in_conflict(report))
  expect in_conflict(report).size == report.conflicts.size
  for conflict in report.conflicts {
    writers = world.writers(conflict.resource).filter(writer => writer != conflict.reader)
    expect writers.has(conflict.producer)
    expect writers.all(writer => extended.is_before(conflict.reader, writer))

    // The advice doesn't take away a conflict's cause, and then keep it alive by an addition.
    expect writers.all(writer => causes.is_before(conflict.reader, writer))

    cycle = conflict.cycle
    expect cycle.first() == conflict.producer and cycle.last() == conflict.reader
    for at in 1..cycle.size {
      expect dependencies.has(Dependency { step: cycle[at - 1], needs: cycle[at] })
    }

    expect conflict.idle_links() == world.idle_links(cycle)
    expect cycle.size == shortest_chain(dependencies, conflict.reader, writers)

    order = conflict.example_order()
    expect world.is_legal(order) and writers.all(it => precedes(order, conflict.reader, it))
  }
}

fn check_unneeded(world: World, report: Report) {
  before = world.relied_on(world.declared(), (a, b) => world.share(a, b) or world.is_gate(b.step))
  after = world.relied_on(world.declared() + report.additions, contend)
  kept = world.declared().filter(it => not report.unneeded.has(it))
  expect kept.size + report.unneeded.size == world.declared().size
  expect report.unneeded.all(it => not before.has((it.needs, it.step)))
  expect world.orders_all(kept, before)
  expect world.orders_all(kept + report.additions, after)

  // Whatever the causes put after a conflict's reader, and would write its resource, stays there.
  feeds = world.feeds(report)
  causes = world.chains(world.declared() + feeds)
  full_traces = world.traces.map(trace => world.in_full(trace))
  held = report.conflicts.flat_map(it => {
    full_traces
      .filter(trace => trace.writes.has(it.resource) and causes.is_before(it.reader, trace.step))
      .map(trace => (it.reader, trace.step))
  })

  expect world.orders_all(kept + feeds, held) and world.forces_all(kept, report)
  for dependency in kept {
    if before.has((dependency.needs, dependency.step)) { continue }
    rest = kept.filter(it => it != dependency)
    expect not (world.orders_all(rest, before)
      and world.orders_all(rest + feeds, held)
      and world.forces_all(rest, report))
  }
}

// A user who follows all the advice, and audits again, finds no race, and the same conflicts.
fn check_second_audit(world: World, report: Report) {
  dependencies = world.declared().filter(it => not report.unneeded.has(it)) + report.additions
  steps = world.steps.map(step => Step {
    ..step,
    needs: dependencies.filter(it => it.step == step.name).map(it => it.needs),
  })

  again = audit(steps, world.traces, world.sources, world.winners)
  expect again.races.is_empty() and again.additions.is_empty()
  expect in_conflict(again) == in_conflict(report)
}

fn check_changes(world: World, report: Report, rewiring: Rewiring) {
  declared = world.declared()
  waits = world.must_waits(report)
  chains = world.chains(waits)
  expect rewiring.dropped == world.in_step_order(it => declared.has(it) and not waits.has(it))
  expect rewiring.added == waits.filter(wait => {
    not declared.has(wait)
      and not waits.any(it => it.step == wait.step and chains.is_before(wait.needs, it.needs))
  })

  expect rewiring.steps == world.steps.map(step => Step {
    ..step,
    needs: step.needs.filter(needs => waits.has(Dependency { step: step.name, needs }))
      + rewiring.added.filter(it => it.step == step.name).map(it => it.needs),
  })

  expect world.chains(World { ..world, steps: rewiring.steps }.declared()) == chains
}

// A user who rewires has only the mismatches left, and each gate waits for all that it did.
fn check_rewired(world: World, report: Report, rewiring: Rewiring) {
  rewired = World { ..world, steps: rewiring.steps }
  gated = world.relied_on(world.declared(), (_, b) => world.is_gate(b.step))
  expect world.orders_all(rewired.declared(), gated)

  again = audit(rewired.steps, world.traces, world.sources, world.winners)
  expect again.races.is_empty() and again.conflicts.is_empty() and again.unneeded.is_empty()
  expect Set.of(again.mismatches) == Set.of(report.mismatches)
  expect rewire(rewired.steps, world.traces, world.sources, world.winners).steps == rewired.steps
}

fn check_run_time(world: World, run: RunTime) {
  declared = world.declared()
  expect run.milliseconds == world.run_time(declared)
  expect run.milliseconds == run.chain.sum(name => world.time_of(name))
  expect run.chain.is_empty() == world.steps.is_empty()
  expect not declared.any(it => it.step == run.chain.first() or it.needs == run.chain.last())
  for at in 1..run.chain.size {
    expect declared.has(Dependency { step: run.chain[at], needs: run.chain[at - 1] })
  }
}

// No legal order mends a conflict without starving another reader. This tries every order, so it's
// only for a few steps, and `checked_audit` leaves it out.
pub fn check_conflicts_are_forced(world: World, report: Report) {
  reported = in_conflict(report)
  for order in world.legal_orders([]) {
    starved = world.starved_by(order)
    expect starved == reported or not reported.has_all(starved)
  }
}
