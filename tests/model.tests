// Checks whole reports and rewirings against the rules in NOTES.md, by plain searches that use none
// of the package's code.
import random
import stepaudit {
  ConflictError, Dependency, Mismatch, MismatchKind, Report, Rewiring, RunTime, Step, Trace, audit,
  rewire,
}
import ./model/generators {
  Shape, random_world, tiny_world, with_gates, with_winners, without_conflicts,
}
import ./model/world {
  World, contend, hazards_of, in_conflict, precedes, reported_hazards, shortest_chain,
}
import ./sketch { shown }

fn check_mismatches(world: World, report: Report) {
  var expected = Set<Mismatch>()
  for step in world.steps {
    trace = world.traces.first_where(it => it.step == step.name) else panic("each step is traced")
    for resource in step.inputs + step.outputs + trace.reads + trace.writes {
      is_own = world.writers(resource) == [step.name] and not world.sources.has(resource)
      kinds: List<(MismatchKind, Bool)> = [
        (:undeclared_read, trace.reads.has(resource) and not (step.inputs.has(resource) or is_own)),
        (:undeclared_write, trace.writes.has(resource) and not step.outputs.has(resource)),
        (:unread_input, step.inputs.has(resource) and not trace.reads.has(resource)),
        (:unwritten_output, step.outputs.has(resource) and not trace.writes.has(resource)),
      ]

      for (kind, applies) in kinds {
        if applies { expected.add(Mismatch { step: step.name, resource, kind }) }
      }
    }
  }

  expect Set.of(report.mismatches) == expected and report.mismatches.size == expected.size
}

fn check_races(world: World, report: Report) {
  declared = world.chains(world.declared())
  starved = in_conflict(report)
  races = Map.of(report.races, race => ((race.first, race.second), Set.of(race.hazards)))
  expect races.size == report.races.size
  for a in world.traces {
    for b in world.traces {
      forward = reported_hazards(hazards_of(a, b), a.step, starved)
      if races.get((a.step, b.step)) is some(hazards) {
        expect not declared.orders(a.step, b.step) and not races.has((b.step, a.step))
        expect hazards == forward and not hazards.is_empty()
      } else if not forward.is_empty() and not declared.orders(a.step, b.step) {
        expect races.has((b.step, a.step))
          or reported_hazards(hazards_of(b, a), b.step, starved).is_empty()
      }
    }
  }

  for race in report.races {
    expect Set.of(race.hazards).size == race.hazards.size
    order = race.example_order()
    expect world.is_legal(order) and precedes(order, race.second, race.first)
  }
}

// A race only goes against the traces' order if a winner asks for that, if another step has to run
// between its two, or if its reader would otherwise have no producer that was traced before it.
// With winners, a reader also stays after a writer that it would follow without them.
fn check_directions(world: World, report: Report) {
  run = world.traces.map(trace => trace.step)
  advice = world.chains(world.declared() + report.additions)
  demands = world.demands()
  var asked = world.wishes()
  if not asked.is_empty() { asked.extend(world.writes_before_reads()) }
  for race in report.races {
    if precedes(run, race.first, race.second) or asked.has((race.first, race.second)) { continue }
    is_forced =
      run.any(it => advice.is_before(race.first, it) and advice.is_before(it, race.second))
    expect is_forced or demands.any(((reader, resource)) => {
      reader == race.second
        and race.hazards.has(:early_read(resource))
        and not world.writers(resource)
          .any(it => precedes(run, it, reader) and advice.is_before(it, reader))
    })
  }
}

fn check_defeats(world: World, report: Report, printed: Str) {
  expect shown(printed.lines().filter(line => line.contains("should win"))) == world.defeats(report)
}

fn check_additions(world: World, report: Report) {
  declared = world.chains(world.declared())
  extended = world.chains(world.declared() + report.additions)
  expect world.steps.all(step => not extended.is_before(step.name, step.name))

  kept = world.declared().filter(it => not report.unneeded.has(it))
  mended = world.chains(kept + report.additions)
  expect report.races.all(race => mended.is_before(race.first, race.second))

  starved = in_conflict(report)
  for (reader, resource) in world.demands() {
    is_fed = world.writers(resource).any(writer => mended.is_before(writer, reader))
    expect is_fed != starved.has((reader, resource))
  }

  for at, addition in report.additions {
    expect not declared.orders(addition.step, addition.needs)
    others = kept + report.additions[..at] + report.additions[at + 1..]
    expect not world.chains(others).is_before(addition.needs, addition.step)
  }
}

fn check_conflicts(world: World, report: Report) {
  feeds = world.feeds(report)
  dependencies = world.declared() + feeds
  extended = world.chains(world.declared() + report.additions)
  causes = world.chains(world.declared().filter(it => not report.unneeded.has(it)) + feeds)
  expect Set.of(world.demands()).has_all(in_conflict(report))
  expect in_conflict(report).size == report.conflicts.size
  for conflict in report.conflicts {
    writers = world.writers(conflict.resource).filter(writer => writer != conflict.reader)
    expect writers.has(conflict.producer)
    expect writers.all(writer => extended.is_before(conflict.reader, writer))

    // The advice doesn't take away a conflict's cause, and then keep it alive by an addition.
    expect writers.all(writer => causes.is_before(conflict.reader, writer))

    cycle = conflict.cycle
    expect cycle.first() == conflict.producer and cycle.last() == conflict.reader
    for at in 1..cycle.size {
      expect dependencies.has(Dependency { step: cycle[at - 1], needs: cycle[at] })
    }

    expect conflict.idle_links() == world.idle_links(cycle)
    expect cycle.size == shortest_chain(dependencies, conflict.reader, writers)

    order = conflict.example_order()
    expect world.is_legal(order) and writers.all(it => precedes(order, conflict.reader, it))
  }
}

fn check_unneeded(world: World, report: Report) {
  before = world.relied_on(world.declared(), (a, b) => world.share(a, b) or world.is_gate(b.step))
  after = world.relied_on(world.declared() + report.additions, contend)
  kept = world.declared().filter(it => not report.unneeded.has(it))
  expect kept.size + report.unneeded.size == world.declared().size
  expect report.unneeded.all(it => not before.has((it.needs, it.step)))
  expect world.orders_all(kept, before)
  expect world.orders_all(kept + report.additions, after)

  // Whatever the causes put after a conflict's reader, and would write its resource, stays there.
  feeds = world.feeds(report)
  causes = world.chains(world.declared() + feeds)
  full_traces = world.traces.map(trace => world.in_full(trace))
  held = report.conflicts.flat_map(it => {
    full_traces
      .filter(trace => trace.writes.has(it.resource) and causes.is_before(it.reader, trace.step))
      .map(trace => (it.reader, trace.step))
  })

  expect world.orders_all(kept + feeds, held) and world.forces_all(kept, report)
  for dependency in kept {
    if before.has((dependency.needs, dependency.step)) { continue }
    rest = kept.filter(it => it != dependency)
    expect not (world.orders_all(rest, before)
      and world.orders_all(rest + feeds, held)
      and world.forces_all(rest, report))
  }
}

// A user who follows all the advice, and audits again, finds no race, and the same conflicts.
fn check_second_audit(world: World, report: Report) {
  dependencies = world.declared().filter(it => not report.unneeded.has(it)) + report.additions
  steps = world.steps.map(step => Step {
    ..step,
    needs: dependencies.filter(it => it.step == step.name).map(it => it.needs),
  })

  again = audit(steps, world.traces, world.sources, world.winners)
  expect again.races.is_empty() and again.additions.is_empty()
  expect in_conflict(again) == in_conflict(report)
}

fn check_changes(world: World, report: Report, rewiring: Rewiring) {
  declared = world.declared()
  waits = world.must_waits(report)
  chains = world.chains(waits)
  expect rewiring.dropped == world.in_step_order(it => declared.has(it) and not waits.has(it))
  expect rewiring.added == waits.filter(wait => {
    not declared.has(wait)
      and not waits.any(it => it.step == wait.step and chains.is_before(wait.needs, it.needs))
  })

  expect rewiring.steps == world.steps.map(step => Step {
    ..step,
    needs: step.needs.filter(needs => waits.has(Dependency { step: step.name, needs }))
      + rewiring.added.filter(it => it.step == step.name).map(it => it.needs),
  })

  expect world.chains(World { ..world, steps: rewiring.steps }.declared()) == chains
}

// A user who rewires has only the mismatches left, and each gate waits for all that it did.
fn check_rewired(world: World, report: Report, rewiring: Rewiring) {
  rewired = World { ..world, steps: rewiring.steps }
  gated = world.relied_on(world.declared(), (_, b) => world.is_gate(b.step))
  expect world.orders_all(rewired.declared(), gated)

  again = audit(rewired.steps, world.traces, world.sources, world.winners)
  expect again.races.is_empty() and again.conflicts.is_empty() and again.unneeded.is_empty()
  expect Set.of(again.mismatches) == Set.of(report.mismatches)
  expect rewire(rewired.steps, world.traces, world.sources, world.winners).steps == rewired.steps
}

fn check_run_time(world: World, run: RunTime) {
  declared = world.declared()
  expect run.milliseconds == world.run_time(declared)
  expect run.milliseconds == run.chain.sum(name => world.time_of(name))
  expect run.chain.is_empty() == world.steps.is_empty()
  expect not declared.any(it => it.step == run.chain.first() or it.needs == run.chain.last())
  for at in 1..run.chain.size {
    expect declared.has(Dependency { step: run.chain[at], needs: run.chain[at - 1] })
  }
}

// `traces` are the ones that were audited, which may be the world's in pieces.
fn check_rewiring(world: World, traces: [Trace], report: Report) {
  rewiring = rewire(world.steps, traces, world.sources, world.winners) catch ConflictError(error) {
    expect report.conflicts.first() is some(first)
      and error == ConflictError { reader: first.reader, resource: first.resource }
    return
  }

  expect report.conflicts.is_empty()
  check_changes(world, report, rewiring)
  check_defeats(world, report, "{rewiring}")
  check_rewired(world, report, rewiring)
  check_run_time(world, rewiring.as_declared)
  check_run_time(World { ..world, steps: rewiring.steps }, rewiring.as_rewired)
  expect rewiring.as_rewired.milliseconds <= world.run_time(world.declared() + report.additions)
  expect rewiring.has_times == traces.any(trace => trace.milliseconds is not none)
}

fn checked_audit(world: World) -> Report {
  report = audit(world.steps, world.traces, world.sources, world.winners)
  check_report(world, report)
  check_rewiring(world, world.traces, report)
  report
}

fn check_report(world: World, report: Report) {
  check_mismatches(world, report)
  check_races(world, report)
  check_directions(world, report)
  check_additions(world, report)
  check_defeats(world, report, "{report}")
  check_conflicts(world, report)
  check_unneeded(world, report)
  check_second_audit(world, report)

  // If the traces are in the order of a run that worked, the advice is to keep that order.
  run = world.traces.map(trace => trace.step)
  suits_winners = world.wishes().all(((a, b)) => precedes(run, a, b))
  if world.is_legal(run) and world.starved_by(run).is_empty() and suits_winners {
    expect report.races.all(race => precedes(run, race.first, race.second))
  }
}

type Few = Int where 0 <= it <= 12

test "any small pipeline's report follows the rules" (
  seed: u64,
  steps: Few,
  resources: Few,
  needs: Few,
) {
  _ = checked_audit(random_world(seed, steps, resources, Shape { needs, reads: 3, writes: 2 }))
}

test "so do those of sparse pipelines, where chains carry the order" {
  set_time_limit(120s)
  for seed in 0..1000 {
    _ = checked_audit(random_world(u64(seed), 10, 6, Shape { needs: 3, reads: 1, writes: 1 }))
  }
}

test "so do those with more steps than a word has bits" {
  set_time_limit(120s)
  for seed in 0..4 {
    _ = checked_audit(random_world(u64(seed), 140, 60, Shape { needs: 6, reads: 1, writes: 1 }))
  }
}

test "so do those whose steps often update their inputs" {
  set_time_limit(120s)
  for seed in 0..1000 {
    _ = checked_audit(random_world(u64(seed), 6, 3, Shape { needs: seed % 3, reads: 3, writes: 2 }))
  }
}

// Random outputs make most steps share something, which would leave few dependencies in doubt.
test "so do those whose steps declare just what they write, or skip writing it" {
  set_time_limit(120s)
  for seed in 0..2000 {
    var world = random_world(u64(seed), 8, 4, Shape { needs: 1 + seed % 3, reads: 1, writes: 1 })
    for at, edit trace in world.traces {
      edit step = world.steps.first_where(it => it.name == trace.step) else panic("it's declared")
      step.outputs = trace.writes
      if at < seed % 4 { trace.writes.clear() }
    }

    _ = checked_audit(world)
  }
}

test "so do those with gates, which change no mismatch, race or conflict" {
  set_time_limit(120s)
  for seed in 0..1000 {
    world = random_world(u64(seed), 9, 6, Shape { needs: 1 + seed % 3, reads: 1, writes: 1 })
    plain = audit(world.steps, world.traces, world.sources)
    gated = checked_audit(with_gates(world, u64(seed)))
    expect gated.mismatches == plain.mismatches and shown(gated.races) == shown(plain.races)
    expect shown(gated.conflicts) == shown(plain.conflicts)
  }
}

test "so do those with gates and no conflict, which can all be rewired" {
  set_time_limit(120s)
  for seed in 0..1000 {
    shape = Shape { needs: 1 + seed % 3, reads: 1 + seed % 2, writes: 1 }
    _ = checked_audit(
      without_conflicts(with_gates(random_world(u64(seed), 9, 6, shape), u64(seed)))
    )
  }
}

test "so do those that can be rewired, and have more steps than a word has bits" {
  set_time_limit(120s)
  for seed in 0..2 {
    world = random_world(u64(seed), 80, 40, Shape { needs: 3, reads: 1, writes: 1 })
    _ = checked_audit(without_conflicts(with_gates(world, u64(seed))))
  }
}

// The times are small, and some are missing, so that there are many ties.
test "so do those with times, which change nothing in an audit" {
  set_time_limit(120s)
  for seed in 0..1000 {
    shape = Shape { needs: 1 + seed % 3, reads: 1, writes: 1 }
    untimed = without_conflicts(with_gates(random_world(u64(seed), 9, 6, shape), u64(seed)))
    var timed = copy untimed, rng = random.new(u64(seed))
    for edit trace in timed.traces {
      if rng.below(4) > 0 { trace.milliseconds = rng.below(2 + seed % 9) }
    }

    expect "{checked_audit(timed)}" == "{audit(untimed.steps, untimed.traces, untimed.sources)}"
  }
}

test "so do those whose traces come in pieces" (seed: u64, steps: Few) {
  world = random_world(seed, steps, 6, Shape { needs: 2, reads: 3, writes: 2 })
  var rng = random.new(seed), pieces = List<Trace>()
  for trace in world.traces {
    for resource in trace.reads { pieces.push(Trace { step: trace.step, reads: [resource] }) }
    for resource in trace.writes { pieces.push(Trace { step: trace.step, writes: [resource] }) }
  }

  rng.shuffle(edit pieces)
  starts = world.traces.map(trace => Trace { step: trace.step })
  report = audit(world.steps, starts + pieces, world.sources)
  check_report(world, report)
  check_rewiring(world, starts + pieces, report)
}

test "so does every pipeline of three steps that each read, write or ignore two resources" {
  set_time_limit(120s)
  for code in 0..8 * 729 {
    world = tiny_world(code)
    _ = checked_audit(world)
    _ = checked_audit(World { ..world, traces: world.traces.reversed() })
  }
}

test "no legal order can mend a conflict without starving another reader" {
  set_time_limit(120s)
  for seed in 0..500 {
    world = random_world(u64(seed), 5, 4, Shape { needs: seed % 2, reads: 3, writes: 2 })
    reported = in_conflict(checked_audit(world))
    for order in world.legal_orders([]) {
      starved = world.starved_by(order)
      expect starved == reported or not reported.has_all(starved)
    }
  }
}

test "pipelines with winners follow the rules, and winners change no more than they have to" {
  set_time_limit(120s)
  for seed in 0..1000 {
    shape = Shape { needs: seed % 3, reads: 1, writes: 1 + seed % 2 }
    world = with_winners(with_gates(random_world(u64(seed), 8, 5, shape), u64(seed)), u64(seed))
    plain = audit(world.steps, world.traces, world.sources)
    report = checked_audit(world)
    expect report.mismatches == plain.mismatches
    expect in_conflict(report) == in_conflict(plain)
    expect world.granted(report).has_all(world.granted(plain))
    if world.granted(plain) == world.granted(report) {
      expect "{Report { ..report, defeats: [] }}" == "{plain}"
    }

    reordered = Map.of(world.winners.entry_list().reversed(), it => (it.key, it.value))
    again = audit(world.steps, world.traces, world.sources, reordered)
    expect "{Report { ..again, defeats: report.defeats }}" == "{report}"
    check_defeats(World { ..world, winners: reordered }, again, "{again}")
  }
}

test "so do those with winners, and more steps than a word has bits" {
  set_time_limit(120s)
  for seed in 0..2 {
    world = random_world(u64(seed), 80, 20, Shape { needs: 2, reads: 1, writes: 1 })
    _ = checked_audit(without_conflicts(with_winners(world, u64(seed))))
  }
}

test "no legal order does more for the winners, and keeps the readers after their writers" {
  set_time_limit(120s)
  for seed in 0..1000 {
    shape = Shape { needs: seed % 2, reads: seed % 3, writes: 2 }
    world = with_winners(random_world(u64(seed), 5, 3, shape), u64(seed))
    report = checked_audit(world)
    (wishes, granted) = (world.wishes(), world.granted(report))
    followed = world.writes_before_reads()
    for order in world.legal_orders([]) {
      met = Set.of(wishes.keys().filter(((a, b)) => precedes(order, a, b)))
      if met != granted and met.has_all(granted) {
        expect followed.any(((writer, reader)) => precedes(order, reader, writer))
      }
    }
  }
}

test "no winner puts a step before a writer of what it reads, or changes a conflict" {
  set_time_limit(120s)
  for seed in 0..3000 {
    shape = Shape { needs: seed % 2, reads: 1 + seed % 3, writes: 2 }
    world = with_winners(random_world(u64(seed), 3 + seed % 7, 4, shape), u64(seed))
    plain = audit(world.steps, world.traces, world.sources)
    report = audit(world.steps, world.traces, world.sources, world.winners)
    followed = world.writes_before_reads()
    expect world.orders_all(world.declared() + report.additions, followed)
    expect in_conflict(report) == in_conflict(plain)
    if report.conflicts.is_empty() {
      steps = rewire(world.steps, world.traces, world.sources, world.winners).steps
      expect world.orders_all(World { ..world, steps }.declared(), followed)
    }
  }
}

test "the order in which traces list their files changes no advice, whoever wins" {
  set_time_limit(120s)
  for seed in 0..3000 {
    shape = Shape { needs: seed % 3, reads: seed % 2, writes: 3 }
    world = with_winners(random_world(u64(seed), 12, 8, shape), u64(seed))
    traces = world.traces.map(it => Trace {
      ..it,
      reads: it.reads.reversed(),
      writes: it.writes.reversed(),
    })

    report = audit(world.steps, world.traces, world.sources, world.winners)
    again = audit(world.steps, traces, world.sources, world.winners)
    expect again.additions == report.additions and again.unneeded == report.unneeded
    expect again.defeats == report.defeats
  }
}

// Few resources give each one several writers, so readers have a choice of producer.
test "each conflict is still forced once the unneeded dependencies are removed" {
  set_time_limit(120s)
  for seed in 0..10_000 {
    var world = random_world(u64(seed), 6, 3, Shape { needs: 3, reads: 1, writes: 1 })
    for edit step in world.steps { step.outputs.clear() }
    if audit(world.steps, world.traces, world.sources).conflicts.is_empty() { continue }

    report = checked_audit(world)
    for edit step in world.steps {
      step.needs.retain(needs => not report.unneeded.has(Dependency { step: step.name, needs }))
    }

    reported = in_conflict(report)
    for order in world.legal_orders([]) {
      starved = world.starved_by(order)
      expect starved == reported or not reported.has_all(starved)
    }
  }
}
