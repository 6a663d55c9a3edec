// Compares the package with a plain model on generated pipelines. The model, the generators and the
// checks are in model/.
import random
import stepaudit { Dependency, Report, Trace, audit, rewire }
import ./model/checks {
  check_conflicts_are_forced, check_defeats, check_report, check_rewiring, checked_audit,
}
import ./model/generators {
  Shape, random_world, tiny_world, with_gates, with_winners, without_conflicts,
}
import ./model/world { World, in_conflict, precedes }
import ./sketch { shown }

type Few = Int where 0 <= it <= 12

test "any small pipeline's report follows the rules" (
  seed: u64,
  steps: Few,
  resources: Few,
  needs: Few,
) {
  _ = checked_audit(random_world(seed, steps, resources, Shape { needs, reads: 3, writes: 2 }))
}

test "sparse pipelines, where chains carry the order, follow the rules" {
  set_time_limit(120s)
  for seed in 0..1000 {
    _ = checked_audit(random_world(u64(seed), 10, 6, Shape { needs: 3, reads: 1, writes: 1 }))
  }
}

test "pipelines with more steps than a word has bits follow the rules" {
  set_time_limit(120s)
  for seed in 0..4 {
    _ = checked_audit(random_world(u64(seed), 140, 60, Shape { needs: 6, reads: 1, writes: 1 }))
  }
}

test "pipelines whose steps often update their inputs follow the rules" {
  set_time_limit(120s)
  for seed in 0..1000 {
    _ = checked_audit(random_world(u64(seed), 6, 3, Shape { needs: seed % 3, reads: 3, writes: 2 }))
  }
}

// Random outputs make most steps share something, which would leave few dependencies in doubt.
test "pipelines whose steps declare just what they write, or skip writing it, follow the rules" {
  set_time_limit(120s)
  for seed in 0..2000 {
    var world = random_world(u64(seed), 8, 4, Shape { needs: 1 + seed % 3, reads: 1, writes: 1 })
    for at, edit trace in world.traces {
      edit step = world.steps.first_where(it => it.name == trace.step) else panic("it's declared")
      step.outputs = trace.writes
      if at < seed % 4 { trace.writes.clear() }
    }

    _ = checked_audit(world)
  }
}

test "pipelines with gates follow the rules, and gates change no mismatch, race or conflict" {
  set_time_limit(120s)
  for seed in 0..1000 {
    world = random_world(u64(seed), 9, 6, Shape { needs: 1 + seed % 3, reads: 1, writes: 1 })
    plain = audit(world.steps, world.traces, world.sources)
    gated = checked_audit(with_gates(world, u64(seed)))
    expect gated.mismatches == plain.mismatches and shown(gated.races) == shown(plain.races)
    expect shown(gated.conflicts) == shown(plain.conflicts)
  }
}

test "pipelines with gates and no conflict follow the rules, and can all be rewired" {
  set_time_limit(120s)
  for seed in 0..1000 {
    shape = Shape { needs: 1 + seed % 3, reads: 1 + seed % 2, writes: 1 }
    _ = checked_audit(
      without_conflicts(with_gates(random_world(u64(seed), 9, 6, shape), u64(seed)))
    )
  }
}

test "rewirings of more steps than a word has bits follow the rules" {
  set_time_limit(120s)
  for seed in 0..2 {
    world = random_world(u64(seed), 80, 40, Shape { needs: 3, reads: 1, writes: 1 })
    _ = checked_audit(without_conflicts(with_gates(world, u64(seed))))
  }
}

// The times are small, and some are missing, so that there are many ties.
test "pipelines with times follow the rules, and times change nothing in an audit" {
  set_time_limit(120s)
  for seed in 0..1000 {
    shape = Shape { needs: 1 + seed % 3, reads: 1, writes: 1 }
    untimed = without_conflicts(with_gates(random_world(u64(seed), 9, 6, shape), u64(seed)))
    var timed = copy untimed, rng = random.new(u64(seed))
    for edit trace in timed.traces {
      if rng.below(4) > 0 { trace.milliseconds = rng.below(2 + seed % 9) }
    }

    expect "{checked_audit(timed)}" == "{audit(untimed.steps, untimed.traces, untimed.sources)}"
  }
}

test "pipelines whose traces come in pieces follow the rules" (seed: u64, steps: Few) {
  world = random_world(seed, steps, 6, Shape { needs: 2, reads: 3, writes: 2 })
  var rng = random.new(seed), pieces = List<Trace>()
  for trace in world.traces {
    for resource in trace.reads { pieces.push(Trace { step: trace.step, reads: [resource] }) }
    for resource in trace.writes { pieces.push(Trace { step: trace.step, writes: [resource] }) }
  }

  rng.shuffle(edit pieces)
  starts = world.traces.map(trace => Trace { step: trace.step })
  report = audit(world.steps, starts + pieces, world.sources)
  check_report(world, report)
  check_rewiring(world, starts + pieces, report)
}

test "the rules hold of any three steps that each read, write or ignore two resources" {
  set_time_limit(120s)
  for code in 0..8 * 729 {
    world = tiny_world(code)
    _ = checked_audit(world)
    _ = checked_audit(World { ..world, traces: world.traces.reversed() })
  }
}

test "no legal order can mend a conflict without starving another reader" {
  set_time_limit(120s)
  for seed in 0..500 {
    world = random_world(u64(seed), 5, 4, Shape { needs: seed % 2, reads: 3, writes: 2 })
    check_conflicts_are_forced(world, checked_audit(world))
  }
}

test "pipelines with winners follow the rules, and winners change no more than they have to" {
  set_time_limit(120s)
  for seed in 0..1000 {
    shape = Shape { needs: seed % 3, reads: 1, writes: 1 + seed % 2 }
    world = with_winners(with_gates(random_world(u64(seed), 8, 5, shape), u64(seed)), u64(seed))
    plain = audit(world.steps, world.traces, world.sources)
    report = checked_audit(world)
    expect report.mismatches == plain.mismatches
    expect in_conflict(report) == in_conflict(plain)
    expect world.granted(report).has_all(world.granted(plain))
    if world.granted(plain) == world.granted(report) {
      expect "{Report { ..report, defeats: [] }}" == "{plain}"
    }

    reordered = Map.of(world.winners.entry_list().reversed(), it => (it.key, it.value))
    again = audit(world.steps, world.traces, world.sources, reordered)
    expect "{Report { ..again, defeats: report.defeats }}" == "{report}"
    check_defeats(World { ..world, winners: reordered }, again, "{again}")
  }
}

test "pipelines with winners, and more steps than a word has bits, follow the rules" {
  set_time_limit(120s)
  for seed in 0..2 {
    world = random_world(u64(seed), 80, 20, Shape { needs: 2, reads: 1, writes: 1 })
    _ = checked_audit(without_conflicts(with_winners(world, u64(seed))))
  }
}

test "no legal order does more for the winners, and keeps the readers after their writers" {
  set_time_limit(120s)
  for seed in 0..1000 {
    shape = Shape { needs: seed % 2, reads: seed % 3, writes: 2 }
    world = with_winners(random_world(u64(seed), 5, 3, shape), u64(seed))
    report = checked_audit(world)
    (wishes, granted) = (world.wishes(), world.granted(report))
    followed = world.writes_before_reads()
    for order in world.legal_orders([]) {
      met = Set.of(wishes.keys().filter(((a, b)) => precedes(order, a, b)))
      if met != granted and met.has_all(granted) {
        expect followed.any(((writer, reader)) => precedes(order, reader, writer))
      }
    }
  }
}

test "no winner puts a step before a writer of what it reads, or changes a conflict" {
  set_time_limit(120s)
  for seed in 0..3000 {
    shape = Shape { needs: seed % 2, reads: 1 + seed % 3, writes: 2 }
    world = with_winners(random_world(u64(seed), 3 + seed % 7, 4, shape), u64(seed))
    plain = audit(world.steps, world.traces, world.sources)
    report = audit(world.steps, world.traces, world.sources, world.winners)
    followed = world.writes_before_reads()
    expect world.orders_all(world.declared() + report.additions, followed)
    expect in_conflict(report) == in_conflict(plain)
    if report.conflicts.is_empty() {
      steps = rewire(world.steps, world.traces, world.sources, world.winners).steps
      expect world.orders_all(World { ..world, steps }.declared(), followed)
    }
  }
}

test "the order in which traces list their files changes no advice, whoever wins" {
  set_time_limit(120s)
  for seed in 0..3000 {
    shape = Shape { needs: seed % 3, reads: seed % 2, writes: 3 }
    world = with_winners(random_world(u64(seed), 12, 8, shape), u64(seed))
    traces = world.traces.map(it => Trace {
      ..it,
      reads: it.reads.reversed(),
      writes: it.writes.reversed(),
    })

    report = audit(world.steps, world.traces, world.sources, world.winners)
    again = audit(world.steps, traces, world.sources, world.winners)
    expect again.additions == report.additions and again.unneeded == report.unneeded
    expect again.defeats == report.defeats
  }
}

// Few resources give each one several writers, so readers have a choice of producer.
test "each conflict is still forced once the unneeded dependencies are removed" {
  set_time_limit(120s)
  for seed in 0..10_000 {
    var world = random_world(u64(seed), 6, 3, Shape { needs: 3, reads: 1, writes: 1 })
    for edit step in world.steps { step.outputs.clear() }
    if audit(world.steps, world.traces, world.sources).conflicts.is_empty() { continue }

    report = checked_audit(world)
    for edit step in world.steps {
      step.needs.retain(needs => not report.unneeded.has(Dependency { step: step.name, needs }))
    }

    check_conflicts_are_forced(world, report)
  }
}
