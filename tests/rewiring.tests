// Which dependencies a rewiring drops and adds, and what it refuses.
import stepaudit { ConflictError, Dependency, InputError, Step, Trace, audit, rewire }
import ./sketch { audit_rows, parse_rows, rewire_rows, shown }

test "a script's steps come apart, and then there's no more to do" {
  (steps, traces) =
    parse_rows(["a||a.c|a.o", "b|a|b.c|b.o", "c|b|c.c|c.o", "link|c|a.o b.o c.o|app"])
  expect audit(steps, traces).is_clean()

  rewiring = rewire(steps, traces)
  expect shown(rewiring.dropped) == ["b needs a", "c needs b"]
  expect shown(rewiring.added) == ["link needs a", "link needs b"]
  expect audit(rewiring.steps, traces).is_clean()
  expect "{rewire(rewiring.steps, traces)}" == "Nothing to rewire."
}

test "a heading with nothing under it is left out" {
  expect "{rewire_rows(["compile||main.c|app", "docs|compile||guide", "all!|compile docs||"])}"
    == "Dependencies to drop:\n  docs needs compile"
  expect "{rewire_rows(["a|||x", "b||x|"])}" == "Dependencies to add:\n  b needs a"
}

test "a step keeps a need that it must wait for, even if a chain implies it" {
  expect "{rewire_rows(["a|||x", "b|a|x|y", "c|a b|x y|"])}" == "Nothing to rewire."
  expect "{rewire([], [])}" == "Nothing to rewire."
}

test "a step isn't given a need that a chain of must-waits implies" {
  expect "{rewire_rows(["a|||x", "b|a|x|y", "c|b|x y|"])}" == "Nothing to rewire."
}

test "a step must wait for an unwritten output that an addition puts before it" {
  rewiring = rewire_rows(["a|||x?", "b|a||y", "c||x y|"])
  expect shown(rewiring.dropped) == ["b needs a"]
  expect shown(rewiring.added) == ["c needs a", "c needs b"]
}

test "a step needn't wait for an unwritten output that nothing puts before it" {
  expect "{rewire_rows(["a|||x?", "c||x|"])}" == "Nothing to rewire."
}

test "a gate must wait for what was declared before it, and not for what an addition put there" {
  rewiring = rewire_rows(["a|||", "b|a||x", "c||x|", "d|c||", "gate!|d||"])
  expect shown(rewiring.dropped) == ["b needs a", "d needs c"]
  expect shown(rewiring.added) == ["c needs b", "gate needs c"]
}

test "the changes follow the order of the steps, and not that of the traces or the needs" {
  (steps, traces) = parse_rows([
    "z|hub|b a c|",
    "y|hub|c a|",
    "c|||c",
    "a|||a",
    "b|||b",
    "hub|b a c a||",
  ])

  rewiring = rewire(steps, each(traces, traces.reversed()))
  expect shown(rewiring.dropped)
    == ["z needs hub", "y needs hub", "hub needs c", "hub needs a", "hub needs b"]
  expect shown(rewiring.added) == ["z needs c", "z needs a", "z needs b", "y needs c", "y needs a"]
}

test "a step keeps all else as it was, and its new needs come last" {
  (steps, traces) = parse_rows(["a|||x", "b|||y", "c|||z", "idle|||", "d|c idle b c|z y x w?|v?"])
  expect rewire(steps, traces).steps
    == steps[..4] + [Step { ..steps[4], needs: ["c", "b", "c", "a"] }]
}

test "a pipeline with a conflict is refused" {
  expect rewire_rows([
    "backup||db|copy", "wait!|backup||", "migrate|wait||db",
  ]) fails ConflictError { reader: "backup", resource: "db" }

  expect "{ConflictError { reader: "backup", resource: "db" }}"
    == "can't rewire a pipeline with a conflict: backup reads db before any step writes it"
}

test "of several conflicts, it names the audit's first" {
  rows: List<Str> = ["c|a b||x y z", "b||z y|", "a||x|"]
  conflicts = audit_rows(rows).conflicts
  expect conflicts.size == 3
  _ = rewire_rows(rows) catch ConflictError(error) {
    expect error == ConflictError { reader: conflicts[0].reader, resource: conflicts[0].resource }
    return
  }

  panic("it's refused")
}

test "what an audit refuses is refused likewise" {
  a = Step { name: "a" }
  traces = [Trace { step: "a" }]
  expect rewire([a, a], traces) fails InputError.duplicate_step("a")
  expect rewire([], traces) fails InputError.undeclared_step("a")
  expect rewire([a], []) fails InputError.untraced_step("a")
  expect rewire_rows(["a|a||"]) fails InputError.declared_cycle(["a"])
  expect rewire_rows(["a|b||"]) fails InputError.unknown_need(Dependency { step: "a", needs: "b" })
}
