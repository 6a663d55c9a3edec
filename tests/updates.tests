// Steps that read one of their inputs, and write it too.
import stepaudit { Step, Trace, audit }
import ./sketch { audit_rows, shown }

test "a step that updates a file waits for the one that makes it" {
  expect shown(audit_rows(["strip||app|app", "link|||app"]).additions) == ["strip needs link"]
}

test "an update is a conflict if it's declared to run first" {
  expect shown(audit_rows(["strip||app|app", "link|strip||app"]).conflicts)
    == ["strip reads app, but can't wait for link: link needs strip"]
}

test "steps that all update a file have no maker to wait for" {
  expect audit_rows(["a||count|count", "b|a|count|count"]).is_clean()
}

test "a step that updates a source has no maker to wait for" {
  expect audit_rows(["bump||version|version", "reset|bump||version"], ["version"]).is_clean()
}

test "a step that reads back its output, which isn't one of its inputs, is a maker" {
  steps = [
    Step { name: "strip", inputs: ["app"], outputs: ["app"] },
    Step { name: "link", outputs: ["app"] },
  ]

  report = audit(steps, steps.map(it => Trace { step: it.name, reads: ["app"], writes: ["app"] }))
  expect shown(report.additions) == ["strip needs link"] and report.conflicts.is_empty()
}
