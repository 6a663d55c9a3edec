// The advice that README.md warns of, where a trace or a declaration can't say what was meant.
import stepaudit { Trace, audit, rewire }
import ./sketch { all_findings, audit_rows, parse_rows, parse_winners, rewire_rows, shown }

// What a rewiring drops, and what it adds.
fn changes(rows: [Str]) -> (List<Text>, List<Text>) {
  rewiring = rewire_rows(rows)
  (shown(rewiring.dropped), shown(rewiring.added))
}

test "a log that every step writes orders every step" {
  rows: [Str] = [
    "a|||a.o log|100",
    "b|||b.o log|200",
    "c|||c.o log|300",
    "link|a b c|a.o b.o c.o|app log|50",
  ]

  expect "{rewire_rows(rows)}" == """
    Dependencies to add:
      b needs a
      c needs b
    As declared: 350 ms (c, link)
    Rewired: 650 ms (a, b, c, link)
    """
  expect changes(["a|||a.o|100", "b|||b.o|200", "c|||c.o|300", "link|a b c|a.o b.o c.o|app|50"])
    == ([], [])
}

test "marking an approval step as a gate holds nothing back" {
  rows: [Str] = ["build|||app", "approve!|build||", "deploy|approve|app|"]
  expect audit_rows(rows).is_clean()
  expect changes(rows) == (["deploy needs approve"], ["deploy needs build"])
}

test "a gate waits for its approval, which only waits for the build if it's a gate too" {
  expect changes(["build|||app", "approve|build||", "deploy!|approve|app|"])
    == (["approve needs build"], ["deploy needs build"])
  expect changes(["build|||app", "approve!|build||", "deploy!|approve|app|"]) == ([], [])
}

test "a step's first trace gives its place, even if a retry did the write" {
  (steps, _) = parse_rows(["site|||cfg", "defaults|||cfg"])
  traces = [
    Trace { step: "site" },
    Trace { step: "defaults", writes: ["cfg"] },
    Trace { step: "site", writes: ["cfg"] },
  ]

  expect shown(audit(steps, traces).additions) == ["defaults needs site"]
  expect shown(rewire(steps, traces).added) == ["defaults needs site"]

  winners = parse_winners(["site wins cfg"])
  expect shown(audit(steps, traces, winners: winners).additions) == ["site needs defaults"]
  expect shown(rewire(steps, traces, winners: winners).added) == ["site needs defaults"]
}

test "two writers that a cache let off lose their order" {
  expect changes(["a|||x?", "b|a||x?", "c|a b|x|"]) == (["b needs a"], [])
}

test "a step that a cache let off loses its own need" {
  expect changes(["gen|||h", "cc|gen|h?|app?", "test|cc|app|"]) == (["cc needs gen"], [])
}

test "two spellings of a path are two resources, and so are a folder and its file" {
  rows: List<Str> = each(["gen|||./a", "cc|gen|a|app"], ["gen|||out", "cc|gen|out/a|app"])
  report = audit_rows(rows)
  expect all_findings(report) == ["cc needs gen"] and shown(report.unneeded) == ["cc needs gen"]
  expect changes(rows) == (["cc needs gen"], [])
}
