// Where a conflict says to look for a dependency to cut.
import stepaudit { Dependency }
import ./sketch { all_findings, audit_rows, shown }

test "a conflict points at the declared link that nothing passes along, which stays needed" {
  report = audit_rows(["a||x|y", "b||y|", "c|b||x"])
  expect report.conflicts[0].idle_links() == [Dependency { step: "c", needs: "b" }]
  expect all_findings(report) == [
    "b may run before a, and read y too early",
    "b needs a",
    "a reads x, but can't wait for c: c needs b needs a (nothing passes along: c needs b)",
  ]
}

test "several links are listed in the cycle's order" {
  expect all_findings(audit_rows(["a||x|y", "b|a|y|", "c|b||", "d|c||x"])) == [
    "a reads x, but can't wait for d: d needs c needs b needs a"
      + " (nothing passes along: d needs c, c needs b)",
  ]
}

test "the conflict's own resource passes along a direct link" {
  report = audit_rows(["use||x|", "make|use||x"])
  expect report.conflicts[0].idle_links().is_empty()
  expect all_findings(report) == ["use reads x, but can't wait for make: make needs use"]
}

test "a declared output passes along a link, in either direction" {
  line = "a reads x, but can't wait for c: c needs b needs a"
  expect shown(audit_rows(["a||x|y", "b||y|", "c|b||x y?"]).conflicts) == [line]
  expect shown(audit_rows(["a||x|y", "b||y|z?", "c|b|z|x"]).conflicts) == [line]
}

test "what both steps only read, or only declare, doesn't pass, and nor does an unread input" {
  report = audit_rows(["a||x|y", "b||y src|log? z", "c|b|src z?|x log?"])
  expect shown(report.conflicts[0].idle_links()) == ["c needs b"]
}

test "a link is pointed at even if a chain for other steps relies on it" {
  report = audit_rows(["a||x|y", "p|||z", "b|a p|y|", "c|b|z|x"])
  expect shown(report.conflicts[0].idle_links()) == ["c needs b"] and report.unneeded.is_empty()
}

test "a link is pointed at even if it's unneeded, and cutting it isn't enough" {
  report = audit_rows(["a||x|y", "b|a|y|", "left|b||", "right|b||", "c|left right||x"])
  expect shown(report.conflicts[0].idle_links()) == ["c needs left", "left needs b"]
  expect shown(report.unneeded) == ["left needs b", "c needs left"]
}
