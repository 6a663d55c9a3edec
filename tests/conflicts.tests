import ./sketch { audit_rows, shown }

test "a reader that's declared before its producer is a conflict, and not a race" {
  report = audit_rows(["use||x|", "wait|use||", "make|wait||x"])
  expect shown(report.conflicts) == [
    "use reads x, but can't wait for make: make needs wait needs use"
      + " (nothing passes along: make needs wait, wait needs use)",
  ]
  expect report.races.is_empty() and report.additions.is_empty()
}

test "a source may be read and then rewritten" {
  expect audit_rows(["lint||x|", "format|lint|x|x"], sources: ["x"]).conflicts.is_empty()
}

test "of two steps that feed each other, one is mended and the other is a conflict" {
  report = audit_rows(["a||y|x", "b||x|y"])
  expect shown(report.races) == ["b may run before a, and read x too early"]
  expect shown(report.additions) == ["b needs a"]

  [conflict] = report.conflicts else panic("expected one conflict")
  expect conflict.reader == "a" and conflict.resource == "y" and conflict.producer == "b"
  expect conflict.cycle == ["b", "a"]
  expect conflict.example_order() == ["a", "b"]
}

test "there's no conflict if another writer can go first" {
  report = audit_rows(["use||x|", "clean|use||x", "make|||x"])
  expect report.conflicts.is_empty() and shown(report.additions) == ["use needs make"]
}

test "a shared log doesn't hide the dependency that causes a conflict" {
  report = audit_rows(["a||x|y log", "b||y|", "c|b||x log"])
  expect shown(report.conflicts)
    == ["a reads x, but can't wait for c: c needs b needs a (nothing passes along: c needs b)"]
  expect shown(report.additions) == ["b needs a"] and report.unneeded.is_empty()
}

test "logs that another step shares with each end of a conflict don't hide its cause" {
  report = audit_rows(["a||x|y out", "other|||out err", "b||y|", "c|b||x err"])
  expect shown(report.conflicts)
    == ["a reads x, but can't wait for c: c needs b needs a (nothing passes along: c needs b)"]
  expect report.unneeded.is_empty()
}
