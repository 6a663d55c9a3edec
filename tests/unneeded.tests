import ./sketch { audit_rows, shown }

test "a dependency between steps that only read the same thing is unneeded" {
  expect shown(audit_rows(["a||src|x", "b|a a|src|y"]).unneeded) == ["b needs a"]
}

test "a dependency is needed by a read, a second write or an overwrite" {
  expect audit_rows(["a|||x", "b|a|x|"]).unneeded.is_empty()
  expect audit_rows(["a|||x", "b|a||x"]).unneeded.is_empty()
  expect audit_rows(["a||x|", "b|a||x"], sources: ["x"]).unneeded.is_empty()
}

test "the only chain from a producer to its reader is needed" {
  expect audit_rows(["a|||x", "gate|a||", "b|gate|x|"]).unneeded.is_empty()
}

test "a chain is unneeded if the reader also waits directly" {
  expect shown(audit_rows(["a|||x", "gate|a||", "b|gate a|x|"]).unneeded)
    == ["gate needs a", "b needs gate"]
}

test "of two chains that do the same job, one stays" {
  expect shown(audit_rows(["a|||x", "left|a||", "right|a||", "b|left right|x|"]).unneeded)
    == ["left needs a", "b needs left"]
}

test "a dependency that a read needs stays, even if a chain implies it" {
  expect audit_rows(["a|||x", "b|a|x|y", "c|a b|x y|"]).unneeded.is_empty()
}

test "a dependency stays if it and an addition keep a conflict's two steps from racing" {
  report = audit_rows(["a||x|y", "b||y|", "c|b||x"])
  expect shown(report.additions) == ["b needs a"]
  expect shown(report.conflicts)
    == ["a reads x, but can't wait for c: c needs b needs a (nothing passes along: c needs b)"]
  expect report.unneeded.is_empty()
}

test "each writer of a conflict's resource stays after its reader" {
  report = audit_rows(["a||x|y", "b||y|", "c|b||x", "d|b||x", "idle|b||"])
  expect shown(report.additions) == ["b needs a", "d needs c"]
  expect shown(report.unneeded) == ["idle needs b"]
}

test "of two chains between a conflict's steps, one stays" {
  report = audit_rows(["a||x|y", "b||y|", "left|b||", "right|b||", "c|left right||x"])
  expect shown(report.unneeded) == ["left needs b", "c needs left"]
}

test "a chain that only an addition makes unneeded is left for the next audit" {
  expect audit_rows(["a|||x", "gate|a||", "b|a|x|y", "c|gate|x y|"]).unneeded.is_empty()
  expect shown(audit_rows(["a|||x", "gate|a||", "b|a|x|y", "c|gate b|x y|"]).unneeded)
    == ["gate needs a", "c needs gate"]
}

test "a dependency stays if another producer could end a conflict without it" {
  report = audit_rows(["a||x|", "b|a||y", "c|a||y", "d||y|x"])
  expect report.unneeded.is_empty() and report.races.size == 3
  expect shown(report.additions) == ["c needs b", "d needs c"]
  expect shown(report.conflicts)
    == ["a reads x, but can't wait for d: d needs b needs a (nothing passes along: b needs a)"]
}

test "a dependency goes if another read still forces the conflict" {
  report = audit_rows(["a||x|", "b|a||y", "c|a||y z", "d||y z|x"])
  expect shown(report.unneeded) == ["b needs a"]
}
