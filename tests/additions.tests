import ./sketch { audit_rows, shown }

test "a reader is made to wait for its producer" {
  expect shown(audit_rows(["use||x y|", "make|||x y"]).additions) == ["use needs make"]
}

test "competing writers are chained in the order that they ran" {
  report = audit_rows(["c|||log", "a|||log", "b|||log"])
  expect report.races.size == 3
  expect shown(report.additions) == ["a needs c", "b needs a"]
}

test "nothing is added that a needed dependency would then imply" {
  expect shown(audit_rows(["a|||x", "b|a|x|y", "c||x y|z", "d|c|x z|"]).additions) == ["c needs b"]
}

test "writers are put in the order that a read calls for" {
  expect shown(audit_rows(["use||x|log", "make|||x log"]).additions) == ["use needs make"]
}

test "steps that share a scratch file each keep their own version" {
  report = audit_rows(["a|||tmp", "use_a|a|tmp|", "b|||tmp", "use_b|b|tmp|"])
  expect shown(report.additions) == ["b needs use_a"]
}

test "steps that feed each other aren't put in a cycle" {
  expect shown(audit_rows(["a||z|x", "b||x|y", "c||y|z"]).additions) == ["b needs a", "c needs b"]
}

test "the additions don't rely on a dependency that's called unneeded" {
  report = audit_rows(["a|||x", "b|a||y", "c||x y|"])
  expect shown(report.unneeded) == ["b needs a"]
  expect shown(report.additions) == ["c needs b", "c needs a"]
}

test "a producer isn't told to wait for a reader that only wants its output" {
  report = audit_rows(["use||x|", "prepare|use||y", "make||y|x"])
  expect report.conflicts.map(conflict => conflict.cycle) == [["make", "prepare", "use"]]
  expect report.unneeded.is_empty()
  expect shown(report.additions) == ["make needs prepare"]
}

test "a writer that has to wait for a producer doesn't lose its turn to a later writer" {
  report = audit_rows(["draft||x|page", "final|||page", "make|||x"])
  expect shown(report.additions) == ["draft needs make", "final needs draft"]
}

test "a source's reader that has to wait for a producer doesn't lose its turn to a later writer" {
  report = audit_rows(["backup||key db|", "migrate|||db", "unlock|||key"], sources: ["db"])
  expect shown(report.additions) == ["backup needs unlock", "migrate needs backup"]
}

test "any writer counts as a producer, so only a run that worked says which one a reader wants" {
  expect shown(audit_rows(["use||x|", "clean|||x", "make|clean||x"]).additions)
    == ["use needs clean", "make needs use"]
  expect shown(audit_rows(["use||app|", "link|||app", "strip|link|app|app"]).additions)
    == ["use needs link", "strip needs use"]
  expect shown(audit_rows(["clean|||x", "make|clean||x", "use||x|"]).additions)
    == ["use needs make"]
  expect audit_rows(["clean|||x", "use|clean|x|", "make|use||x"]).is_clean()
}
