// Steps that keep waiting for all that the dependencies put before them.
import ./sketch { all_findings, audit_rows, shown }

test "a gate keeps the whole chain that leads to it" {
  before: List<Str> = ["lint||src|", "build|lint|src|app", "test|build|app|"]
  expect audit_rows(before + ["deploy!|test|app|"]).is_clean()
  expect shown(audit_rows(before + ["deploy|test|app|"]).unneeded) == ["build needs lint"]
}

test "a link that a gate can do without is still unneeded" {
  report = audit_rows(["compile||main.c|app", "docs|compile||guide", "all!|compile docs||"])
  expect all_findings(report) == ["docs needs compile"]
}

test "a gate's own need stays, even if a chain implies it" {
  expect audit_rows(["a|||x", "b|a|x|", "all!|a b||"]).is_clean()
}

test "a gate doesn't hold back the steps that need it" {
  expect all_findings(audit_rows(["lint|||", "checks!|lint||", "deploy|checks||"]))
    == ["deploy needs checks"]
}

test "a gate doesn't rely on an addition to keep waiting" {
  report = audit_rows(["a|||x", "b|a||", "c||x|", "gate!|b c||"])
  expect shown(report.additions) == ["c needs a"] and report.unneeded.is_empty()
}

test "the additions may rely on what a gate keeps" {
  expect shown(audit_rows(["a|||x", "b|a||y", "c||x y|"]).additions) == ["c needs b", "c needs a"]
  expect shown(audit_rows(["a|||x", "b!|a||y", "c||x y|"]).additions) == ["c needs b"]
}

test "a conflict still points at a gate's link" {
  expect all_findings(audit_rows(["backup||db|copy", "wait!|backup||", "migrate|wait||db"])) == [
    "backup reads db, but can't wait for migrate: migrate needs wait needs backup "
      + "(nothing passes along: migrate needs wait, wait needs backup)",
  ]
}
