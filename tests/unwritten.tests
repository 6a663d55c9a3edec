// Steps that declare an output, and didn't write it in the run that was traced.
import ./sketch { all_findings, audit_rows, shown }

test "a reader still needs the step that declares what it read" {
  report = audit_rows(["generate||api.def|api.h?", "compile|generate|main.c api.h|app"])
  expect all_findings(report) == ["generate never wrote its output api.h"]
}

test "a reader needs the chain from an unwritten output, but a step that didn't read it doesn't" {
  report = audit_rows([
    "generate||api.def|api.h?",
    "headers|generate||",
    "compile|headers|main.c api.h|app",
    "docs|generate||guide",
  ])

  expect all_findings(report) == ["generate never wrote its output api.h", "docs needs generate"]
  expect shown(report.unneeded) == ["docs needs generate"]
}

test "an unwritten output makes no race, addition or conflict" {
  mismatch = "generate never wrote its output api.h"
  expect all_findings(audit_rows(["generate||api.def|api.h?", "compile||main.c api.h|app"]))
    == [mismatch]
  expect all_findings(audit_rows(["compile||api.h|", "generate|||api.h?"])) == [mismatch]
}

test "a step that would overwrite a file still waits for its reader" {
  expect all_findings(audit_rows(["backup||db|copy", "migrate|backup||db?"]))
    == ["migrate never wrote its output db"]
}

test "two writers stay in order if only one of them wrote" {
  expect all_findings(audit_rows(["draft|||page?", "final|draft||page"]))
    == ["draft never wrote its output page"]
  expect all_findings(audit_rows(["draft|||page", "final|draft||page?"]))
    == ["final never wrote its output page"]
}

test "two steps that only declare an output share nothing, even if a third reads it" {
  report = audit_rows(["a|||x?", "b|a||x?"])
  expect report.mismatches.size == 2 and shown(report.unneeded) == ["b needs a"]
  expect shown(audit_rows(["a|||x?", "b|a||x?", "c||x|"]).unneeded) == ["b needs a"]
}

test "an input that was never read counts for nothing" {
  expect shown(audit_rows(["compile||main.c|app", "docs|compile|app?|guide"]).unneeded)
    == ["docs needs compile"]
}

test "a step that declares a conflict's resource stays after its reader, as a writer does" {
  report = audit_rows(["a||x|y", "b||y|", "c|b||x", "d|b||x?", "e|idle||x?", "idle|||"])
  expect report.conflicts.map(conflict => conflict.cycle) == [["c", "b", "a"]]
  expect shown(report.additions) == ["b needs a"]
  expect shown(report.unneeded) == ["e needs idle"]
}

test "an order that only an addition would give to an unwritten output isn't kept" {
  report = audit_rows(["a|||x?", "b|a||y", "c||x y|"])
  expect shown(report.additions) == ["c needs b"] and shown(report.unneeded) == ["b needs a"]
}
