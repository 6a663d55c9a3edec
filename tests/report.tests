import stepaudit { Step, Trace, audit }
import ./sketch { audit_rows }

test "an empty pipeline and a sound one are clean" {
  expect audit([], []).is_clean()
  expect "{audit_rows(["a||src|x", "b|a|x|"])}" == "Nothing to report."
}

test "any one kind of finding is enough to make a report unclean" {
  expect not audit([Step { name: "a" }], [Trace { step: "a", reads: ["x"] }]).is_clean()
  expect not audit_rows(["a|||x", "b||x|"]).is_clean()
  expect not audit_rows(["a||x|", "b|a||x"]).is_clean()
  expect not audit_rows(["a|||", "b|a||"]).is_clean()
}

test "empty sections aren't printed" {
  expect "{audit_rows(["a|||", "b|a||"])}" == "Dependencies that no access needed:\n  b needs a"
}

test "a report with every kind of finding prints all six headings" {
  rows: [Str] = [
    "gen|||h cfg",
    "cc||h prof|app map?",
    "run|cc|app|prof",
    "docs|gen||guide",
    "defaults|gen||cfg",
  ]

  expect "{audit_rows(rows, winners: ["gen wins cfg"])}" == """
    Declarations that don't match:
      cc never wrote its output map
    Races:
      cc may run before gen, and read h too early
    Dependencies to add:
      cc needs gen
    Conflicts that would need a cycle:
      cc reads prof, but can't wait for run: run needs cc
    Dependencies that no access needed:
      docs needs gen
    Winners that don't win:
      gen should win cfg, but defaults writes it later
    """
}
