import stepaudit { Step, Trace, audit }
import ./sketch { audit_rows }

test "an empty pipeline and a sound one are clean" {
  expect audit([], []).is_clean()
  expect "{audit_rows(["a||src|x", "b|a|x|"])}" == "Nothing to report."
}

test "any one kind of finding is enough to make a report unclean" {
  expect not audit([Step { name: "a" }], [Trace { step: "a", reads: ["x"] }]).is_clean()
  expect not audit_rows(["a|||x", "b||x|"]).is_clean()
  expect not audit_rows(["a||x|", "b|a||x"]).is_clean()
  expect not audit_rows(["a|||", "b|a||"]).is_clean()
}

test "empty sections aren't printed" {
  expect "{audit_rows(["a|||", "b|a||"])}" == "Dependencies that no access needed:\n  b needs a"
}
