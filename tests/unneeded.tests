import ./sketch { audit_rows, shown }

test "a dependency between steps that only read the same thing is unneeded" {
  expect shown(audit_rows(["a||src|x", "b|a a|src|y"]).unneeded) == ["b needs a"]
}

test "a dependency is needed by a read, a second write or an overwrite" {
  expect audit_rows(["a|||x", "b|a|x|"]).unneeded.is_empty()
  expect audit_rows(["a|||x", "b|a||x"]).unneeded.is_empty()
  expect audit_rows(["a||x|", "b|a||x"], sources: ["x"]).unneeded.is_empty()
}

test "the only chain from a producer to its reader is needed" {
  expect audit_rows(["a|||x", "gate|a||", "b|gate|x|"]).unneeded.is_empty()
}

test "a chain is unneeded if the reader also waits directly" {
  expect shown(audit_rows(["a|||x", "gate|a||", "b|gate a|x|"]).unneeded)
    == ["gate needs a", "b needs gate"]
}

test "of two chains that do the same job, one stays" {
  expect shown(audit_rows(["a|||x", "left|a||", "right|a||", "b|left right|x|"]).unneeded)
    == ["left needs a", "b needs left"]
}

test "a dependency that a read needs stays, even if a chain implies it" {
  expect audit_rows(["a|||x", "b|a|x|y", "c|a b|x y|"]).unneeded.is_empty()
}
