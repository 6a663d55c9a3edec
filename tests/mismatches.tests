import stepaudit { Mismatch, Step, Trace, audit }

test "each difference from the declaration is reported once" {
  steps = [Step { name: "cc", inputs: ["a.c", "old.h", "old.h"], outputs: ["a.o", "a.map"] }]
  traces = [Trace { step: "cc", reads: ["a.c", "new.h", "new.h"], writes: ["a.o", "a.d"] }]
  expect audit(steps, traces).mismatches.map(mismatch => "{mismatch}") == [
    "cc read new.h, which isn't one of its inputs",
    "cc wrote a.d, which isn't one of its outputs",
    "cc never read its input old.h",
    "cc never wrote its output a.map",
  ]
}

test "a read is undeclared even if its producer is sure to run first" {
  steps = [Step { name: "a", outputs: ["x"] }, Step { name: "b", needs: ["a"] }]
  traces = [Trace { step: "a", writes: ["x"] }, Trace { step: "b", reads: ["x"] }]
  expect audit(steps, traces).mismatches
    == [Mismatch { step: "b", resource: "x", kind: :undeclared_read }]
}

test "a step may read back its output, unless that could have come from elsewhere" {
  step = Step { name: "a", outputs: ["x"] }
  update = Trace { step: "a", reads: ["x"], writes: ["x"] }
  hidden = [Mismatch { step: "a", resource: "x", kind: :undeclared_read }]
  expect audit([step], [update]).mismatches.is_empty()
  expect audit([step], [update], sources: ["x"]).mismatches == hidden

  other = Step { name: "b", outputs: ["x"] }
  expect audit([step, other], [update, Trace { step: "b", writes: ["x"] }]).mismatches == hidden
}
