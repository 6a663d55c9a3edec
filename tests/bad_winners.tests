// The winners that an audit and a rewiring both refuse.
import stepaudit { Dependency, InputError, Step, Trace, Winner, audit }
import ./sketch { audit_rows, parse_winners, rewire_rows }

fn check_refusal(rows: [Str], winners: [Str], expected: InputError) {
  var errors = List<InputError>()
  _ = audit_rows(rows, winners: winners) catch error { errors.push(error) }
  _ = rewire_rows(rows, winners: winners) catch InputError(error) { errors.push(error) }
  expect errors == [expected, expected]
}

test "a winner has to be a declared step" {
  winner = Winner { step: "d", resource: "x" }
  check_refusal(["a|||x", "b|||x?", "c|a|x|"], ["d wins x"], :undeclared_winner(winner))
}

test "a winner has to write the resource, and not just declare it or read it" {
  (step, resource) = each(("b", "x"), ("c", "x"), ("a", "z"))
  error = InputError.winner_did_not_write(Winner { step, resource })
  check_refusal(["a|||x", "b|||x?", "c|a|x|"], ["{step} wins {resource}"], error)
}

test "the write may be in any of its traces" {
  traces = [Trace { step: "a" }, Trace { step: "a", writes: ["x"] }, Trace { step: "a" }]
  steps = [Step { name: "a", outputs: ["x"] }]
  expect audit(steps, traces, winners: parse_winners(["a wins x"])).is_clean()
}

test "the first bad winner is named" {
  error = InputError.winner_did_not_write(Winner { step: "a", resource: "z" })
  check_refusal(["a|||x y"], ["a wins x", "a wins z", "d wins y"], error)
}

test "other bad input is refused first" {
  check_refusal(["a|||", "a|||"], ["d wins x"], :duplicate_step("a"))
  check_refusal(["a|b||"], ["d wins x"], :unknown_need(Dependency { step: "a", needs: "b" }))
  check_refusal(["a|a||"], ["d wins x"], :declared_cycle(["a"]))

  winners = parse_winners(["d wins x"])
  expect audit([], [Trace { step: "a" }], winners: winners) fails :undeclared_step("a")
  expect audit([Step { name: "a" }], [], winners: winners) fails :untraced_step("a")
}

test "a bad winner is refused before a conflict" {
  error = InputError.winner_did_not_write(Winner { step: "a", resource: "x" })
  check_refusal(["a||x|", "b|a||x"], ["a wins x"], error)
}
