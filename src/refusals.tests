test "each refusal says what's wrong" {
  errors: List<InputError> = [
    :duplicate_step("a"),
    :unknown_need(Dependency { step: "a", needs: "b" }),
    :declared_cycle(["a", "b"]),
    :undeclared_step("a"),
    :untraced_step("a"),
    :undeclared_winner(Winner { step: "a", resource: "x" }),
    :winner_did_not_write(Winner { step: "a", resource: "x" }),
  ]

  expect errors.map(error => "{error}") == [
    "a is declared twice",
    "a needs b, which isn't declared",
    "these steps need each other in a cycle: a, b",
    "a has a trace, but isn't declared",
    "a has no trace (give it an empty one if it touched nothing)",
    "a can't win x, as it isn't a declared step",
    "a can't win x, as no trace shows it writing that",
  ]
}
