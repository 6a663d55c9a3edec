fn idle(names: [Str]) -> List<Trace> { names.map(step => Trace { step }) }

test "steps are numbered in the traces' order, as far as the dependencies allow" {
  steps = [Step { name: "a" }, Step { name: "b", needs: ["a", "a"] }, Step { name: "c" }]
  expect Pipeline(steps, idle(["a", "c", "b"]), []).names == ["a", "c", "b"]

  pipeline = Pipeline(steps, idle(["c", "b", "a"]), [])
  expect pipeline.names == ["c", "a", "b"]
  expect pipeline.dag.needs[2] == [1]
}

test "a step's traces are merged, and repeats count once" {
  traces = [
    Trace { step: "a", reads: ["x", "x"] },
    Trace { step: "b", writes: ["x"] },
    Trace { step: "a", reads: ["y"], writes: ["x"] },
  ]

  expect Pipeline([Step { name: "a" }, Step { name: "b" }], traces, ["y"]).resources == [
    Resource { name: "x", is_source: false, readers: [0], writers: [0, 1] },
    Resource { name: "y", is_source: true, readers: [0] },
  ]
}

test "names that don't match are refused" {
  a = Step { name: "a" }
  expect Pipeline([a, a], idle(["a"]), []) fails :duplicate_step("a")
  expect Pipeline([a], idle(["a", "b"]), []) fails :undeclared_step("b")
  expect Pipeline([a], [], []) fails :untraced_step("a")
  expect Pipeline([Step { name: "a", needs: ["b"] }], idle(["a"]), []) fails :unknown_need(
    Dependency { step: "a", needs: "b" }
  )
}

test "a declared cycle is refused, and only its own steps are named" {
  steps = [
    Step { name: "a", needs: ["b"] },
    Step { name: "b", needs: ["c"] },
    Step { name: "c", needs: ["b"] },
  ]

  expect Pipeline(steps, idle(["a", "b", "c"]), []) fails :declared_cycle(["b", "c"])
  expect Pipeline([Step { name: "a", needs: ["a"] }], idle(["a"]), []) fails :declared_cycle(["a"])
}
