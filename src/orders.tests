test "a pair is reversed after what either needs, and before the rest" {
  dag = Dag([[], [0], [1], [], [3], [2, 4]])
  expect reversing(dag, 1, 4) == [0, 3, 4, 1, 2, 5]
  expect reversing(dag, 3, 2) == [0, 1, 2, 3, 4, 5]
}

expect positions_in(Dag([[], [0], []]), [2, 0, 1]) == [1, 2, 0]
