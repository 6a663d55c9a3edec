test "ancestors and followers go through any chain, and leave out the step itself" {
  needs: List<List<Size>> = [[1, 3], [2], [], [2], []]
  order: List<Size> = [2, 4, 3, 1, 0]
  expect ancestors_of(needs, order).map(it => it.list()) == [[1, 2, 3], [2], [], [2], []]
  expect followers_of(needs, order).map(it => it.list()) == [[], [0], [0, 1, 3], [0], []]
}
