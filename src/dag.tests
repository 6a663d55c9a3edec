test "a chain orders its ends, and the sides of a diamond stay unordered" {
  diamond = Dag([[], [0], [0], [1, 2]])
  expect diamond.is_before(0, 3) and not diamond.is_before(3, 0)
  expect diamond.are_unordered(1, 2)
  expect not diamond.are_unordered(3, 0) and not diamond.are_unordered(1, 1)
}
