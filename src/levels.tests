test "the last four crowds take the neighbors of neighbors" {
  expect Level.all.map(level => level.reach) == [0, 0, 0, 1, 1, 1, 2, 2, 2, 2]
}
