import ./rows { row }

test "a part ends where no stop jumps further, however its stops are linked" {
  stops = row([(2, 1), (4, 1), (3, 1), (4, 1), (5, 1), (7, 1), (7, 1)])
  expect part_end(stops, 0) == 4 and part_end(stops, 4) == 5 and part_end(stops, 5) == 7
}

test "each part has its own picks and losses" {
  found = best(row([(3, 1), (3, 5), (3, 3), (4, -2), (7, 9), (7, 4), (7, 0)], required: [6]), 2)
  expect found.is_taken == [false, true, true, false, true, false, true]
  expect found.losses[0] == 2 and found.losses[3] == 2 and found.losses[5] == 5
}
