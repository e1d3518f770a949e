import ./rows { row }

test "a part ends where no stop jumps further, however its stops are linked" {
  stops = row([(2, 1), (4, 1), (3, 1), (4, 1), (5, 1), (7, 1), (7, 1)])
  expect part_end(stops, 0) == 4 and part_end(stops, 4) == 5 and part_end(stops, 5) == 7
}
