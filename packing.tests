import ./rows { row }

test "a stop that was pushed out comes back once its rival is dropped" {
  // Stop 2 pushes out stop 4, and is then pushed out by stop 0.
  packing = best(row([(3, 9), (3, 9), (5, 5), (5, 9), (5, 4)]), 2)
  expect packing.is_taken == [true, true, false, true, true]
  expect packing.losses[2] == 8
}

test "the earlier stops win a tie, and the last has a loss of 0" {
  packing = best(row([(3, 5), (3, 5), (3, 5)]), 2)
  expect packing.is_taken == [true, true, false] and packing.losses[2] == 0
}

test "required stops stay at any cost, and one that can't join them can't win at any value" {
  packing = best(row([(3, 99), (3, -5), (3, -5)], required: [1, 2]), 2)
  expect packing.is_taken == [false, true, true] and packing.losses[0] is none
}

test "if all the stops fit, only an optional one that's a cost is left out" {
  packing = best(row([(4, 0), (4, -5), (4, Int.min_value()), (4, 7)], required: [1]), 4)
  expect packing.is_taken == [true, true, false, true] and packing.losses[2] == i128(1) << 63
}
