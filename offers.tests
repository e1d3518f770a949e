import ./rows { row }

test "a stop that was pushed out comes back once its rival is dropped" {
  // Stop 2 pushes out stop 4, and is then pushed out by stop 0.
  found = pack(row([(3, 9), (3, 9), (5, 5), (5, 9), (5, 4)]), 2)
  expect found.is_taken == [true, true, false, true, true]
  expect found.losses == [0, 0, 8, 0, 0]
}

test "the earlier stops win a tie, and the last has a loss of 0" {
  found = pack(row([(3, 5), (3, 5), (3, 5)]), 2)
  expect found.is_taken == [true, true, false] and found.losses[2] == 0
}

test "required stops stay at any cost, and one that can't join them can't win at any value" {
  found = pack(row([(3, 99), (3, -5), (3, -5)], required: [1, 2]), 2)
  expect found.is_taken == [false, true, true] and found.losses[0] is none
}
