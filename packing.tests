import ./rows { row }

test "a stop that's ruled out can't win at any value, and those around it still compete" {
  stops = row([(7, 99), (3, 0), (3, 0), (6, 1), (6, 5), (7, 3), (7, 2)], required: [1, 2])
  found = best(stops, 2)
  expect found.is_taken == [false, true, true, false, true, true, true]
  expect found.losses == [none, 0, 0, 2, 0, 0, 0]
}

test "each part has its own picks and losses" {
  stops = row([(3, 1), (3, 5), (3, 3), (4, -2), (7, 9), (7, 4), (7, 0)], required: [6])
  found = pack_each_part(stops, 2)
  expect found.is_taken == [false, true, true, false, true, false, true]
  expect found.losses == [2, 0, 0, 2, 0, 5, 0]
}
