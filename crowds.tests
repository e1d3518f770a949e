import ./rows { row }

fn required_groups(stops: [Stop], rooms: Int) -> List<List<Size>> {
  stand_ins = cut_to_crowds(stops, rooms)
  clashes.groups(stand_ins, timeline.time_order(stand_ins), 0)
}

test "a position's load counts the taken stops that cover it" {
  stops = row([(3, 1), (2, 1), (4, 1), (4, 1)])
  expect loads(stops, [true, true, false, true]) == [1, 2, 1, 1]
}

test "a stop is only blocked where every room is in use" {
  stops = row([(4, 1), (2, 1), (4, 1), (4, 1)])
  expect blockers(stops, [false, true, true, true], 2)[0] == [2, 3]
  expect blockers(stops, [true, true, false, true], 2)[2] == [0, 3]
  expect blockers(stops, [true, false, true, true], 2)[1] == []
}

test "a clash between two crowds doesn't join them, unless it's in a crowd too" {
  // Stops 2 and 3 clash, but nothing else is there at the time.
  stops = row([(3, 1), (3, 1), (4, 1), (6, 1), (6, 1), (6, 1)], required: [0, 1, 2, 3, 4, 5])
  expect required_groups(stops, 1) == [[0, 1, 2, 3, 4, 5]]
  expect required_groups(stops, 2) == [[0, 1, 2], [3, 4, 5]]
  expect required_groups(stops, 3) == []
}

test "blockers that began before a stop come first, and those that have ended are left out" {
  stops = row([(3, 1), (6, 1), (3, 1), (6, 1), (6, 1), (6, 1)])
  found = blockers(stops, [true, true, false, false, true, false], 2)
  expect found == [[], [], [0, 1], [1, 4], [], [1, 4]]
}
