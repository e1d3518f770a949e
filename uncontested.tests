import ./rows { row }

test "if all the stops fit, only an optional one that's a cost is left out" {
  stops = row([(4, 0), (4, -5), (4, Int.min_value()), (4, 7)], required: [1])
  expect pack(stops, 3) is none

  found = pack(stops, 4) else panic("they all fit")
  expect found.is_taken == [true, true, false, true] and found.losses == [0, 0, i128(1) << 63, 0]
}
