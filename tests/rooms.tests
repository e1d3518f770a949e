import bestspans { Problem, choose }
import ./helpers { losers, required, span }

test "filling one room first isn't best" {
  choice = choose([span(0, 2, 5), span(1, 4, 4), span(3, 6, 4), span(5, 7, 5)], rooms: 2)
  expect choice.picks == [0, 1, 2, 3] and choice.rooms == [0, 1, 0, 1] and choice.total == 18
  expect choice.rejected.is_empty()
}

test "with one room, or no count, every pick is in room 0" {
  items = [span(0, 2, 5), span(1, 4, 4), span(3, 6, 4), span(5, 7, 5)]
  choice = if each(true, false) { choose(items) } else { choose(items, rooms: 1) }
  expect choice.picks == [0, 3] and choice.rooms == [0, 0] and choice.total == 10
  expect losers(choice) == [(1, [0], 1), (2, [3], 1)]
}

test "a pick that only meets the loser while a room stands free isn't blamed" {
  choice = choose([span(0, 10, 3), span(0, 2, 9), span(4, 6, 5), span(5, 8, 7)], rooms: 2)
  expect choice.picks == [1, 2, 3] and choice.rooms == [0, 0, 1] and choice.total == 21
  expect losers(choice) == [(0, [2, 3], 2)]
}

test "required items may clash, so long as they fit" {
  items = [required(0, 4, -2), required(2, 6, 1), span(3, 5, 50), span(4, 8, 6), span(5, 9, 4)]
  choice = choose(items, rooms: 2)
  expect choice.picks == [0, 1, 3] and choice.rooms == [0, 1, 0] and choice.total == 5
  expect losers(choice) == [(2, [0, 1, 3], none), (4, [1, 3], 2)]
}

test "the gap holds within each room, and a tie goes to the earlier item" {
  items = [span(0, 2, 5), span(0, 2, 5), span(2, 4, 5), span(3, 5, 0), span(9, 10, -3)]
  choice = choose(items, gap: 1, rooms: 2)
  expect choice.picks == [0, 1, 3] and choice.rooms == [0, 1, 0] and choice.total == 10
  expect losers(choice) == [(2, [0, 1], 0), (4, [], 3)]
}

test "required items that don't fit are grouped by their crowds, and one in no crowd is left out" {
  spans = [(20, 22), (20, 22), (21, 23), (0, 10), (1, 3), (2, 4), (4, 6), (6, 8), (7, 9)]
  items = spans.map(((start, end)) => required(start, end, 1))
  expect choose(items, rooms: 2) fails problem
    and "{problem}" == "required items clash: 3, 4, 5, 7, 8; 0, 1, 2"
}

test "empty spans share a room with each other, but not with one around them" {
  choice = choose([span(0, 4, 5), span(0, 4, 3), span(2, 2, 2), span(2, 2, 2)], rooms: 2)
  expect choice.picks == [0, 2, 3] and choice.rooms == [0, 1, 1] and choice.total == 9
  expect losers(choice) == [(1, [0, 2, 3], 1)]
}

test "rooms to spare cost nothing" {
  rooms = each(1_000_000_000_000_000_000, Int.max_value())
  choice = choose([span(0, 4, 1), span(0, 4, 2), span(1, 3, 3), span(1, 3, -1)], rooms: rooms)
  expect choice.picks == [0, 1, 2] and choice.rooms == [0, 1, 2] and choice.total == 6
  expect losers(choice) == [(3, [], 1)]
}

test "fewer than one room is refused, after a negative gap and before a backward span" {
  rooms = each(0, -1, Int.min_value())
  expect choose([], rooms: rooms) fails :no_rooms
  expect choose([span(3, 1, 1)], rooms: rooms) fails :no_rooms
  expect choose([span(3, 1, 1)], gap: -1, rooms: rooms) fails :negative_gap
  expect "{Problem.no_rooms}" == "there must be at least one room"
}

test "the gap alone can join two parts" {
  items = [span(0, 2, 5), span(0, 2, 4), span(3, 5, 6), span(3, 5, 3)]
  apart = choose(items, gap: 1, rooms: 2)
  expect apart.picks == [0, 1, 2, 3] and apart.rooms == [0, 1, 0, 1] and apart.total == 18

  joined = choose(items, gap: 2, rooms: 2)
  expect joined.picks == [0, 2] and joined.rooms == [0, 1] and joined.total == 11
  expect losers(joined) == [(1, [0, 2], 1), (3, [0, 2], 2)]
}

test "a request that's ruled out names its blockers in other parts too" {
  held = required(4, 6, 0)
  requests = [
    span(0, 10, 99),
    span(1, 3, 5),
    span(7, 9, 4),
    span(7, 9, 3),
    span(8, 10, 2),
    span(5, 6, -3),
  ]
  choice = choose(List.filled(2, held) + requests, rooms: 2)
  expect choice.picks == [3, 0, 1, 4, 5] and choice.rooms == [0, 0, 1, 0, 1] and choice.total == 12
  expect losers(choice) == [(2, [0, 1, 4, 5], none), (7, [0, 1], none), (6, [4, 5], 1)]
}

test "the gap alone can make a crowd of required items" {
  items = [required(0, 2, 1), required(1, 3, 1), required(3, 5, 1), required(10, 11, 1)]
  narrow = choose(items, gap: 1, rooms: 2)
  expect narrow.picks == [0, 1, 2, 3] and narrow.rooms == [0, 1, 0, 0]
  expect choose(items, gap: 2, rooms: 2) fails problem
    and "{problem}" == "required items clash: 0, 1, 2"

  roomy = choose(items, gap: 2, rooms: 3)
  expect roomy.picks == [0, 1, 2, 3] and roomy.rooms == [0, 1, 2, 0]
}

test "the largest loss for one swap doesn't overflow" {
  best = span(0, 1, Int.max_value())
  choice = choose([best, best, span(0, 1, Int.min_value())], rooms: 2)
  expect choice.picks == [0, 1] and choice.rooms == [0, 1]
  expect choice.total == 18_446_744_073_709_551_614
  expect losers(choice) == [(2, [0, 1], 18_446_744_073_709_551_615)]
}
