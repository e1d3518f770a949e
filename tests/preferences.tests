import bestspans { Item, choose }
import ./helpers { losers, required, span }

fn prefers(room: Int, item: Item) -> Item { Item { ..item, preferred_room: room } }

test "picks that prefer their rooms stay put after a cancellation" {
  items = [span(0, 4, 1), span(1, 5, 1), span(2, 6, 1)]
  expect choose(items, rooms: 3).rooms == [0, 1, 2]
  expect choose(items[1..], rooms: 3).rooms == [0, 1]

  choice = choose([prefers(1, items[1]), prefers(2, items[2])], rooms: 3)
  expect choice.picks == [0, 1] and choice.rooms == [1, 2] and choice.total == 2
}

test "picks that prefer none take the lowest free room" {
  items = [prefers(1, span(0, 6, 5)), span(1, 3, 4), span(2, 5, 3), span(6, 8, 2)]
  choice = choose(items, rooms: 3)
  expect choice.picks == [0, 1, 2, 3] and choice.rooms == [1, 0, 2, 0] and choice.total == 14
}

test "a loser's preference has no effect" {
  items = [
    prefers(0, span(0, 10, 3)),
    prefers(1, span(0, 2, 9)),
    prefers(1, span(4, 6, 5)),
    span(5, 8, 7),
  ]

  choice = choose(items, rooms: 2)
  expect choice.picks == [1, 2, 3] and choice.rooms == [1, 1, 0] and choice.total == 21
  expect losers(choice) == [(0, [2, 3], 2)]
}

test "a required item may prefer a room, which is free again after the gap" {
  items = [prefers(1, span(3, 5, 4)), prefers(1, required(0, 2, -2)), span(2, 4, 6)]
  choice = choose(items, gap: 1, rooms: 2)
  expect choice.picks == [1, 2, 0] and choice.rooms == [1, 0, 1] and choice.total == 8
}

test "the same list can be tried with fewer rooms" {
  items = [prefers(2, span(0, 4, 5)), span(2, 6, 3)]
  three = choose(items, rooms: 3)
  expect three.picks == [0, 1] and three.rooms == [2, 0]
  two = choose(items, rooms: 2)
  expect two.picks == [0, 1] and two.rooms == [0, 1]
  one = choose(items, rooms: 1)
  expect one.picks == [0] and one.rooms == [0] and losers(one) == [(1, [0], 2)]
}

test "a negative room doesn't exist either" {
  room = each(-1, Int.min_value())
  expect choose([prefers(room, span(0, 4, 5)), span(2, 6, 3)], rooms: 2).rooms == [0, 1]
}

test "a high room costs nothing" {
  high = 999_999_999_999_999_999
  choice = choose([prefers(high, span(0, 4, 1)), span(1, 3, 2)], rooms: high + 1)
  expect choice.picks == [0, 1] and choice.rooms == [high, 0] and choice.total == 3
}

test "of two picks that clash and prefer one room, the earlier has it, whatever they're worth" {
  room = each(1, 2, 3, 4, Int.max_value() - 1)
  items = [required(2, 6, 9), span(0, 4, 1), span(4, 8, 1)].map(item => prefers(room, item))
  choice = choose(items, rooms: room + 1)
  expect choice.picks == [1, 0, 2] and choice.rooms == [room, 0, room]
}

test "a preferred room isn't free until the gap is over" {
  items = [prefers(1, span(0, 2, 1)), prefers(1, span(2, 4, 1))]
  expect choose(items, rooms: 2).rooms == [1, 1]
  expect choose(items, gap: each(1, Int.max_value()), rooms: 2).rooms == [1, 0]
}

test "an earlier pick that prefers none leaves a room for one that prefers it" {
  items = [span(0, 4, 1), prefers(0, span(1, 5, 1)), prefers(1, span(4, 6, 1))]
  expect choose(items, rooms: 3).rooms == [1, 0, 1]
}

test "opening another room doesn't move a booking" {
  choice = choose([prefers(0, span(2, 6, 5)), span(0, 4, 1)], rooms: 2)
  expect choice.picks == [1, 0] and choice.rooms == [1, 0] and choice.total == 6
}

test "a loser that a cancellation lets in takes the room that nobody wants" {
  choice = choose([prefers(0, span(3, 7, 2)), prefers(0, span(2, 3, 1)), span(1, 5, 2)], rooms: 2)
  expect choice.picks == [2, 1, 0] and choice.rooms == [1, 0, 0] and choice.total == 5
}

test "one move doesn't make three" {
  items = List.filled_by(4, i => prefers([0, 0, 1, 2][i], span(i, i + 4, 1)))
  choice = choose(items, rooms: 10)
  expect choice.picks == [0, 1, 2, 3] and choice.rooms == [0, 3, 1, 2]
}

test "if every free room is wanted, a pick has the lowest, and keeps it" {
  choice = choose([span(0, 10, 1), prefers(0, span(1, 3, 1)), prefers(1, span(5, 7, 1))], rooms: 2)
  expect choice.picks == [0, 1, 2] and choice.rooms == [0, 1, 1]
}

test "a room is only left for a pick that clashes, counting the gap" {
  items = [span(0, 4, 1), prefers(0, span(4, 6, 1))]
  touching = choose(items, rooms: 2)
  expect touching.picks == [0, 1] and touching.rooms == [0, 0]
  clashing = choose(items, gap: 1, rooms: 2)
  expect clashing.picks == [0, 1] and clashing.rooms == [1, 0]
  losing = choose([items[0], prefers(0, span(4, 6, -1))], gap: 1, rooms: 2)
  expect losing.picks == [0] and losing.rooms == [0] and losers(losing) == [(1, [], 1)]
}

test "a room is left for a later pick, even if that one doesn't get it in the end" {
  items = [span(0, 9, 1), span(1, 9, 1), prefers(0, span(2, 3, 1)), prefers(1, span(4, 5, 1))]
  expect choose(items, rooms: 3).rooms == [2, 0, 1, 1]
}

test "the rule doesn't always move the fewest bookings" {
  items = [span(0, 2, 1), span(1, 4, 1), prefers(1, span(3, 5, 1))]
  expect choose(items, rooms: 2).rooms == [0, 1, 0]
}

test "a preference doesn't keep a booking after a cancellation, but requiring it does" {
  items = [span(9, 11, 20), span(11, 13, 20), span(10, 12, 20)]
  expect choose(items).picks == [0, 1]
  expect losers(choose([prefers(0, items[1]), items[2]])) == [(0, [1], 0)]
  expect choose([prefers(0, required(11, 13, 20)), items[2]]).picks == [0]
}

test "of two requests that tie for the same span, the one that's listed first wins" {
  items = [prefers(0, span(9, 11, 20)), span(9, 11, 20)]
  expect choose(items).picks == [0] and choose(items.reversed()).picks == [0]
}

test "empty spans share the room that they prefer, unless there's a gap" {
  items = [span(0, 4, 1), prefers(0, span(2, 2, 1)), prefers(0, span(2, 2, 1))]
  sharing = choose(items, rooms: 3)
  expect sharing.picks == [0, 1, 2] and sharing.rooms == [1, 0, 0]
  clashing = choose(items, gap: 1, rooms: 3)
  expect clashing.picks == [0, 1, 2] and clashing.rooms == [1, 0, 2]
}

test "a new pick moves a promised booking, which moves another if no room is spare" {
  items = [prefers(0, required(2, 6, 1)), prefers(1, required(5, 9, 1)), prefers(0, span(0, 3, 1))]
  two = choose(items, rooms: 2)
  expect two.picks == [2, 0, 1] and two.rooms == [0, 1, 0]
  three = choose(items, rooms: 3)
  expect three.picks == [2, 0, 1] and three.rooms == [0, 2, 1]
}
