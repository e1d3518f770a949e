// Runs large lists of fixed shapes, and fails if an answer is wrong or takes too long. There are
// three groups:
// - a million items for one room, in shapes that would take minutes if any step were quadratic;
// - 5,000 items for several rooms, as busy years and with preferences for very high rooms;
// - longer lists for several rooms that need little or no search: a year of separate days, a venue
//   that's fully taken, and items that are all there at once with rooms enough.
import bestspans { Item, choose }
import random
import ./harness { time_of, verify }

const one_room_count = 1_000_000

// A shape takes a second or two at most, so this leaves room for a slow machine.
const time_limit = 30s

// The last group's shapes take under a second, but minutes if each is searched as one large part.
const little_search_limit = 10s

fn run_in_time<E>(what: Str, shape: fn() fails E, limit: Duration = time_limit) fails E {
  taken = time_of(shape)
  verify(taken <= limit, "{what} took {taken}")
}

// Half the items are short picks, and each of the others is blocked by all of them.
fn every_pick_blocks_every_loser() {
  half = one_room_count / 2
  choice = choose(List.filled_by(one_room_count, i => {
    if i < half {
      Item { start: i, end: i + 1, value: 1 }
    } else {
      Item { start: 0, end: half, value: 7 }
    }
  }))

  verify(choice.total == half and choice.rejected.size == half, "the short items win")
  verify(choice.rejected.all(each => each.blockers().size == half), "the blockers")
  verify(choice.rejected.all(each => each.loss == i128(half - 7)), "the losses")
}

fn all_are_required_and_clash() {
  _ = choose(List.filled(one_room_count, Item {
    start: 0,
    end: 1,
    value: 1,
    is_required: true,
  })) catch e {
    verify(e is :required_clash([group]) and group.size == one_room_count, "one group has them all")
    return
  }

  panic("the clash wasn't reported")
}

fn all_are_required_and_clash_in_pairs() {
  items = List.filled_by(one_room_count, i => {
    Item { start: i / 2, end: i / 2 + 1, value: 1, is_required: true }
  })

  _ = choose(items) catch e {
    :required_clash(groups) = e else panic("the wrong problem was reported")
    verify(
      groups.size == one_room_count / 2 and groups.all(group => group.size == 2),
      "the pairs are apart",
    )
    return
  }

  panic("the clashes weren't reported")
}

// Half the items are required, and each of the others would jump over all of them.
fn required_items_bar_every_loser() {
  half = one_room_count / 2
  choice = choose(List.filled_by(one_room_count, i => {
    if i < half {
      Item { start: i, end: i + 1, value: 1, is_required: true }
    } else {
      Item { start: -1, end: half, value: one_room_count }
    }
  }))

  verify(choice.total == half and choice.rejected.size == half, "the required items stay")
  verify(choice.rejected.all(each => each.loss is none), "no value would help")
}

fn scattered_items_are_solved_again() {
  var rng = random.new(1)
  var items = List.filled_by(one_room_count, _ => {
    start = rng.below(10 * one_room_count)
    Item { start, end: start + rng.below(200), value: rng.below(1000) }
  })

  choice = choose(items, gap: 3)
  loser = choice.rejected[choice.rejected.size / 2]
  items[loser.item].is_required = true
  verify(loser.loss == choice.total - choose(items, gap: 3).total, "the loss")
}

// Requests of up to three days, in minutes, each worth what `value_of` makes of its length.
fn busy_year(value_of: fn(Int) -> Int) {
  (count, gap, rooms) = (5_000, 15, 10)
  var rng = random.new(1)
  var items = List.filled_by(count, i => {
    start = rng.below(365 * 24 * 60)
    length = 1 + rng.below(3 * 24 * 60)
    Item { start, end: start + length, value: value_of(length), is_required: i % 100 == 0 }
  })

  choice = choose(items, gap, rooms)
  verify(2_000 < choice.rejected.size < 3_200, "about half lose")
  verify(choice.rejected.all(each => each.blockers().size >= rooms), "the blockers")
  verify(choice.rejected.all(each => each.loss is some(loss) and loss >= 0), "the losses")

  var free_from = List.filled(rooms, 0)
  for at, pick in choice.picks {
    verify(free_from[choice.rooms[at]] <= items[pick].start, "no room is double-booked")
    free_from[choice.rooms[at]] = items[pick].end + gap
  }

  loser = choice.rejected[choice.rejected.size / 2]
  items[loser.item].is_required = true
  verify(loser.loss == choice.total - choose(items, gap, rooms).total, "the loss")
}

fn each_gets_its_own_room(count: Size, rooms: Int) {
  choice = choose(List.filled(count, Item { start: 0, end: 1, value: 1 }), rooms: rooms)
  verify(choice.picks == List.filled_by(count, i => i) and choice.total == count, "the picks")
  verify(choice.rooms == choice.picks, "the rooms")
}

// Half the items prefer high rooms that are far apart, and the others fill the lowest.
fn high_rooms_are_preferred() {
  count = 5_000
  step = Int.max_value() / count
  items = List.filled_by(count, i => {
    Item { start: 0, end: 1, value: 1, preferred_room: if i % 2 == 1 { i * step } else { none } }
  })

  choice = choose(items, rooms: Int.max_value())
  expected = List.filled_by(count, i => items[i].preferred_room else (i / 2))
  verify(choice.total == count and choice.rooms == expected, "the rooms")
}

// There are 200 requests a day, and none clashes with one on another day.
fn a_year_of_separate_days() {
  items = List.filled_by(365 * 200, i => {
    (day, k) = (i / 200, i % 200)
    start = 1440 * day + 480 + 30 * ((7 * k + day) % 24)
    length = 30 * (1 + (5 * k + 3 * day) % 8)
    Item { start, end: start + length, value: 1 + (37 * k + 11 * day) % 100 }
  })

  choice = choose(items, gap: 15, rooms: 30)
  verify(choice.picks.size == 46_747 and choice.total == 3_046_588, "the picks")
  losses = choice.rejected.filter_map(each => each.loss)
  verify(losses.size == 26_253 and losses.sum() == 659_960, "the losses")
  verify(choice.rejected.sum(each => each.blockers().size) == 1_201_982, "the blockers")
}

fn a_venue_is_fully_taken(count: Size) {
  held = Item { start: 0, end: count, value: 0, is_required: true }
  requests = List.filled_by(count, i => Item { start: i, end: i + 1, value: 5 })
  choice = choose(List.filled(2, held) + requests, rooms: 2)
  verify(choice.picks == [0, 1] and choice.rooms == [0, 1] and choice.total == 0, "the picks")
  verify(choice.rejected.size == count, "every request loses")
  verify(choice.rejected.all(each => each.loss is none and each.blockers() == [0, 1]), "the losers")
}

fn run_one_room_shapes() {
  run_in_time("many blockers", every_pick_blocks_every_loser)
  run_in_time("one large clash", all_are_required_and_clash)
  run_in_time("clashing pairs", all_are_required_and_clash_in_pairs)
  run_in_time("barred losers", required_items_bar_every_loser)
  run_in_time("scattered items", scattered_items_are_solved_again)
}

fn run_several_room_shapes() {
  run_in_time("a year of mixed fees", () => busy_year(length => length * 7919 % 1000))
  run_in_time("a year of fees by the minute", () => busy_year(length => length))
  run_in_time("a year of ties", () => busy_year(_ => 1))
  run_in_time("high rooms", high_rooms_are_preferred)
}

fn run_little_search_shapes() {
  run_in_time("separate days", a_year_of_separate_days, little_search_limit)

  count = 40_000
  run_in_time("fully taken", () => a_venue_is_fully_taken(count), little_search_limit)
  for rooms in [count, 1_000_000_000_000_000_000, Int.max_value()] {
    run_in_time("all at once", () => each_gets_its_own_room(count, rooms), little_search_limit)
  }
}

fn main() {
  run_one_room_shapes()
  run_several_room_shapes()
  run_little_search_shapes()
}
