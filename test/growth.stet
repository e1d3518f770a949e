// Draws lists of many shapes, and fails if one takes far longer than the easier work that README.md
// compares it to. Both are timed here, so a slow machine doesn't fail it.
import bestspans { Choice, Item, Total, choose }
import random
import ./harness { time_of, verify }

// A step that's quadratic takes tens or hundreds of times too long at these sizes.
const most_times_slower = 5
const noise = 50ms

// Other scripts run beside this one, so only the best of a few tries counts.
const tries = 3

fn verify_as_quick<E>(what: Str, work: fn() fails E, yardstick: fn() fails E) fails E {
  var slow_times = List<Text>()
  for _ in 0..tries {
    (taken, expected) = (time_of(work), time_of(yardstick))
    if taken <= expected * most_times_slower + noise { break }
    slow_times.push("{taken} against {expected}")
  }

  verify(slow_times.size < tries, "{what} took {slow_times.join(", ")}")
}

// What an item is told: its room, or else its loss and how many picks block it.
type Answer = room(Int) | loss(Total?, Size)

fn answers(choice: Choice) -> List<Answer> {
  var found = List<Answer>.filled(choice.picks.size + choice.rejected.size, :room(0))
  for at, pick in choice.picks { found[pick] = :room(choice.rooms[at]) }
  for each in choice.rejected { found[each.item] = :loss(each.loss, each.blockers().size) }
  found
}

type Fees = drawn | by_length | equal | free | often_negative

fn fee(edit rng: random.Rng, fees: Fees, length: Int) -> Int {
  match fees {
    :drawn => rng.below(100)
    :by_length => length
    :equal => 1
    :free => 0
    :often_negative => rng.below(100) - 50
  }
}

const day_length = 100
const gap = 1

// A day's requests, which clash with none on another day. The first may be required.
fn drawn_day(edit rng: random.Rng, day: Int, rooms: Int, fees: Fees) -> List<Item> {
  List.filled_by(1 + rng.below(10 * rooms), k => {
    start = day * day_length + rng.below(30)
    length = rng.below(20)
    Item {
      start,
      end: start + length,
      value: fee(edit rng, fees, length),
      is_required: k == 0 and rng.below(2) == 0,
      preferred_room: if rng.below(2) == 0 { rng.below(rooms) } else { none },
    }
  })
}

fn parts_take_as_long_as_a_call_for_each(edit rng: random.Rng, rooms: Int, fees: Fees) {
  what = "a list of days, for {rooms} rooms and {fees.name} fees,"
  days = List.filled_by(4_000 / rooms, day => drawn_day(edit rng, day, rooms, fees))
  items = days.flat_map(day => day)
  verify_as_quick(
    what,
    () => { _ = choose(items, gap, rooms) },
    () => {
      for day in days { _ = choose(day, gap, rooms) }
    },
  )

  day_by_day = days.flat_map(day => answers(choose(day, gap, rooms)))
  verify(answers(choose(items, gap, rooms)) == day_by_day, "{what} changed an answer")
}

// Required items take every room each night, so no request that reaches a night can be picked.
fn refusals_cost_as_much_as_with_one_room(edit rng: random.Rng, rooms: Int, day_count: Size) {
  what = "refusing requests, for {rooms} rooms and {day_count} days,"
  var others = List<Item>(), nights = List<Item>()
  for day in 0..day_count {
    night = Item {
      start: day * day_length + 60,
      end: day * day_length + 90,
      value: 0,
      is_required: true,
    }

    others += drawn_day(edit rng, day, rooms, :drawn) + List.filled(rooms, night)
    nights.push(night)
  }

  // Many of these reach the next day, so that the list doesn't fall into parts.
  refused = List.filled_by(100_000, _ => {
    night = nights[rng.below(day_count)]
    Item {
      start: night.start - rng.below(60),
      end: night.end + rng.below(60),
      value: rng.below(100),
    }
  })

  (items, for_one_room) = (others + refused, nights + refused)
  verify_as_quick(
    what,
    () => { _ = choose(items, gap, rooms) },
    () => {
      _ = choose(others, gap, rooms)
      _ = choose(for_one_room, gap)
    },
  )

  all = answers(choose(items, gap, rooms))
  verify(all[..others.size] == answers(choose(others, gap, rooms)), "{what} changed an answer")
  verify(all[others.size..].all(answer => answer is :loss(none, _)), "{what} let one in")
}

type Shape = at_once | nested | staggered | scattered | chained
type Taste = indifferent | same_room | drawn_rooms | high_rooms | later_half_wants_low

fn shaped_items(edit rng: random.Rng, count: Size, shape: Shape, taste: Taste) -> List<Item> {
  List.filled_by(count, i => {
    (start, length) = match shape {
      :at_once => (0, 1)
      :nested => (i, 2 * (count - i))
      :staggered => (i, count / 4)
      :scattered => (rng.below(count), rng.below(count))
      :chained => (i, 2)
    }

    preferred_room: Int? = match taste {
      :indifferent => none
      :same_room => 0
      :drawn_rooms => rng.below(count) - count / 2
      :high_rooms => rng.below(count) << 43
      :later_half_wants_low => i - count / 2
    }

    Item { start, end: start + length, value: i % 3, is_required: i % 7 == 0, preferred_room }
  })
}

fn time_is_near_linear_if_nothing_loses(edit rng: random.Rng, shape: Shape, taste: Taste) {
  short = shaped_items(edit rng, 1_000, shape, taste)
  long = shaped_items(edit rng, 100_000, shape, taste)
  verify_as_quick(
    "a list that's {shape.name} and {taste.name}",
    () => pick_all(long),
    () => {
      for _ in 0..long.size / short.size { pick_all(short) }
    },
  )
}

fn pick_all(items: [Item]) {
  verify(choose(items, rooms: Int.max_value()).picks.size == items.size, "an item lost")
}

fn main() {
  var rng = random.new(1)
  for fees in Fees.all {
    for rooms in [2, 5, 20] { parts_take_as_long_as_a_call_for_each(edit rng, rooms, fees) }
  }

  for day_count in [Size(1), 30, 500] {
    for rooms in [2, 5] {
      refusals_cost_as_much_as_with_one_room(edit rng, rooms, day_count)
    }
  }

  for shape in Shape.all {
    for taste in Taste.all { time_is_near_linear_if_nothing_loses(edit rng, shape, taste) }
  }
}
