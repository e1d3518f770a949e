// Compares the package with a model that tries every subset.
import bestspans { Choice, Item, choose }
import random
import ./helpers { losers }

// Two items clash if each starts before the other's turnaround is over.
fn clash(a: Item, b: Item, gap: Int) -> Bool {
  a.start < i128(b.end) + gap and b.start < i128(a.end) + gap
}

fn in_time_order(items: [Item]) -> List<Size> {
  List<Size>.filled_by(items.size, i => i).sorted_by(i => (items[i].start, items[i].end, i))
}

// Whether the items can be given rooms with no clash inside any. It tries every way to go on from
// the rooms that the first few are `given`.
fn fits(items: [Item], gap: Int, rooms: Int, set: [Size], given: [Int] = []) -> Bool {
  index = set.get(given.size) else return true
  for room in 0..rooms {
    var is_free = true
    for at, other_room in given {
      if other_room == room and clash(items[index], items[set[at]], gap) { is_free = false }
    }

    if is_free and fits(items, gap, rooms, set, given + [room]) { return true }
  }

  false
}

// Every set from `pool` whose items all clash, and that has one item more than there are rooms.
fn crowds(items: [Item], gap: Int, rooms: Int, pool: [Size]) -> List<List<Size>> {
  var sets: List<List<Size>> = [[]]
  for index in pool {
    joinable = sets.filter(set => set.all(other => clash(items[index], items[other], gap)))
    sets += joinable.map(set => set + [index])
  }

  sets.filter(set => set.size == rooms + 1)
}

fn rooms_for(items: [Item], gap: Int, rooms: Int, picks: [Size]) -> List<Int> {
  var given = List<Int>()
  for at, pick in picks {
    var free = List.filled_by(rooms, room => Int(room))
    for k, taken in given {
      if clash(items[pick], items[picks[k]], gap) { free.retain(room => room != taken) }
    }

    rivals = picks[at + 1..].filter(later => clash(items[pick], items[later], gap))
    own = free.filter(room => items[pick].preferred_room == room)
    unwanted = free.filter(room => rivals.all(rival => items[rival].preferred_room != room))
    given.push((own + unwanted + free)[0])
  }

  given
}

// Every set that fits and has the required items. Of two sets, the one with the earliest item
// that they don't share comes first.
fn allowed_sets(items: [Item], gap: Int, rooms: Int) -> List<List<Size>> {
  var sets: List<List<Size>> = [[]]
  for index in in_time_order(items) {
    var grown = List<List<Size>>()
    for set in sets {
      if fits(items, gap, rooms, set + [index]) { grown.push(set + [index]) }
      if not items[index].is_required { grown.push(set) }
    }

    sets = grown
  }

  sets
}

fn worth(items: [Item], set: [Size]) -> i128 { set.sum(index => i128(items[index].value)) }

// Gives each required item a label, and merges the labels within every crowd of them.
fn clashing_groups(items: [Item], gap: Int, rooms: Int) -> List<List<Size>> {
  required = in_time_order(items).filter(index => items[index].is_required)
  var labels = List.filled_by(items.size, index => index)
  for crowd in crowds(items, gap, rooms, required) {
    for index in crowd {
      labels = labels.map(label => if label == labels[index] { labels[crowd[0]] } else { label })
    }
  }

  required.group_by(index => labels[index]).values().filter(group => group.size > 1)
}

fn check_against_model(items: [Item], gap: Int, rooms: Int) {
  sets = allowed_sets(items, gap, rooms)
  best = sets.map(set => worth(items, set)).max() else {
    expect choose(items, gap, rooms) fails :required_clash(groups)
      and groups == clashing_groups(items, gap, rooms)
    return
  }

  choice = choose(items, gap, rooms)
  expect choice.total == best
  expect sets.first_where(set => worth(items, set) == best) == choice.picks
  expect choice.rooms == rooms_for(items, gap, rooms, choice.picks)

  others = in_time_order(items).filter(index => not choice.picks.has(index))
  expect choice.rejected.map(rejection => rejection.item) == others
  for rejection in choice.rejected {
    index = rejection.item
    in_the_way = crowds(items, gap, rooms, choice.picks + [index])
    expect rejection.blockers()
      == choice.picks.filter(pick => in_the_way.any(crowd => crowd.has(pick)))
    best_with = sets.filter(set => set.has(index)).map(set => worth(items, set)).max()
    expect rejection.loss == best_with.map(total => best - total)
  }
}

// Short spans on a short line, so that ties, touches and empty spans are common. None is
// required, unless `required_one_in` is given.
fn crowded_items(seed: u64, count: Size, rooms: Int, required_one_in: Int? = none) -> List<Item> {
  var rng = random.new(seed)
  List.filled_by(count, _ => {
    start = (rng.below(2 * count) - count) / rooms
    Item {
      start,
      end: start + rng.below(7),
      value: rng.below(9) - 2,
      is_required: required_one_in is some(odds) and rng.below(odds) == 0,
    }
  })
}

// Has two items in three prefer a room, from one below the lowest to one above the highest.
fn with_preferences(take items: List<Item>, seed: u64, rooms: Int) -> List<Item> {
  var rng = random.new(~seed)
  for edit item in items {
    if rng.below(3) > 0 { item.preferred_room = rng.below(rooms + 2) - 1 }
  }

  items
}

test "it agrees with the model on crowded items, with preferences or without" {
  (has_preferences, seed_count) = each((false, 3000), (true, 1000))
  rooms = each(1, 2, 3)
  for seed in 0..seed_count {
    required_one_in = if seed % 4 == 0 { 2 } else { 8 }
    var items = crowded_items(u64(seed), seed % 11, rooms, required_one_in)
    if has_preferences { items = with_preferences(items, u64(seed), rooms) }
    check_against_model(items, seed % 3, rooms)
  }
}

test "in longer lists, with more rooms, preferences change the rooms and nothing else" {
  gap = each(0, 2)
  rooms = each(5, 20, 200)
  seed = u64(each(0..4))
  plain = crowded_items(seed, 120, rooms)
  items = with_preferences(plain, seed, rooms)
  before = choose(plain, gap, rooms)
  after = choose(items, gap, rooms)
  expect after.rooms == rooms_for(items, gap, rooms, after.picks) and after.rooms != before.rooms
  expect after.picks == before.picks and after.total == before.total
  expect losers(after) == losers(before)
}

test "promised bookings survive cancellations, new requests and any order, if they're required" {
  rooms = each(1, 2, 3)
  for seed in 0..300 {
    var rng = random.new(u64(seed)), items = crowded_items(u64(seed), 20, rooms)
    gap = seed % 3
    first = choose(items, gap, rooms)
    for at, pick in first.picks {
      items[pick].is_required = true
      items[pick].preferred_room = first.rooms[at]
    }

    items.retain(_ => rng.below(5) > 0)
    items += crowded_items(~u64(seed), seed % 10, rooms)
    rng.shuffle(edit items)
    second = choose(items, gap, rooms)
    for index, item in items { expect second.picks.has(index) or not item.is_required }
  }
}

test "it agrees with the model on numbers of any size" (drawn: List<Item>, gap: Int) {
  rooms = each(1, 2, 3)
  items = drawn.first_items(8)
    .map(item => Item { ..item, start: min(item.start, item.end), end: max(item.start, item.end) })
  if gap < 0 {
    expect choose(items, gap, rooms) fails :negative_gap
  } else {
    check_against_model(items, gap, rooms)
  }
}

test "solving again with a rejected item required shows its loss" {
  gap = each(0, 2)
  rooms = each(1, 2, 5)
  var items = crowded_items(u64(each(0..4)), 120, rooms)
  items[0].is_required = true
  choice = choose(items, gap, rooms)
  for rejection in choice.rejected {
    var insisting = copy items
    insisting[rejection.item].is_required = true
    if rejection.loss is some(loss) {
      expect choose(insisting, gap, rooms).total == choice.total - loss
    } else {
      expect choose(insisting, gap, rooms) fails :required_clash(_)
    }
  }
}

// Makes each required item optional if it's in a crowd with required ones that are listed before
// it.
fn without_required_clashes(take items: List<Item>, gap: Int, rooms: Int) -> List<Item> {
  var kept = List<Size>()
  for index in 0..items.size {
    if items[index].is_required and crowds(items, gap, rooms, kept + [index]).is_empty() {
      kept.push(index)
    } else {
      items[index].is_required = false
    }
  }

  items
}

fn choose_after_rise(items: [Item], gap: Int, rooms: Int, index: Size, rise: i128) -> Choice {
  var raised = copy items
  raised[index].value = Int(raised[index].value + rise)
  choose(raised, gap, rooms)
}

test "a loser ties once its value rises by its loss, wins with one more, and loses with one less" {
  gap = each(0, 1, 4)
  required_one_in: Int? = each(none, 15)
  rooms = each(1, 3)
  drawn = crowded_items(u64(each(0..4)), 120, rooms, required_one_in)
  items = without_required_clashes(drawn, gap, rooms)
  choice = choose(items, gap, rooms)
  for rejection in choice.rejected {
    index = rejection.item
    loss = rejection.loss else {
      hopeless = choose_after_rise(items, gap, rooms, index, rise: 1_000_000)
      expect hopeless.picks == choice.picks and hopeless.total == choice.total
      continue
    }

    if loss > 0 {
      short = choose_after_rise(items, gap, rooms, index, loss - 1)
      expect short.picks == choice.picks
      expect short.rejected.any(other => other.item == index and other.loss == 1)
    }

    tied = choose_after_rise(items, gap, rooms, index, loss)
    expect tied.total == choice.total
    expect tied.rejected.all(other => other.item != index or other.loss == 0)

    won = choose_after_rise(items, gap, rooms, index, loss + 1)
    expect won.picks.has(index) and won.total == choice.total + 1
  }
}
