// The definitions that the claims on `choose` are written in. Callers may name them in their own
// claims, so each has to keep its name and parameters.
//
// A name that ends in `_in` means "in this many rooms", and takes `rooms` last. The same name
// without that ending is for one room, and is at the end of this file.

part of bestspans

pub spec fn is_solvable_in(items: [Item], gap: Int, rooms: Int) -> Bool {
  is_sound(items, gap) and rooms >= 1 and fits(items, gap, rooms, required_indexes(items))
}

// Whether `set`, in any order, names different items that fit, and has each required one.
pub spec fn is_allowed_in(items: [Item], gap: Int, set: [Int], rooms: Int) -> Bool {
  opaque
  (every index in set { 0 <= index < items.size })
    and (every j in 0..set.size {
      every i in 0..j { set[i] != set[j] }
    })
    and fits(items, gap, rooms, set)
    and every index, item in items {
      if item.is_required { set.has(index) }
    }
}

pub spec fn worth(items: [Item], set: [Int]) -> Int {
  set.sum(index => items.get(index)?.value else 0)
}

// Any list of indexes. Unlike a List in code, it has no limits that a claim would have to mention.
pub spec data Selection { set: List<Int> }

pub spec fn is_unbeaten_in(items: [Item], gap: Int, total: Int, rooms: Int) -> Bool {
  opaque
  every other: Selection {
    if is_allowed_in(items, gap, other.set, rooms) { worth(items, other.set) <= total }
  }
}

// Whether `set` beats each other allowed set of the same worth, by having the earliest item that
// the two don't share.
pub spec fn wins_ties_in(items: [Item], gap: Int, set: [Int], rooms: Int) -> Bool {
  opaque
  every other: Selection {
    if is_allowed_in(items, gap, other.set, rooms)
        and worth(items, other.set) == worth(items, set) {
      has_first_difference(items, set, other.set)
    }
  }
}

// Whether each item that only `other` has comes after one that only `set` has.
pub spec fn has_first_difference(items: [Item], set: [Int], other: [Int]) -> Bool {
  every theirs in other {
    set.has(theirs) or any ours in set { comes_before(items, ours, theirs) and not other.has(ours) }
  }
}

// Whether each pick is `given` the room that it prefers if that's free, or else the lowest spare
// room, or else the lowest free one.
pub spec fn are_right_rooms(
  items: [Item],
  gap: Int,
  picks: [Size],
  given: [Int],
  rooms: Int,
) -> Bool {
  given.size == picks.size
    and every at in 0..picks.size { has_right_room(items, gap, picks, given, at, rooms) }
}

pub spec fn has_right_room(
  items: [Item],
  gap: Int,
  picks: [Size],
  given: [Int],
  at: Int,
  rooms: Int,
) -> Bool {
  require 0 <= at < given.size, at < picks.size

  if preference(items, picks[at], rooms) is some(room)
      and is_free(items, gap, picks, given, at, room) {
    given[at] == room
  } else if any room in 0..rooms { is_spare(items, gap, picks, given, at, room, rooms) } {
    is_spare(items, gap, picks, given, at, given[at], rooms)
      and every room in 0..given[at] { not is_spare(items, gap, picks, given, at, room, rooms) }
  } else {
    has_lowest_room(items, gap, picks, given, at)
  }
}

// The room that item `index` prefers. One that doesn't exist counts as none.
pub spec fn preference(items: [Item], index: Int, rooms: Int) -> Int? {
  if items.get(index) is some(item) and item.preferred_room is some(room) and 0 <= room < rooms {
    room
  } else {
    none
  }
}

// Whether `picks[at]` clashes with no earlier pick that was `given` the room.
pub spec fn is_free(
  items: [Item],
  gap: Int,
  picks: [Size],
  given: [Int],
  at: Int,
  room: Int,
) -> Bool {
  require 0 <= at <= given.size

  every k in 0..at {
    given[k] != room or not picks_clash(items, gap, picks, k, at)
  }
}

// Whether the room is free for `picks[at]`, and no later pick that clashes with it prefers it.
pub spec fn is_spare(
  items: [Item],
  gap: Int,
  picks: [Size],
  given: [Int],
  at: Int,
  room: Int,
  rooms: Int,
) -> Bool {
  require 0 <= at <= given.size

  is_free(items, gap, picks, given, at, room) and every later in at + 1..picks.size {
    if preference(items, picks[later], rooms) is some(preferred) and preferred == room {
      not picks_clash(items, gap, picks, at, later)
    }
  }
}

// Whether an item in `set` prefers the room, and starts before `time`.
pub spec fn is_asked_for(items: [Item], set: [Size], room: Int, time: Int) -> Bool {
  any index in set {
    items.get(index) is some(item)
      and item.start < time
      and item.preferred_room is some(preferred)
      and preferred == room
  }
}

// Whether each pick is `given` the lowest room in which it clashes with no earlier pick.
pub spec fn are_lowest_rooms(items: [Item], gap: Int, picks: [Size], given: [Int]) -> Bool {
  given.size == picks.size
    and every at in 0..picks.size { has_lowest_room(items, gap, picks, given, at) }
}

pub spec fn has_lowest_room(items: [Item], gap: Int, picks: [Size], given: [Int], at: Int) -> Bool {
  require 0 <= at < given.size

  is_free(items, gap, picks, given, at, given[at]) and every room in 0..given[at] {
    any k in 0..at { given[k] == room and picks_clash(items, gap, picks, k, at) }
  }
}

pub spec fn picks_clash(items: [Item], gap: Int, picks: [Size], i: Int, j: Int) -> Bool {
  0 <= i < j < picks.size
    and picks[i] < items.size
    and picks[j] < items.size
    and clash(items[picks[i]], items[picks[j]], gap)
}

// Whether `rejected` has each item that isn't a pick, once, and in time order.
pub spec fn are_the_rest(items: [Item], picks: [Size], rejected: [Rejection]) -> Bool {
  rest = rejected.map(each => each.item)
  is_in_time_order(items, rest)
    and every index in 0..items.size { rest.has(index) != picks.has(index) }
}

pub spec fn are_blockers_in(
  items: [Item],
  gap: Int,
  picks: [Size],
  index: Int,
  blockers: [Size],
  rooms: Int,
) -> Bool {
  opaque
  0 <= index < items.size
    and blockers == picks.filter(pick => blocks(items, gap, picks, index, pick, rooms))
}

// Whether `pick` is in a crowd that's made of item `index` and picks.
pub spec fn blocks(
  items: [Item],
  gap: Int,
  picks: [Size],
  index: Int,
  pick: Int,
  rooms: Int,
) -> Bool {
  share_crowd(items, gap, rooms, joined(picks, index), index, pick)
}

pub spec fn joined(set: [Int], index: Int) -> [Int] { set + [index] }

// Whether the best allowed set that has item `index` is worth `best - loss`. None means that no
// allowed set has it.
pub spec fn is_loss_in(
  items: [Item],
  gap: Int,
  best: Int,
  index: Int,
  loss: Total?,
  rooms: Int,
) -> Bool {
  opaque
  (every other: Selection {
    if is_allowed_in(items, gap, other.set, rooms) and other.set.has(index) {
      loss is some(lost) and worth(items, other.set) <= best - lost
    }
  })
    and if loss is some(lost) {
      has_set_with_in(items, gap, index, best - lost, rooms)
    } else {
      true
    }
}

pub spec fn has_set_with_in(items: [Item], gap: Int, index: Int, total: Int, rooms: Int) -> Bool {
  opaque
  any other: Selection {
    is_allowed_in(items, gap, other.set, rooms)
      and other.set.has(index)
      and worth(items, other.set) == total
  }
}

// These are the same for one room.

pub spec fn is_solvable(items: [Item], gap: Int) -> Bool { is_solvable_in(items, gap, 1) }

pub spec fn is_allowed(items: [Item], gap: Int, set: [Int]) -> Bool {
  is_allowed_in(items, gap, set, 1)
}

pub spec fn is_unbeaten(items: [Item], gap: Int, total: Int) -> Bool {
  is_unbeaten_in(items, gap, total, 1)
}

pub spec fn wins_ties(items: [Item], gap: Int, set: [Int]) -> Bool {
  wins_ties_in(items, gap, set, 1)
}

pub spec fn are_blockers(
  items: [Item],
  gap: Int,
  picks: [Size],
  index: Int,
  blockers: [Size],
) -> Bool {
  are_blockers_in(items, gap, picks, index, blockers, 1)
}

pub spec fn is_loss(items: [Item], gap: Int, best: Int, index: Int, loss: Total?) -> Bool {
  is_loss_in(items, gap, best, index, loss, 1)
}

pub spec fn has_set_with(items: [Item], gap: Int, index: Int, total: Int) -> Bool {
  has_set_with_in(items, gap, index, total, 1)
}
