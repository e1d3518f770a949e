// What a crowd is, in the words of the package's claims. A set fits if it has no crowd in it.

part lemmas/fitting

import ./timeline { Item, clash }

pub spec data Crowd { members: List<Int> }

// Whether `members` are different items from `pool` that all clash, and one more than the rooms.
pub spec fn is_crowd(items: [Item], gap: Int, rooms: Int, pool: [Int], members: [Int]) -> Bool {
  members.size == rooms + 1
    and (every index in members { 0 <= index < items.size and pool.has(index) })
    and every j in 0..members.size {
      every i in 0..j {
        members[i] != members[j] and clash(items[members[i]], items[members[j]], gap)
      }
    }
}

// Whether `a` and `b` are two items of some crowd from `pool`. With one room, that's just a clash.
pub spec fn share_crowd(items: [Item], gap: Int, rooms: Int, pool: [Int], a: Int, b: Int) -> Bool {
  opaque

  claim if result { clash_within(items, gap, pool, a, b) }
  claim if rooms == 1 and clash_within(items, gap, pool, a, b) { result } by {
    pair = Crowd { members: [a, b] }
    prove is_crowd(items, gap, rooms, pool, pair.members)
  }

  a != b and any crowd: Crowd {
    is_crowd(items, gap, rooms, pool, crowd.members)
      and crowd.members.has(a)
      and crowd.members.has(b)
  }
}

pub spec fn clash_within(items: [Item], gap: Int, pool: [Int], a: Int, b: Int) -> Bool {
  0 <= a < items.size
    and 0 <= b < items.size
    and a != b
    and pool.has(a)
    and pool.has(b)
    and clash(items[a], items[b], gap)
}

pub spec fn fits(items: [Item], gap: Int, rooms: Int, set: [Int]) -> Bool {
  claim if rooms == 1 {
    result == every a in 0..items.size {
      every b in 0..items.size { not clash_within(items, gap, set, a, b) }
    }
  }

  every a in 0..items.size {
    every b in 0..items.size { not share_crowd(items, gap, rooms, set, a, b) }
  }
}

pub spec fn required_indexes(items: [Item]) -> [Int] {
  opaque

  claim every index in result { 0 <= index < items.size }
  claim every index, item in items { result.has(index) == item.is_required }

  range_list(0, items.size).filter(index => items.get(index) is some(item) and item.is_required)
}

// Whether each item in `set` is `given` one of the rooms, by its index, with no clash inside any
// room.
pub spec fn can_use_rooms(items: [Item], gap: Int, rooms: Int, set: [Int], given: [Size]) -> Bool {
  given.size == items.size and every a in 0..items.size {
    (given[a] < rooms or not set.has(a)) and every b in 0..items.size {
      if clash_within(items, gap, set, a, b) { given[a] != given[b] }
    }
  }
}
