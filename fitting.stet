// What a crowd is, in the words of the package's claims. A set fits if it has no crowd in it.

import ./timeline { Item, clash }

pub spec data Crowd { members: List<Int> }

// Whether `members` are different items from `pool` that all clash, and one more than the rooms.
pub spec fn is_crowd(items: [Item], gap: Int, rooms: Int, pool: [Int], members: [Int]) -> Bool {
  members.size == rooms + 1
    and (every index in members { 0 <= index < items.size and pool.has(index) })
    and every j in 0..members.size {
      every i in 0..j {
        members[i] != members[j] and clash(items[members[i]], items[members[j]], gap)
      }
    }
}

// Whether `a` and `b` are two items of some crowd from `pool`. With one room, that's just a clash.
pub spec fn share_crowd(items: [Item], gap: Int, rooms: Int, pool: [Int], a: Int, b: Int) -> Bool {
  opaque

  claim if result { clash_within(items, gap, pool, a, b) }
  claim if rooms == 1 and clash_within(items, gap, pool, a, b) { result } by {
    pair = Crowd { members: [a, b] }
    prove is_crowd(items, gap, rooms, pool, pair.members)
  }

  a != b and any crowd: Crowd {
    is_crowd(items, gap, rooms, pool, crowd.members)
      and crowd.members.has(a)
      and crowd.members.has(b)
  }
}

pub spec fn clash_within(items: [Item], gap: Int, pool: [Int], a: Int, b: Int) -> Bool {
  0 <= a < items.size
    and 0 <= b < items.size
    and a != b
    and pool.has(a)
    and pool.has(b)
    and clash(items[a], items[b], gap)
}

pub spec fn fits(items: [Item], gap: Int, rooms: Int, set: [Int]) -> Bool {
  claim if rooms == 1 {
    result == every a in 0..items.size {
      every b in 0..items.size { not clash_within(items, gap, set, a, b) }
    }
  }

  every a in 0..items.size {
    every b in 0..items.size { not share_crowd(items, gap, rooms, set, a, b) }
  }
}

pub spec fn required_indexes(items: [Item]) -> [Int] {
  opaque

  claim every index in result { 0 <= index < items.size }
  claim every index, item in items { result.has(index) == item.is_required }

  range_list(0, items.size).filter(index => items.get(index) is some(item) and item.is_required)
}

pub spec fn have_same_spans(items: [Item], changed: [Item]) -> Bool {
  changed.size == items.size and every index, item in items {
    changed[index].start == item.start and changed[index].end == item.end
  }
}

// A crowd is still one in a larger pool, and whatever its items are worth.
pub proof fn crowds_remain(
  items: [Item],
  changed: [Item],
  gap: Int,
  rooms: Int,
  pool: [Int],
  larger: [Int],
) {
  require have_same_spans(items, changed), every index in pool { larger.has(index) }
  claim every a in 0..items.size {
    every b in 0..items.size {
      if share_crowd(items, gap, rooms, pool, a, b) {
        share_crowd(changed, gap, rooms, larger, a, b)
      }
    }
  }

  prove every crowd: Crowd {
    if is_crowd(items, gap, rooms, pool, crowd.members) {
      is_crowd(changed, gap, rooms, larger, crowd.members)
    }
  }
}

pub proof fn new_crowds_have_the_new_item(
  items: [Item],
  gap: Int,
  rooms: Int,
  set: [Int],
  larger: [Int],
  index: Int,
) {
  require rooms >= 1,
    fits(items, gap, rooms, set),
    every each in larger { each == index or set.has(each) }
  require every other in set { not share_crowd(items, gap, rooms, larger, index, other) }
  claim fits(items, gap, rooms, larger)

  prove every crowd: Crowd { not is_crowd(items, gap, rooms, larger, crowd.members) } by {
    if is_crowd(items, gap, rooms, larger, crowd.members) {
      if crowd.members.has(index) {
        other = crowd.members[if crowd.members[0] == index { 1 } else { 0 }]
        prove share_crowd(items, gap, rooms, larger, index, other)
      } else {
        prove is_crowd(items, gap, rooms, set, crowd.members)
        prove share_crowd(items, gap, rooms, set, crowd.members[0], crowd.members[1])
      }
    }
  }
}
