// When a set has no crowd.

part of fitting

pub spec fn have_same_spans(items: [Item], changed: [Item]) -> Bool {
  changed.size == items.size and every index, item in items {
    changed[index].start == item.start and changed[index].end == item.end
  }
}

// A crowd is still one in a larger pool, and whatever its items are worth.
pub proof fn crowds_remain(
  items: [Item],
  changed: [Item],
  gap: Int,
  rooms: Int,
  pool: [Int],
  larger: [Int],
) {
  require have_same_spans(items, changed), every index in pool { larger.has(index) }
  claim every a in 0..items.size {
    every b in 0..items.size {
      if share_crowd(items, gap, rooms, pool, a, b) {
        share_crowd(changed, gap, rooms, larger, a, b)
      }
    }
  }
}

pub proof fn new_crowds_have_the_new_item(
  items: [Item],
  gap: Int,
  rooms: Int,
  set: [Int],
  larger: [Int],
  index: Int,
) {
  require rooms >= 1,
    fits(items, gap, rooms, set),
    every each in larger { each == index or set.has(each) }
  require every other in set { not share_crowd(items, gap, rooms, larger, index, other) }
  claim fits(items, gap, rooms, larger)
}

// Each item of a crowd would need a room of its own.
pub proof fn a_set_with_rooms_fits(items: [Item], gap: Int, rooms: Int, set: [Int], given: [Size]) {
  require rooms >= 1, can_use_rooms(items, gap, rooms, set, given)
  claim fits(items, gap, rooms, set)

  prove every crowd: Crowd { not is_crowd(items, gap, rooms, set, crowd.members) } by {
    if is_crowd(items, gap, rooms, set, crowd.members) {
      pigeonhole_in_range(crowd.members, index => given.get(index) else 0, 0, rooms)
    }
  }
}
