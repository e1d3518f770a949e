// Why preferences change nothing but rooms: the other claims of `choose` don't depend on them, and
// only one answer meets those claims.

part of proved

proof fn same_sets_and_worths(items: [Item], changed: [Item], gap: Int, rooms: Int) {
  require only_preferences_differ(items, changed)
  claim every other: Selection {
    is_allowed_in(items, gap, other.set, rooms) == is_allowed_in(changed, gap, other.set, rooms)
      and worth(items, other.set) == worth(changed, other.set)
  }
}

proof fn same_picks(items: [Item], changed: [Item], gap: Int, rooms: Int, a: [Size], b: [Size]) {
  require only_preferences_differ(items, changed)
  require is_best(items, gap, rooms, a, worth(items, a)),
    is_best(changed, gap, rooms, b, worth(changed, b))
  claim a == b and worth(items, a) == worth(changed, b)

  // Each is allowed for the other's items, so they tie, and each must win that tie.
  same_sets_and_worths(items, changed, gap, rooms)
  only_one_wins_a_tie(items, a, b)
}

proof fn only_one_wins_a_tie(items: [Item], a: [Size], b: [Size]) {
  require is_in_time_order(items, a), is_in_time_order(items, b)
  require has_first_difference(items, a, b), has_first_difference(items, b, a)
  decreases a.size
  claim a == b

  if a.size > 0 and b.size > 0 { only_one_wins_a_tie(items, a[1..], b[1..]) }
}

proof fn same_loss(
  items: [Item],
  changed: [Item],
  gap: Int,
  rooms: Int,
  total: Int,
  index: Int,
  a: Total?,
  b: Total?,
) {
  require only_preferences_differ(items, changed)
  require is_loss_in(items, gap, total, index, a, rooms),
    is_loss_in(changed, gap, total, index, b, rooms)
  claim a == b

  same_sets_and_worths(items, changed, gap, rooms)
}

proof fn same_blockers(
  items: [Item],
  changed: [Item],
  gap: Int,
  rooms: Int,
  picks: [Size],
  index: Int,
  a: [Size],
  b: [Size],
) {
  require only_preferences_differ(items, changed)
  require are_blockers_in(items, gap, picks, index, a, rooms),
    are_blockers_in(changed, gap, picks, index, b, rooms)
  claim a == b

  prove every pick in picks {
    blocks(items, gap, picks, index, pick, rooms) == blocks(changed, gap, picks, index, pick, rooms)
  }
}

proof fn same_rejections(
  items: [Item],
  changed: [Item],
  gap: Int,
  rooms: Int,
  picks: [Size],
  total: Int,
  a: [Rejection],
  b: [Rejection],
) {
  require only_preferences_differ(items, changed)
  require are_explained(items, gap, rooms, picks, total, a),
    are_explained(changed, gap, rooms, picks, total, b)
  claim are_same_rejections(a, b)

  timeline.same_in_time_order(items, a.map(each => each.item), b.map(each => each.item))
  prove every at, each in a {
    each.loss == b[at].loss and each.blockers() == b[at].blockers()
  } by {
    same_loss(items, changed, gap, rooms, total, each.item, each.loss, b[at].loss)
    same_blockers(items, changed, gap, rooms, picks, each.item, each.blockers(), b[at].blockers())
  }
}

proof fn same_rooms(
  items: [Item],
  changed: [Item],
  gap: Int,
  rooms: Int,
  picks: [Size],
  a: [Int],
  b: [Int],
  count: Int,
) {
  require only_preferences_differ(items, changed), prefer_alike(items, changed, picks, rooms)
  require are_right_rooms(items, gap, picks, a, rooms),
    are_right_rooms(changed, gap, picks, b, rooms)
  require 0 <= count <= picks.size, every room in a { room >= 0 }, every room in b { room >= 0 }
  decreases count
  claim every at in 0..count { a[at] == b[at] }

  if count == 0 { return }
  last = count - 1
  same_rooms(items, changed, gap, rooms, picks, a, b, last)
  prove every room in 0..=max(rooms, max(a[last], b[last])) {
    is_free(items, gap, picks, a, last, room) == is_free(changed, gap, picks, b, last, room)
  }

  prove every room in 0..=max(rooms, max(a[last], b[last])) {
    is_spare(items, gap, picks, a, last, room, rooms)
      == is_spare(changed, gap, picks, b, last, room, rooms)
  }
}
