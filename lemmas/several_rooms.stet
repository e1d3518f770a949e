// Why what's true of packings is true of sets of items: a crowd is a position with too great a
// load.

part of bestspans

spec fn is_row_for(stops: [Stop], items: [Item], order: [Size], gap: Int) -> Bool {
  stands_for(stops, items, order, gap)
    and stops.size == order.size
    and leads_forward(stops)
    and is_in_time_order(items, order)
    and every index in 0..items.size { order.has(index) }
}

spec fn rival_of(order: [Size], set: [Int]) -> Rival {
  opaque

  claim is_marked(order, set, result.is_taken)

  Rival { is_taken: order.map(index => set.has(index)) }
}

// The items of the taken stops among the first `count`.
spec fn set_of(order: [Size], is_taken: [Bool], count: Int) -> [Size] {
  require 0 <= count <= order.size

  if count == 0 { return [] }
  earlier = set_of(order, is_taken, count - 1)
  if takes(is_taken, count - 1) { earlier + [order[count - 1]] } else { earlier }
}

proof fn set_of_is_marked(items: [Item], order: [Size], is_taken: [Bool], count: Int) {
  require is_in_time_order(items, order), is_taken.size == order.size, 0 <= count <= order.size

  set = set_of(order, is_taken, count)
  claim is_in_time_order(items, set)
  claim every index in set {
    every later in count..order.size { comes_before(items, index, order[later]) }
  }

  claim every at, index in order { set.has(index) == (at < count and is_taken[at]) }

  if count > 0 { set_of_is_marked(items, order, is_taken, count - 1) }
}

proof fn set_of_has_value(
  items: [Item],
  order: [Size],
  gap: Int,
  stops: [Stop],
  is_taken: [Bool],
  count: Int,
) {
  require is_row_for(stops, items, order, gap), 0 <= count <= order.size
  claim worth(items, set_of(order, is_taken, count))
    == range_list(0, count).sum(at => plans.value_at(stops, is_taken, at))

  if count > 0 {
    set_of_has_value(items, order, gap, stops, is_taken, count - 1)
  }
}

// The taken stops that cover a position.
spec fn covering(stops: [Stop], is_taken: [Bool], position: Int) -> [Int] {
  opaque

  claim result.size == load(stops, is_taken, position) and crowds.is_rising(result)
  claim every at in result { takes(is_taken, at) and covers(stops, at, position) }
  claim every at in 0..stops.size {
    if takes(is_taken, at) and covers(stops, at, position) { result.has(at) }
  }

  range_list(0, stops.size).filter(at => takes(is_taken, at) and covers(stops, at, position))
}

spec fn items_at(order: [Int], positions: [Int]) -> [Int] {
  positions.map(at => order.get(at) else 0)
}

// All of a crowd covers the position of its latest item.
proof fn crowd_is_overload(
  items: [Item],
  order: [Size],
  gap: Int,
  stops: [Stop],
  rooms: Int,
  pool: [Int],
  is_taken: [Bool],
  members: [Int],
  a: Int,
  b: Int,
) {
  require is_row_for(stops, items, order, gap),
    is_marked(order, pool, is_taken),
    0 <= a < order.size,
    0 <= b < order.size
  require is_crowd(items, gap, rooms, pool, members), members.has(order[a]), members.has(order[b])
  claim meet_where_busy(stops, is_taken, rooms, a, b)

  positions = route_of(order, members)
  last = positions[positions.size - 1]
  prove every at in positions {
    at <= last and (at == last or clash(items[order[at]], items[order[last]], gap))
  }

  prove every at in positions { takes(is_taken, at) and covers(stops, at, last) }
  present = items_at(order, covering(stops, is_taken, last))
  prove every at in positions { present.has(order[at]) }
  prove every index in members { present.has(index) } by { prove order.has(index) }
  pigeonhole(members, index => index, present)
}

// Some `count` of `all`, including `a` and `b`.
spec fn some_with(all: [Int], a: Int, b: Int, count: Int) -> [Int] {
  opaque

  require has_no_repeats(all), all.has(a), all.has(b), 2 <= count <= all.size
  decreases all.size
  claim result.size == count and has_no_repeats(result) and result.has(a) and result.has(b)
  claim every each in result { all.has(each) }

  if all.size == count { return all }
  spare = if all[0] != a and all[0] != b { 0 } else if all[1] != a and all[1] != b { 1 } else { 2 }
  some_with(all.without(spare), a, b, count)
}

proof fn covering_stops_are_crowd(
  items: [Item],
  order: [Size],
  gap: Int,
  stops: [Stop],
  pool: [Int],
  positions: [Int],
  position: Int,
) {
  require is_row_for(stops, items, order, gap), has_no_repeats(positions)
  require every at in positions { covers(stops, at, position) and pool.has(order[at]) }
  claim is_crowd(items, gap, positions.size - 1, pool, items_at(order, positions))
}

proof fn crowds_are_overloads(
  items: [Item],
  order: [Size],
  gap: Int,
  stops: [Stop],
  rooms: Int,
  pool: [Int],
  is_taken: [Bool],
  a: Int,
  b: Int,
) {
  require is_row_for(stops, items, order, gap), is_marked(order, pool, is_taken), rooms >= 1
  require 0 <= a < order.size, 0 <= b < order.size

  do_share = share_crowd(items, gap, rooms, pool, order[a], order[b])
  claim do_share
    == (a != b and is_taken[a] and is_taken[b] and meet_where_busy(stops, is_taken, rooms, a, b))

  if a == b or not is_taken[a] or not is_taken[b] { return }
  prove every crowd: Crowd {
    if is_crowd(items, gap, rooms, pool, crowd.members)
        and crowd.members.has(order[a])
        and crowd.members.has(order[b]) {
      meet_where_busy(stops, is_taken, rooms, a, b)
    }
  } by {
    crowd_is_overload(items, order, gap, stops, rooms, pool, is_taken, crowd.members, a, b)
  }

  prove every position in 0..stops.size {
    if covers(stops, a, position)
        and covers(stops, b, position)
        and load(stops, is_taken, position) > rooms {
      do_share
    }
  } by {
    positions = some_with(covering(stops, is_taken, position), a, b, rooms + 1)
    covering_stops_are_crowd(items, order, gap, stops, pool, positions, position)
    crowd = Crowd { members: items_at(order, positions) }
    prove crowd.members.has(order[a]) and crowd.members.has(order[b])
  }
}

proof fn stand_ins_clash_alike(
  items: [Item],
  order: [Size],
  gap: Int,
  stops: [Stop],
  rooms: Int,
  stand_ins: [Item],
) {
  require is_row_for(stops, items, order, gap),
    rooms >= 1,
    crowds.are_cut_to_crowds(stops, rooms, stand_ins)
  claim clashes.clash_alike(stand_ins, items, order, gap, rooms)

  prove every a in 0..order.size {
    every b in 0..order.size {
      required_clash(stand_ins, 0, a, b, 1) == required_clash(items, gap, order[a], order[b], rooms)
    }
  } by {
    crowds_are_overloads(
      items,
      order,
      gap,
      stops,
      rooms,
      required_indexes(items),
      rows.required(stops),
      a,
      b,
    )
  }
}

proof fn no_crowd_is_no_overload(
  items: [Item],
  order: [Size],
  gap: Int,
  stops: [Stop],
  rooms: Int,
  pool: [Int],
  is_taken: [Bool],
) {
  require is_row_for(stops, items, order, gap), is_marked(order, pool, is_taken), rooms >= 1
  claim fits(items, gap, rooms, pool)
    == every at in 0..stops.size { load(stops, is_taken, at) <= rooms }

  prove every at in 0..stops.size {
    if load(stops, is_taken, at) > rooms { not fits(items, gap, rooms, pool) }
  } by {
    present = covering(stops, is_taken, at)
    crowds_are_overloads(items, order, gap, stops, rooms, pool, is_taken, present[0], present[1])
  }

  if every at in 0..stops.size { load(stops, is_taken, at) <= rooms } {
    prove every a in 0..order.size {
      every b in 0..order.size { not share_crowd(items, gap, rooms, pool, order[a], order[b]) }
    } by {
      crowds_are_overloads(items, order, gap, stops, rooms, pool, is_taken, a, b)
    }
  }
}

proof fn allowed_is_feasible(
  items: [Item],
  order: [Size],
  gap: Int,
  stops: [Stop],
  rooms: Int,
  set: [Int],
  is_taken: [Bool],
) {
  require is_row_for(stops, items, order, gap), is_marked(order, set, is_taken), rooms >= 1
  require has_no_repeats(set), every index in set { 0 <= index < items.size }
  claim is_allowed_in(items, gap, set, rooms) == is_feasible(stops, rooms, is_taken)
  claim worth(items, set) == plans.value(stops, is_taken)

  no_crowd_is_no_overload(items, order, gap, stops, rooms, set, is_taken)
  set_of_is_marked(items, order, is_taken, order.size)
  set_of_has_value(items, order, gap, stops, is_taken, order.size)
  in_order = set_of(order, is_taken, order.size)
  prove every index in set { order.has(index) }
  prove every index in in_order { order.has(index) }
  same_members(in_order, set)
}

proof fn packing_is_best(
  items: [Item],
  order: [Size],
  gap: Int,
  stops: [Stop],
  rooms: Int,
  is_taken: [Bool],
  picks: [Size],
) {
  total = plans.value(stops, is_taken)

  require is_row_for(stops, items, order, gap),
    rooms >= 1,
    picks == set_of(order, is_taken, order.size)
  require is_feasible(stops, rooms, is_taken), plans.is_most(stops, rooms, total)
  require packing.wins_ties_before(stops, rooms, is_taken, stops.size)

  claim is_best(items, gap, rooms, picks, total)

  set_of_is_marked(items, order, is_taken, order.size)
  allowed_is_feasible(items, order, gap, stops, rooms, picks, is_taken)
  prove every other: Selection {
    if is_allowed_in(items, gap, other.set, rooms) {
      worth(items, other.set) <= total
        and (worth(items, other.set) < total or has_first_difference(items, picks, other.set))
    }
  } by {
    rival = rival_of(order, other.set)
    allowed_is_feasible(items, order, gap, stops, rooms, other.set, rival.is_taken)
    if worth(items, other.set) == total {
      earlier_stop_is_earlier_item(items, order, picks, is_taken, other.set, rival.is_taken)
    }
  }
}

proof fn earlier_stop_is_earlier_item(
  items: [Item],
  order: [Size],
  set: [Int],
  ours: [Bool],
  other: [Int],
  theirs: [Bool],
) {
  require is_in_time_order(items, order), every index in other { order.has(index) }
  require is_marked(order, set, ours),
    is_marked(order, other, theirs),
    packing.differs_first(ours, theirs, order.size)
  claim has_first_difference(items, set, other)
}

proof fn stop_loss_is_loss(
  items: [Item],
  order: [Size],
  gap: Int,
  stops: [Stop],
  rooms: Int,
  best: Int,
  at: Int,
  loss: Total?,
) {
  require is_row_for(stops, items, order, gap), rooms >= 1, 0 <= at < order.size
  require packing.is_stop_loss(stops, rooms, best, at, loss)
  claim is_loss_in(items, gap, best, order[at], loss, rooms)

  prove every other: Selection {
    if is_allowed_in(items, gap, other.set, rooms) and other.set.has(order[at]) {
      loss is some(lost) and worth(items, other.set) <= best - lost
    }
  } by {
    rival = rival_of(order, other.set)
    allowed_is_feasible(items, order, gap, stops, rooms, other.set, rival.is_taken)
  }

  if loss is some(lost) {
    prove every rival: Rival {
      if is_feasible(stops, rooms, rival.is_taken) and takes(rival.is_taken, at) {
        has_set_with_in(items, gap, order[at], plans.value(stops, rival.is_taken), rooms)
      }
    } by {
      chosen = Selection { set: set_of(order, rival.is_taken, order.size) }
      set_of_is_marked(items, order, rival.is_taken, order.size)
      allowed_is_feasible(items, order, gap, stops, rooms, chosen.set, rival.is_taken)
    }
  }
}

// Taking the loser would overload just the positions that it covers and that are full.
proof fn full_is_one_short_of_crowded(
  stops: [Stop],
  is_taken: [Bool],
  rooms: Int,
  at: Int,
  other: Int,
) {
  require is_taken.size == stops.size, 0 <= at < stops.size, not is_taken[at]

  with_loser = is_taken.with_item_at(at, true)
  claim meet_where_busy(stops, with_loser, rooms, at, other)
    == meet_where_busy(stops, is_taken, rooms - 1, at, other)

  prove every position in 0..stops.size {
    if covers(stops, at, position) {
      load(stops, with_loser, position) == load(stops, is_taken, position) + 1
    }
  } by {
    plans.load_with(stops, is_taken, at, true, position)
  }
}

proof fn blocking_stops_are_blockers(
  items: [Item],
  order: [Size],
  gap: Int,
  stops: [Stop],
  rooms: Int,
  is_taken: [Bool],
  picks: [Size],
  at: Int,
  blocking: [Size],
  blockers: [Size],
) {
  require is_row_for(stops, items, order, gap),
    rooms >= 1,
    is_marked(order, picks, is_taken),
    is_in_time_order(items, picks)
  require 0 <= at < order.size,
    not is_taken[at],
    crowds.are_blocking(stops, is_taken, rooms, at, blocking)
  require clashes.names_items(order, blocking, blockers)
  claim are_blockers_in(items, gap, picks, order[at], blockers, rooms)

  expected = picks.filter(pick => blocks(items, gap, picks, order[at], pick, rooms))
  prove every other, index in order { blocking.has(other) == expected.has(index) } by {
    full_is_one_short_of_crowded(stops, is_taken, rooms, at, other)
    crowds_are_overloads(
      items,
      order,
      gap,
      stops,
      rooms,
      joined(picks, order[at]),
      is_taken.with_item_at(at, true),
      at,
      other,
    )
  }

  prove every index in expected { order.has(index) }
  timeline.same_in_time_order(items, blockers, expected)
}

// A preferred or spare room exists. Below any other, each room has an earlier pick that clashes
// with this one, and those all clash with each other.
proof fn there_are_rooms_enough(
  items: [Item],
  gap: Int,
  rooms: Int,
  picks: [Size],
  given: [Int],
  at: Int,
) {
  require rooms >= 1, is_in_time_order(items, picks), is_allowed_in(items, gap, picks, rooms)
  require are_right_rooms(items, gap, picks, given, rooms), 0 <= at < picks.size
  claim given[at] < rooms

  if given[at] < rooms { return }
  rivals = range_list(0, at).filter(k => picks_clash(items, gap, picks, k, at))
  in_use = items_at(given, rivals)
  prove every k in 0..at {
    if picks_clash(items, gap, picks, k, at) { in_use.has(given[k]) }
  }

  pigeonhole(range_list(0, rooms), room => room, in_use)
  positions = rivals[..rooms] + [at]
  prove crowds.is_rising(rivals)
  prove every k in positions {
    0 <= k <= at and (k == at or picks_clash(items, gap, picks, k, at))
  }

  crowd = Crowd { members: items_at(picks, positions) }
  prove is_crowd(items, gap, rooms, picks, crowd.members)
  prove share_crowd(items, gap, rooms, picks, crowd.members[0], crowd.members[1])
}
