// What changes when one item is required, is worth more, or is added to a set or dropped from it.

part of proved

proof fn same_sets_after_rise(
  items: [Item],
  raised: [Item],
  gap: Int,
  index: Int,
  rise: Int,
  rooms: Int,
) {
  require raises(raised, items, index, rise)
  claim every other: Selection {
    is_allowed_in(raised, gap, other.set, rooms) == is_allowed_in(items, gap, other.set, rooms)
  }
}

proof fn same_sets(items: [Item], insisting: [Item], gap: Int, index: Int, set: [Int], rooms: Int) {
  require also_requires(insisting, items, index)
  claim is_allowed_in(insisting, gap, set, rooms)
    == (is_allowed_in(items, gap, set, rooms) and set.has(index))
  claim worth(insisting, set) == worth(items, set)
}

proof fn best_again(
  items: [Item],
  insisting: [Item],
  gap: Int,
  best: Int,
  index: Int,
  loss: Total?,
  again: Selection,
  rooms: Int,
) {
  require also_requires(insisting, items, index), is_loss_in(items, gap, best, index, loss, rooms)
  require is_allowed_in(insisting, gap, again.set, rooms),
    is_unbeaten_in(insisting, gap, worth(insisting, again.set), rooms)
  claim loss is some(lost) and worth(insisting, again.set) == best - lost

  // The second answer was allowed the first time, so it's worth at most `best - loss`.
  same_sets(items, insisting, gap, index, again.set, rooms)

  // The set that's worth exactly that is still allowed, so the second answer is worth no less.
  prove every other: Selection {
    if is_allowed_in(items, gap, other.set, rooms) and other.set.has(index) {
      worth(items, other.set) <= worth(insisting, again.set)
    }
  }
}

proof fn solvable_again(
  items: [Item],
  insisting: [Item],
  gap: Int,
  index: Int,
  total: Int,
  rooms: Int,
) {
  require also_requires(insisting, items, index),
    is_sound(items, gap),
    rooms >= 1,
    has_set_with_in(items, gap, index, total, rooms)
  claim is_solvable_in(insisting, gap, rooms)

  // Some set that fits has all the required items, so they fit too.
  prove every other: Selection {
    if is_allowed_in(items, gap, other.set, rooms) and other.set.has(index) {
      is_solvable_in(insisting, gap, rooms)
    }
  } by {
    crowds_remain(insisting, items, gap, rooms, required_indexes(insisting), other.set)
  }
}

proof fn best_after_rise(
  items: [Item],
  raised: [Item],
  gap: Int,
  index: Int,
  rise: Int,
  loss: Total?,
  before: Selection,
  after: Selection,
  rooms: Int,
) {
  best = worth(items, before.set)
  best_now = worth(raised, after.set)

  require raises(raised, items, index, rise), is_loss_in(items, gap, best, index, loss, rooms)
  require is_allowed_in(items, gap, before.set, rooms),
    is_unbeaten_in(items, gap, best, rooms),
    not before.set.has(index)
  require is_allowed_in(raised, gap, after.set, rooms), is_unbeaten_in(raised, gap, best_now, rooms)

  claim if loss is some(lost) and rise >= lost {
    best_now == best + (rise - lost) and (after.set.has(index) or rise == lost)
  } else {
    best_now == best and not after.set.has(index)
  }

  // The same sets are allowed as before, and just those with the item are worth `rise` more.
  same_sets_after_rise(items, raised, gap, index, rise, rooms)
  prove every other: Selection {
    if is_allowed_in(items, gap, other.set, rooms) and other.set.has(index) {
      worth(items, other.set) + rise <= best_now
    }
  }
}

proof fn loss_after_rise(
  items: [Item],
  raised: [Item],
  gap: Int,
  index: Int,
  rise: Int,
  best: Int,
  before: Total?,
  after: Total?,
  rooms: Int,
) {
  require raises(raised, items, index, rise)
  require is_loss_in(items, gap, best, index, before, rooms),
    is_loss_in(raised, gap, best, index, after, rooms)
  claim is_less_by(after, before, rise)

  same_sets_after_rise(items, raised, gap, index, rise, rooms)
}

// If the item weren't a cost, adding it would make a set that's worth more, or that wins the tie.
proof fn left_out_is_a_cost(items: [Item], gap: Int, best: Selection, index: Int, rooms: Int) {
  require is_allowed_in(items, gap, best.set, rooms),
    is_unbeaten_in(items, gap, worth(items, best.set), rooms)
  require rooms >= 1,
    wins_ties_in(items, gap, best.set, rooms),
    0 <= index < items.size,
    not best.set.has(index)
  require every pick in best.set {
    not share_crowd(items, gap, rooms, joined(best.set, index), index, pick)
  }

  claim items[index].value < 0

  larger = Selection { set: joined(best.set, index) }
  fitting.new_crowds_have_the_new_item(items, gap, rooms, best.set, larger.set, index)
}

// If an optional pick were a cost, dropping it would make a set that's worth more.
proof fn optional_pick_is_no_cost(items: [Item], gap: Int, best: Selection, at: Int, rooms: Int) {
  require is_allowed_in(items, gap, best.set, rooms),
    is_unbeaten_in(items, gap, worth(items, best.set), rooms)
  require 0 <= at < best.set.size
  claim items[best.set[at]].value >= 0 or items[best.set[at]].is_required

  smaller = Selection { set: best.set.without(at) }
  crowds_remain(items, items, gap, rooms, smaller.set, best.set)
}
