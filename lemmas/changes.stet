// What changes when one item is required, is worth more, or is added to a set or dropped from it.

part of proved

proof fn same_sets(items: [Item], insisting: [Item], gap: Int, index: Int, set: [Int]) {
  require also_requires(insisting, items, index)
  claim is_allowed(insisting, gap, set) == (is_allowed(items, gap, set) and set.has(index))
  claim worth(insisting, set) == worth(items, set)
}

proof fn best_again(
  items: [Item],
  insisting: [Item],
  gap: Int,
  best: Int,
  index: Int,
  loss: Total?,
  again: Selection,
) {
  require also_requires(insisting, items, index), is_loss(items, gap, best, index, loss)
  require is_allowed(insisting, gap, again.set),
    is_unbeaten(insisting, gap, worth(insisting, again.set))
  claim loss is some(lost) and worth(insisting, again.set) == best - lost

  // The second answer was allowed the first time, so it's worth at most `best - loss`.
  same_sets(items, insisting, gap, index, again.set)

  // The set that's worth exactly that is still allowed, so the second answer is worth no less.
  prove every other: Selection {
    if is_allowed(items, gap, other.set) and other.set.has(index) {
      worth(items, other.set) <= worth(insisting, again.set)
    }
  }
}

proof fn solvable_again(items: [Item], insisting: [Item], gap: Int, index: Int, total: Int) {
  require also_requires(insisting, items, index),
    is_sound(items, gap),
    has_set_with(items, gap, index, total)
  claim is_solvable(insisting, gap)

  // Some clash-free set has all the required items, so no two of them clash.
  prove every other: Selection {
    if is_allowed(items, gap, other.set) and other.set.has(index) { is_solvable(insisting, gap) }
  }
}

proof fn best_after_rise(
  items: [Item],
  raised: [Item],
  gap: Int,
  index: Int,
  rise: Int,
  loss: Total?,
  before: Selection,
  after: Selection,
) {
  best = worth(items, before.set)
  best_now = worth(raised, after.set)

  require raises(raised, items, index, rise), is_loss(items, gap, best, index, loss)
  require is_allowed(items, gap, before.set),
    is_unbeaten(items, gap, best),
    not before.set.has(index)
  require is_allowed(raised, gap, after.set), is_unbeaten(raised, gap, best_now)

  claim if loss is some(lost) and rise >= lost {
    best_now == best + (rise - lost) and (after.set.has(index) or rise == lost)
  } else {
    best_now == best and not after.set.has(index)
  }

  // The same sets are allowed as before, and just those with the item are worth `rise` more.
  prove every other: Selection {
    if is_allowed(items, gap, other.set) and other.set.has(index) {
      worth(items, other.set) + rise <= best_now
    }
  }
}

proof fn loss_after_rise(
  items: [Item],
  raised: [Item],
  gap: Int,
  index: Int,
  rise: Int,
  best: Int,
  before: Total?,
  after: Total?,
) {
  require raises(raised, items, index, rise)
  require is_loss(items, gap, best, index, before), is_loss(raised, gap, best, index, after)
  claim is_less_by(after, before, rise)
}

// If the item weren't a cost, adding it would make a set that's worth more, or that wins the tie.
proof fn left_out_is_a_cost(items: [Item], gap: Int, best: Selection, index: Int) {
  require is_allowed(items, gap, best.set), is_unbeaten(items, gap, worth(items, best.set))
  require wins_ties(items, gap, best.set), 0 <= index < items.size, not best.set.has(index)
  require every pick in best.set { not clash(items[index], items[pick], gap) }
  claim items[index].value < 0

  larger = Selection { set: best.set + [index] }
  prove is_allowed(items, gap, larger.set)
  prove worth(items, larger.set) == worth(items, best.set) + items[index].value
}

// If an optional pick were a cost, dropping it would make a set that's worth more.
proof fn optional_pick_is_no_cost(items: [Item], gap: Int, best: Selection, at: Int) {
  require is_allowed(items, gap, best.set), is_unbeaten(items, gap, worth(items, best.set))
  require 0 <= at < best.set.size
  claim items[best.set[at]].value >= 0 or items[best.set[at]].is_required

  smaller = Selection { set: best.set.without(at) }
  prove items[best.set[at]].is_required or is_allowed(items, gap, smaller.set)
  prove worth(items, smaller.set) == worth(items, best.set) - items[best.set[at]].value
}
