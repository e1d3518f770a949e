// Rules that compare two calls, or that follow from what `choose` claims. This file is only here
// for its proofs, and users can't import it.
import ./bestspans {
  Choice, Item, Rejection, Selection, choose, has_set_with, is_allowed, is_loss, is_solvable,
  is_unbeaten, worth, Total,
}
import ./clashes { required_clash }
import ./timeline { clash, is_sound }

// A rejected item's loss is what solving again with it required would show. It has no loss exactly
// when that would fail.
pub proof fn solving_again_shows_the_loss(items: [Item], insisting: [Item], gap: Int, at: Size) {
  claim if choose(items, gap) returns first
      and first.rejected.get(at) is some(rejection)
      and also_requires(insisting, items, rejection.item) {
    (if choose(insisting, gap) returns second {
      rejection.loss is some(loss) and second.total == first.total - loss
    }) and (if choose(insisting, gap) fails _ { rejection.loss is none })
  }

  if choose(items, gap) returns first
      and first.rejected.get(at) is some(rejection)
      and also_requires(insisting, items, rejection.item) {
    if choose(insisting, gap) returns second {
      best_again(items, insisting, gap, first.total, rejection.item, rejection.loss, Selection {
        set: second.picks,
      })
    }

    if rejection.loss is some(loss) {
      solvable_again(items, insisting, gap, rejection.item, first.total - loss)
    }
  }
}

// A loser whose value rises by less than its loss still loses, by that much less. With just its
// loss it ties, and with any more it wins. If it has no loss, no rise helps.
pub proof fn the_loss_is_what_it_needs(
  items: [Item],
  raised: [Item],
  gap: Int,
  at: Size,
  rise: Total,
) {
  claim if choose(items, gap) returns first
      and first.rejected.get(at) is some(loser)
      and raises(raised, items, loser.item, rise) {
    choose(raised, gap) returns second and shows_rise(second, first.total, loser, rise)
  }

  if choose(items, gap) returns first
      and first.rejected.get(at) is some(loser)
      and raises(raised, items, loser.item, rise) {
    prove is_solvable(raised, gap)
    if choose(raised, gap) returns second {
      before = Selection { set: first.picks }
      after = Selection { set: second.picks }
      best_after_rise(items, raised, gap, loser.item, rise, loser.loss, before, after)
      prove every again in second.rejected {
        if again.item == loser.item { is_less_by(again.loss, loser.loss, rise) }
      } by {
        loss_after_rise(items, raised, gap, loser.item, rise, first.total, loser.loss, again.loss)
      }
    }
  }
}

// Nobody is told twice that their item clashes.
pub proof fn no_item_is_reported_twice(items: [Item], gap: Int) {
  claim if choose(items, gap) fails :required_clash(report) {
    every g, group in report {
      every i, index in group {
        every h, other_group in report {
          every j, other in other_group { (index == other) == (g == h and i == j) }
        }
      }
    }
  }
}

// Unrelated clashes are kept apart: however a group is split in two, a clash joins the halves.
pub proof fn no_group_can_be_split(items: [Item], gap: Int, at: Size, half: [Size]) {
  claim if choose(items, gap) fails :required_clash(report)
      and report.get(at) is some(group)
      and (any a in group { half.has(a) })
      and (any b in group { not half.has(b) }) {
    any a in group {
      any b in group {
        half.has(a) and not half.has(b) and required_clash(items, gap, a, b)
      }
    }
  }

  if choose(items, gap) fails :required_clash(report) and report.get(at) is some(group) {
    clashes.links_cross(items, gap, group, half, group.size)
  }
}

spec fn also_requires(changed: [Item], items: [Item], index: Int) -> Bool {
  0 <= index < items.size
    and changed == items.with_item_at(index, Item { ..items[index], is_required: true })
}

spec fn raises(changed: [Item], items: [Item], index: Int, rise: Int) -> Bool {
  0 <= index < items.size
    and changed.size == items.size
    and changed == items.with_item_at(index, Item { ..items[index], value: changed[index].value })
    and changed[index].value - items[index].value == rise
    and rise >= 0
}

// Whether `second` is what a loser was promised for a `rise` in its value, when the total was
// `total`.
spec fn shows_rise(second: Choice, total: Int, loser: Rejection, rise: Int) -> Bool {
  is_picked = second.picks.has(loser.item)
  (every again in second.rejected {
    if again.item == loser.item { is_less_by(again.loss, loser.loss, rise) }
  })
    and if loser.loss is some(loss) and rise >= loss {
      second.total == total + (rise - loss) and (is_picked or rise == loss)
    } else {
      second.total == total and not is_picked
    }
}

spec fn is_less_by(after: Total?, before: Total?, rise: Int) -> Bool {
  if before is some(loss) { after is some(left) and left == loss - rise } else { after is none }
}

proof fn raised_sets(items: [Item], raised: [Item], gap: Int, index: Int, rise: Int, set: [Int]) {
  require raises(raised, items, index, rise)
  claim is_allowed(raised, gap, set) == is_allowed(items, gap, set)
  claim if is_allowed(items, gap, set) {
    worth(raised, set) == worth(items, set) + if set.has(index) { rise } else { 0 }
  }

  raised_worth(items, raised, index, rise, set)
}

proof fn raised_worth(items: [Item], raised: [Item], index: Int, rise: Int, set: [Int]) {
  require raises(raised, items, index, rise)
  decreases set.size
  claim if every j in 0..set.size {
    every i in 0..j { set[i] != set[j] }
  } {
    worth(raised, set) == worth(items, set) + if set.has(index) { rise } else { 0 }
  }

  if set.size > 0 {
    raised_worth(items, raised, index, rise, set[..set.size - 1])
  }
}

proof fn best_after_rise(
  items: [Item],
  raised: [Item],
  gap: Int,
  index: Int,
  rise: Int,
  loss: Total?,
  before: Selection,
  after: Selection,
) {
  best = worth(items, before.set)
  best_now = worth(raised, after.set)

  require raises(raised, items, index, rise), is_loss(items, gap, best, index, loss)
  require is_allowed(items, gap, before.set),
    is_unbeaten(items, gap, best),
    not before.set.has(index)
  require is_allowed(raised, gap, after.set), is_unbeaten(raised, gap, best_now)

  claim if loss is some(lost) and rise >= lost {
    best_now == best + (rise - lost) and (after.set.has(index) or rise == lost)
  } else {
    best_now == best and not after.set.has(index)
  }

  raised_sets(items, raised, gap, index, rise, before.set)
  raised_sets(items, raised, gap, index, rise, after.set)
  prove every other: Selection {
    if is_allowed(items, gap, other.set) and other.set.has(index) {
      worth(items, other.set) + rise <= best_now
    }
  } by {
    raised_sets(items, raised, gap, index, rise, other.set)
  }
}

proof fn loss_after_rise(
  items: [Item],
  raised: [Item],
  gap: Int,
  index: Int,
  rise: Int,
  best: Int,
  before: Total?,
  after: Total?,
) {
  require raises(raised, items, index, rise)
  require is_loss(items, gap, best, index, before), is_loss(raised, gap, best, index, after)
  claim is_less_by(after, before, rise)

  prove every other: Selection {
    is_allowed(raised, gap, other.set) == is_allowed(items, gap, other.set)
      and if is_allowed(items, gap, other.set) and other.set.has(index) {
        worth(raised, other.set) == worth(items, other.set) + rise
      } else {
        true
      }
  } by {
    raised_sets(items, raised, gap, index, rise, other.set)
  }
}

proof fn same_sets(items: [Item], insisting: [Item], gap: Int, index: Int, set: [Int]) {
  require also_requires(insisting, items, index)
  claim is_allowed(insisting, gap, set) == (is_allowed(items, gap, set) and set.has(index))
  claim worth(insisting, set) == worth(items, set)
}

proof fn best_again(
  items: [Item],
  insisting: [Item],
  gap: Int,
  best: Int,
  index: Int,
  loss: Total?,
  again: Selection,
) {
  require also_requires(insisting, items, index), is_loss(items, gap, best, index, loss)
  require is_allowed(insisting, gap, again.set),
    is_unbeaten(insisting, gap, worth(insisting, again.set))
  claim loss is some(lost) and worth(insisting, again.set) == best - lost

  // The second answer was allowed the first time, so it's worth at most `best - loss`.
  same_sets(items, insisting, gap, index, again.set)

  // The set that's worth exactly that is still allowed, so the second answer is worth no less.
  prove every other: Selection {
    if is_allowed(items, gap, other.set) and other.set.has(index) {
      worth(items, other.set) <= worth(insisting, again.set)
    }
  } by {
    same_sets(items, insisting, gap, index, other.set)
  }
}

proof fn solvable_again(items: [Item], insisting: [Item], gap: Int, index: Int, total: Int) {
  require also_requires(insisting, items, index),
    is_sound(items, gap),
    has_set_with(items, gap, index, total)
  claim is_solvable(insisting, gap)

  // Some clash-free set has all the required items, so no two of them clash.
  prove every other: Selection {
    if is_allowed(items, gap, other.set) and other.set.has(index) { is_solvable(insisting, gap) }
  } by {
    same_sets(items, insisting, gap, index, other.set)
  }
}
