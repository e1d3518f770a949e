// Rules that compare two calls, or that follow from what `choose` claims. This file is only here
// for its proofs, and users can't import it.
import ./bestspans {
  Choice, Item, Selection, choose, has_set_with, is_allowed, is_loss, is_solvable, is_unbeaten,
  worth, Total,
}
import ./clashes { required_clash }
import ./timeline { clash, is_sound }

// A rejected item's loss is what solving again with it required would show. It has no loss exactly
// when that would fail.
pub proof fn solving_again_shows_the_loss(items: [Item], insisting: [Item], gap: Int, at: Size) {
  claim if choose(items, gap) returns first
      and first.rejected.get(at) is some(rejection)
      and also_requires(insisting, items, rejection.item) {
    (if choose(insisting, gap) returns second {
      rejection.loss is some(loss) and second.total == first.total - loss
    }) and (if choose(insisting, gap) fails _ { rejection.loss is none })
  }

  if choose(items, gap) returns first
      and first.rejected.get(at) is some(rejection)
      and also_requires(insisting, items, rejection.item) {
    if choose(insisting, gap) returns second {
      best_again(items, insisting, gap, first.total, rejection.item, rejection.loss, Selection {
        set: second.picks,
      })
    }

    if rejection.loss is some(loss) {
      solvable_again(items, insisting, gap, rejection.item, first.total - loss)
    }
  }
}

// Nobody is told twice that their item clashes.
pub proof fn no_item_is_reported_twice(items: [Item], gap: Int) {
  claim if choose(items, gap) fails :required_clash(report) {
    every g, group in report {
      every i, index in group {
        every h, other_group in report {
          every j, other in other_group { (index == other) == (g == h and i == j) }
        }
      }
    }
  }
}

// Unrelated clashes are kept apart: however a group is split in two, a clash joins the halves.
pub proof fn no_group_can_be_split(items: [Item], gap: Int, at: Size, half: [Size]) {
  claim if choose(items, gap) fails :required_clash(report)
      and report.get(at) is some(group)
      and (any a in group { half.has(a) })
      and (any b in group { not half.has(b) }) {
    any a in group {
      any b in group {
        half.has(a) and not half.has(b) and required_clash(items, gap, a, b)
      }
    }
  }

  if choose(items, gap) fails :required_clash(report) and report.get(at) is some(group) {
    clashes.links_cross(items, gap, group, half, group.size)
  }
}

spec fn also_requires(changed: [Item], items: [Item], index: Int) -> Bool {
  0 <= index < items.size
    and changed == items.with_item_at(index, Item { ..items[index], is_required: true })
}

proof fn same_sets(items: [Item], insisting: [Item], gap: Int, index: Int, set: [Int]) {
  require also_requires(insisting, items, index)
  claim is_allowed(insisting, gap, set) == (is_allowed(items, gap, set) and set.has(index))
  claim worth(insisting, set) == worth(items, set)
}

proof fn best_again(
  items: [Item],
  insisting: [Item],
  gap: Int,
  best: Int,
  index: Int,
  loss: Total?,
  again: Selection,
) {
  require also_requires(insisting, items, index), is_loss(items, gap, best, index, loss)
  require is_allowed(insisting, gap, again.set),
    is_unbeaten(insisting, gap, worth(insisting, again.set))
  claim loss is some(lost) and worth(insisting, again.set) == best - lost

  // The second answer was allowed the first time, so it's worth at most `best - loss`.
  same_sets(items, insisting, gap, index, again.set)

  // The set that's worth exactly that is still allowed, so the second answer is worth no less.
  prove every other: Selection {
    if is_allowed(items, gap, other.set) and other.set.has(index) {
      worth(items, other.set) <= worth(insisting, again.set)
    }
  } by {
    same_sets(items, insisting, gap, index, other.set)
  }
}

proof fn solvable_again(items: [Item], insisting: [Item], gap: Int, index: Int, total: Int) {
  require also_requires(insisting, items, index),
    is_sound(items, gap),
    has_set_with(items, gap, index, total)
  claim is_solvable(insisting, gap)

  // Some clash-free set has all the required items, so no two of them clash.
  prove every other: Selection {
    if is_allowed(items, gap, other.set) and other.set.has(index) { is_solvable(insisting, gap) }
  } by {
    same_sets(items, insisting, gap, index, other.set)
  }
}
