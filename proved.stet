// Rules that compare two calls, or that follow from what `choose` claims. This file is only here
// for its proofs, and users can't import it.

part lemmas/changes, lemmas/preferences

import ./bestspans {
  Choice, Item, Rejection, Selection, choose, has_set_with_in, is_allowed_in, is_loss_in,
  is_solvable_in, is_unbeaten_in, wins_ties_in, joined, worth, Total, are_blockers_in,
  are_explained, are_right_rooms, picks_clash, preference, blocks, has_first_difference, is_best,
  is_free, is_spare,
}
import ./clashes { required_clash }
import ./fitting { crowds_remain, fits, required_indexes, share_crowd }
import ./timeline { clash, is_in_time_order, is_sound }

// However someone else gives rooms to items, if they leave out no required one and double-book no
// room, then `choose` succeeds and does at least as well. This doesn't depend on what a crowd is.
pub proof fn no_schedule_is_better(
  items: [Item],
  gap: Int,
  rooms: Int,
  set: [Size],
  given: [Size],
) {
  claim if is_sound(items, gap) and rooms >= 1 and is_schedule(items, gap, rooms, set, given) {
    choose(items, gap, rooms) returns choice and worth(items, set) <= choice.total
  }

  if is_sound(items, gap) and rooms >= 1 and is_schedule(items, gap, rooms, set, given) {
    other = Selection { set }
    fitting.a_set_with_rooms_fits(items, gap, rooms, set, given)
    prove is_allowed_in(items, gap, other.set, rooms)
    crowds_remain(items, items, gap, rooms, required_indexes(items), set)
  }
}

// A rejected item's loss is what solving again with it required would show. Its loss is none
// exactly when that would fail.
pub proof fn solving_again_shows_the_loss(
  items: [Item],
  insisting: [Item],
  gap: Int,
  at: Size,
  rooms: Int,
) {
  claim if choose(items, gap, rooms) returns first
      and first.rejected.get(at) is some(rejection)
      and also_requires(insisting, items, rejection.item) {
    (if choose(insisting, gap, rooms) returns second {
      rejection.loss is some(loss) and second.total == first.total - loss
    }) and (if choose(insisting, gap, rooms) fails _ { rejection.loss is none })
  }

  if choose(items, gap, rooms) returns first
      and first.rejected.get(at) is some(rejection)
      and also_requires(insisting, items, rejection.item) {
    if choose(insisting, gap, rooms) returns second {
      best_again(
        items,
        insisting,
        gap,
        first.total,
        rejection.item,
        rejection.loss,
        Selection { set: second.picks },
        rooms,
      )
    }

    if rejection.loss is some(loss) {
      solvable_again(items, insisting, gap, rejection.item, first.total - loss, rooms)
    }
  }
}

// A loser whose value rises by less than its loss still loses, by that much less. With just its
// loss it ties, and with any more it wins. If its loss is none, no rise helps.
pub proof fn the_loss_is_what_it_needs(
  items: [Item],
  raised: [Item],
  gap: Int,
  at: Size,
  rise: Total,
  rooms: Int,
) {
  claim if choose(items, gap, rooms) returns first
      and first.rejected.get(at) is some(loser)
      and raises(raised, items, loser.item, rise) {
    choose(raised, gap, rooms) returns second and shows_rise(second, first.total, loser, rise)
  }

  if choose(items, gap, rooms) returns first
      and first.rejected.get(at) is some(loser)
      and raises(raised, items, loser.item, rise) {
    crowds_remain(raised, items, gap, rooms, required_indexes(raised), required_indexes(items))
    prove is_solvable_in(raised, gap, rooms)
    if choose(raised, gap, rooms) returns second {
      before = Selection { set: first.picks }
      after = Selection { set: second.picks }
      best_after_rise(items, raised, gap, loser.item, rise, loser.loss, before, after, rooms)
      prove second.picks.has(loser.item) or second.total == first.total
      prove every again in second.rejected {
        if again.item == loser.item { is_less_by(again.loss, loser.loss, rise) }
      } by {
        prove second.rejected.map(each => each.item).has(again.item)
        loss_after_rise(
          items, raised, gap, loser.item, rise, first.total, loser.loss, again.loss, rooms,
        )
      }
    }
  }
}

// Nobody is turned away for nothing: a loser has a pick in its way, unless it would be a cost.
pub proof fn an_item_that_fits_is_picked(items: [Item], gap: Int, at: Size, rooms: Int) {
  claim if choose(items, gap, rooms) returns choice and choice.rejected.get(at) is some(loser) {
    not loser.blockers().is_empty() or items[loser.item].value < 0
  }

  if choose(items, gap, rooms) returns choice and choice.rejected.get(at) is some(loser) {
    if loser.blockers().is_empty() {
      // These are why it could be added to the picks. Without them, the proof takes a long search.
      prove not choice.picks.has(loser.item)
      prove every pick in choice.picks {
        not blocks(items, gap, choice.picks, loser.item, pick, rooms)
      }

      left_out_is_a_cost(items, gap, Selection { set: choice.picks }, loser.item, rooms)
    }
  }
}

// Nobody is made to bear a cost that they didn't ask for.
pub proof fn a_cost_is_only_picked_if_required(items: [Item], gap: Int, at: Size, rooms: Int) {
  claim if choose(items, gap, rooms) returns choice and choice.picks.get(at) is some(pick) {
    items[pick].value >= 0 or items[pick].is_required
  }

  if choose(items, gap, rooms) returns choice and at < choice.picks.size {
    optional_pick_is_no_cost(items, gap, Selection { set: choice.picks }, at, rooms)
  }
}

// Nobody is told twice that their item clashes.
pub proof fn no_item_is_reported_twice(items: [Item], gap: Int, rooms: Int) {
  claim if choose(items, gap, rooms) fails :required_clash(report) {
    every g, group in report {
      every i, index in group {
        every h, other_group in report {
          every j, other in other_group { (index == other) == (g == h and i == j) }
        }
      }
    }
  }
}

// Unrelated clashes are kept apart: however a group is split in two, a clash joins the halves.
pub proof fn no_group_can_be_split(items: [Item], gap: Int, at: Size, half: [Size], rooms: Int) {
  claim if choose(items, gap, rooms) fails :required_clash(report)
      and report.get(at) is some(group)
      and (any a in group { half.has(a) })
      and (any b in group { not half.has(b) }) {
    any a in group {
      any b in group {
        half.has(a) and not half.has(b) and required_clash(items, gap, a, b, rooms)
      }
    }
  }

  if choose(items, gap, rooms) fails :required_clash(report) and report.get(at) is some(group) {
    clashes.links_cross(items, gap, group, half, group.size, rooms)
  }
}

// Preferences never change the picks, the total, a loss or a list of blockers.
pub proof fn preferences_only_change_rooms(items: [Item], changed: [Item], gap: Int, rooms: Int) {
  claim if only_preferences_differ(items, changed) and choose(items, gap, rooms) returns first {
    choose(changed, gap, rooms) returns second
      and first.picks == second.picks
      and first.total == second.total
      and are_same_rejections(first.rejected, second.rejected)
  }

  if only_preferences_differ(items, changed) and choose(items, gap, rooms) returns first {
    crowds_remain(changed, items, gap, rooms, required_indexes(changed), required_indexes(items))
    if choose(changed, gap, rooms) returns second {
      same_picks(items, changed, gap, rooms, first.picks, second.picks)
      same_rejections(
        items, changed, gap, rooms, first.picks, first.total, first.rejected, second.rejected,
      )
    }
  }
}

// Nor do they change a failure.
pub proof fn preferences_change_no_failure(items: [Item], changed: [Item], gap: Int, rooms: Int) {
  claim if only_preferences_differ(items, changed) and choose(items, gap, rooms) fails first {
    choose(changed, gap, rooms) fails second and first == second
  }

  if only_preferences_differ(items, changed)
      and choose(items, gap, rooms) fails :required_clash(first) {
    crowds_remain(items, changed, gap, rooms, required_indexes(items), required_indexes(changed))
    clashes.report_remains(items, changed, gap, first, rooms)
    if choose(changed, gap, rooms) fails :required_clash(second) {
      clashes.only_one_report(changed, gap, first, second, rooms)
    }
  }
}

// A loser's preference, or one for a room that doesn't exist, doesn't even change a room.
pub proof fn other_preferences_have_no_effect(
  items: [Item],
  changed: [Item],
  gap: Int,
  rooms: Int,
) {
  claim if only_preferences_differ(items, changed)
      and choose(items, gap, rooms) returns first
      and prefer_alike(items, changed, first.picks, rooms) {
    choose(changed, gap, rooms) returns second and first.rooms == second.rooms
  }

  preferences_only_change_rooms(items, changed, gap, rooms)
  if only_preferences_differ(items, changed)
      and choose(items, gap, rooms) returns first
      and prefer_alike(items, changed, first.picks, rooms)
      and choose(changed, gap, rooms) returns second {
    same_rooms(items, changed, gap, rooms, first.picks, first.rooms, second.rooms, first.picks.size)
  }
}

// If every pick prefers one of the rooms, and no two that clash prefer the same, nobody is moved.
pub proof fn a_working_schedule_is_kept(items: [Item], gap: Int, rooms: Int) {
  claim if choose(items, gap, rooms) returns choice
      and prefer_a_schedule(items, gap, choice.picks, rooms) {
    every at, pick in choice.picks {
      items[pick].preferred_room is some(room) and choice.rooms[at] == room
    }
  }
}

// The claims above are written in terms of these definitions.

// Whether `set` names different items, has each required one, and can use the rooms that are
// `given`.
spec fn is_schedule(items: [Item], gap: Int, rooms: Int, set: [Size], given: [Size]) -> Bool {
  (every index in set { index < items.size })
    and set.all_distinct(index => index)
    and (every index, item in items { set.has(index) or not item.is_required })
    and fitting.can_use_rooms(items, gap, rooms, set, given)
}

spec fn only_preferences_differ(items: [Item], changed: [Item]) -> Bool {
  changed.size == items.size and every index, item in items {
    changed[index] == Item { ..item, preferred_room: changed[index].preferred_room }
  }
}

spec fn prefer_alike(items: [Item], changed: [Item], picks: [Size], rooms: Int) -> Bool {
  every pick in picks {
    preference(items, pick, rooms) == preference(changed, pick, rooms)
  }
}

spec fn prefer_a_schedule(items: [Item], gap: Int, picks: [Size], rooms: Int) -> Bool {
  every at, pick in picks {
    preference(items, pick, rooms) is not none and every k in 0..at {
      if picks_clash(items, gap, picks, k, at) {
        preference(items, picks[k], rooms) != preference(items, pick, rooms)
      }
    }
  }
}

spec fn are_same_rejections(a: [Rejection], b: [Rejection]) -> Bool {
  a.size == b.size and every at, each in a {
    each.item == b[at].item and each.loss == b[at].loss and each.blockers() == b[at].blockers()
  }
}

spec fn also_requires(changed: [Item], items: [Item], index: Int) -> Bool {
  0 <= index < items.size
    and changed == items.with_item_at(index, Item { ..items[index], is_required: true })
}

spec fn raises(changed: [Item], items: [Item], index: Int, rise: Int) -> Bool {
  0 <= index < items.size
    and changed.size == items.size
    and changed == items.with_item_at(index, Item { ..items[index], value: changed[index].value })
    and changed[index].value - items[index].value == rise
    and rise >= 0
}

// Whether `second` is what a loser was promised for a `rise` in its value, when the total was
// `total`.
spec fn shows_rise(second: Choice, total: Int, loser: Rejection, rise: Int) -> Bool {
  is_picked = second.picks.has(loser.item)
  (every again in second.rejected {
    if again.item == loser.item { is_less_by(again.loss, loser.loss, rise) }
  })
    and if loser.loss is some(loss) and rise >= loss {
      second.total == total + (rise - loss) and (is_picked or rise == loss)
    } else {
      second.total == total and not is_picked
    }
}

spec fn is_less_by(after: Total?, before: Total?, rise: Int) -> Bool {
  if before is some(loss) { after is some(left) and left == loss - rise } else { after is none }
}
