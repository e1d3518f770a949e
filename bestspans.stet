// Chooses the most valuable set of spans that fit in one room or several, and says what insisting
// on each of the others would cost. README.md says how time and memory grow.
//
// Results name an item by its index in the list that was passed in.

pub module

// Without these, `stet add` would warn its user of guards that the claims rule out.
must not panic
must terminate

// README.md calls the claims proved, so none may become a `tested claim`.
must be proved

part definitions, one_room, several_rooms, rejections
part lemmas/sets, lemmas/one_room, lemmas/several_rooms

import ./allotting
import ./clashes { is_clash_report, required_clash }
import ./fitting { Crowd, fits, is_crowd, required_indexes, share_crowd }
import ./rows { Stop, leads_forward, stands_for, stops_for }
import ./timeline { clash, comes_before, is_in_time_order, is_sound, precedes }

// A span from `start` up to, but not including, `end`, and its `value`. Set `is_required` if it
// must be picked. If it's picked, it gets its `preferred_room`, unless there's no such room or an
// earlier pick is still using it. A preference doesn't help it to be picked.
pub type Item = timeline.Item

// A room's number, which is any Int from 0 up.
pub type Room = allotting.Room

// A sum of values. It's an i128, so no list of items can overflow it.
pub type Total = rows.Total

pub data Choice {
  picks: List<Size>,  // The chosen items, in time order.
  rooms: List<Room>,  // `picks[at]` has room `rooms[at]`. Rooms are numbered from 0.
  total: Total,
  rejected: List<Rejection>,  // All the other items, in time order.
}

// An item that wasn't picked, and why.
pub type Rejection {
  pub readonly item: Size,

  // How far the total would fall if the item were required. With that much more value it would tie,
  // and with any more it would win. This is none if it doesn't fit with the required items.
  pub readonly loss: Total?,

  blocking: SharedSlice,
}

// Returns the picks that are in a crowd made of the item and picks, in time order. With one room,
// those are the picks that clash with it.
pub fn Rejection.blockers(self) -> [Size] {
  claim never panics

  @blocking.items()
}

// `required_clash` has every item that's in a crowd of required items. Those that share one,
// directly or through others, share a group. The groups, and the items in each, are in time order.
pub type Problem =
  | negative_gap
  | no_rooms
  | ends_before_start(Size)
  | required_clash(List<List<Size>>)

Problem is Shown {
  fn text(self) -> Text {
    match self {
      :negative_gap => "the gap is negative"
      :no_rooms => "there must be at least one room"
      :ends_before_start(index) => "item {index} ends before it starts"
      :required_clash(groups) => {
        lists = groups.map(group => group.map(index => "{index}").join(", "))
        "required items clash: {lists.join("; ")}"
      }
    }
  }
}

// Returns the most valuable set that has all the required items, and in which each item ends at
// least `gap` before the next in its room starts.
//
// The terms in its claims are in definitions.stet. The ending `_in` means "in this many rooms".
pub fn choose(items: [Item], gap: Int = 0, rooms: Int = 1) -> Choice fails Problem {
  claim never panics
  claim terminates
  claim succeeds == is_solvable_in(items, gap, rooms)
  claim (fails :negative_gap) == (gap < 0)
  claim (fails :no_rooms) == (gap >= 0 and rooms < 1)
  claim if fails :ends_before_start(index) {
    index < items.size and items[index].end < items[index].start and is_sound(items[..index], gap)
  }

  claim if fails :required_clash(report) {
    is_sound(items, gap) and is_clash_report(items, gap, report, rooms)
  }

  claim if succeeds {
    is_allowed_in(items, gap, result.picks, rooms) and is_in_time_order(items, result.picks)
  }

  claim if succeeds {
    result.total == worth(items, result.picks) and is_unbeaten_in(items, gap, result.total, rooms)
  }

  claim if succeeds { wins_ties_in(items, gap, result.picks, rooms) }

  claim if succeeds {
    are_right_rooms(items, gap, result.picks, result.rooms, rooms)
  }

  claim if succeeds and (every item in items { item.preferred_room is none }) {
    are_lowest_rooms(items, gap, result.picks, result.rooms)
  }

  // Nobody is sent to a room that doesn't exist, or arrives before an earlier pick has cleared out
  // of theirs. This doesn't depend on `clash`, or on crowds.
  claim if succeeds {
    result.rooms.size == result.picks.size and every at, later in result.picks {
      result.rooms[at] < rooms and every k in 0..at {
        result.rooms[k] != result.rooms[at]
          or items[later].start - items[result.picks[k]].end >= gap
      }
    }
  }

  // Nobody is sent away from the room that they asked for while it stands empty.
  claim if succeeds {
    every at, pick in result.picks {
      if items[pick].preferred_room is some(room) and 0 <= room < rooms {
        result.rooms[at] == room or any k in 0..at {
          result.rooms[k] == room and items[pick].start - items[result.picks[k]].end < gap
        }
      }
    }
  }

  // Nobody loses their room to a pick that didn't ask for it, unless each room was either in use
  // when that pick arrived, or asked for by someone who arrives before it has cleared out.
  claim if succeeds {
    every at, pick in result.picks {
      item = items[pick]
      later = result.picks[at + 1..]
      if item.preferred_room != result.rooms[at]
          and is_asked_for(items, later, result.rooms[at], item.end + gap) {
        every room in 0..rooms {
          is_asked_for(items, later, room, item.end + gap) or any k in 0..at {
            result.rooms[k] == room and item.start - items[result.picks[k]].end < gap
          }
        }
      }
    }
  }

  claim if succeeds { are_the_rest(items, result.picks, result.rejected) }
  claim if succeeds {
    every rejection in result.rejected {
      are_blockers_in(items, gap, result.picks, rejection.item, rejection.blockers(), rooms)
        and is_loss_in(items, gap, result.total, rejection.item, rejection.loss, rooms)
    }
  }

  if gap < 0 { fail :negative_gap }
  if rooms < 1 { fail :no_rooms }
  if items.find_where(item => item.end < item.start) is some(index) {
    fail :ends_before_start(index)
  }

  order = timeline.time_order(items)
  if rooms == 1 {
    choose_for_one_room(items, order, gap)
  } else {
    choose_for_several_rooms(items, order, gap, rooms)
  }
}
