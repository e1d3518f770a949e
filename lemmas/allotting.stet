// Why the desk gives out rooms by the rule: what the rule says of stays, what the desk knows of the
// rooms, and why a low one is always spare.

part of allotting

spec fn leave_after_arriving(stays: [Stay]) -> Bool {
  every at, stay in stays { at < stay.next <= stays.size }
}

spec fn is_right_room(stays: [Stay], given: [Int], at: Int, room: Int, rooms: Int) -> Bool {
  require 0 <= at <= given.size, at < stays.size

  if stays[at].preferred is some(preferred) and is_free(stays, given, at, preferred) {
    room == preferred
  } else if any other in 0..rooms { is_spare(stays, given, at, other) } {
    is_spare(stays, given, at, room)
      and every lower in 0..room { not is_spare(stays, given, at, lower) }
  } else {
    is_free(stays, given, at, room)
      and every lower in 0..room { not is_free(stays, given, at, lower) }
  }
}

spec fn is_free(stays: [Stay], given: [Int], at: Int, room: Int) -> Bool {
  require 0 <= at <= given.size, at < stays.size

  every k in 0..at { given[k] != room or stays[k].next <= at }
}

spec fn is_spare(stays: [Stay], given: [Int], at: Int, room: Int) -> Bool {
  require 0 <= at <= given.size, at < stays.size

  is_free(stays, given, at, room)
    and every later in at + 1..stays[at].next { not prefers(stays, later, room) }
}

spec fn are_stays_for(stays: [Stay], items: [Item], picks: [Size], gap: Int, rooms: Int) -> Bool {
  stays.size == picks.size and leave_after_arriving(stays) and every at, stay in stays {
    (stay.preferred else -1) == (preference(items, picks[at], rooms) else -1)
      and every later in at + 1..picks.size {
        (later < stay.next) == picks_clash(items, gap, picks, at, later)
      }
  }
}

proof fn stay_room_is_pick_room(
  items: [Item],
  gap: Int,
  rooms: Int,
  picks: [Size],
  stays: [Stay],
  given: [Int],
  at: Int,
) {
  require are_stays_for(stays, items, picks, gap, rooms), given.size == picks.size
  require 0 <= at < picks.size, is_right_room(stays, given, at, given[at], rooms)
  require given[at] >= 0
  claim has_right_room(items, gap, picks, given, at, rooms)
}

spec fn prefers(stays: [Stay], at: Int, room: Int) -> Bool {
  0 <= at < stays.size and stays[at].preferred is some(preferred) and preferred == room
}

spec fn next_wish(stays: [Stay], room: Int, from: Int) -> Int {
  decreases max(stays.size - from, 0)
  claim result == stays.size or (from <= result and prefers(stays, result, room))
  claim every at in from..result { not prefers(stays, at, room) }

  if from >= stays.size { return stays.size }
  if prefers(stays, from, room) { from } else { next_wish(stays, room, from + 1) }
}

// Whether these are the wishes of the stays from position `from` on.
spec fn Wishes.are_from(self, stays: [Stay], from: Int) -> Bool {
  @first.size == stays.size
    and @following.size == stays.size
    and (every room, at in @first { at == next_wish(stays, room, from) })
    and every at, stay in stays {
      if at >= from and stay.preferred is some(room) and room < stays.size {
        @following[at] == next_wish(stays, room, at + 1)
      }
    }
}

// If this took any Int, a program that says `must not panic` could no longer call `choose`.
spec fn Occupancy.until(self, room: Room) -> Int {
  opaque
  @low.get(room) else @high.get(room) else 0
}

// Whether the desk is up to date, once the stays that are over by position `now` have checked out.
spec fn Desk.is_for(self, stays: [Stay], now: Int) -> Bool {
  0 <= now <= @given.size <= stays.size
    and @wanted.are_from(stays, @given.size)
    and is_booked_for(@booked, stays, @given)
    and @lists_spare_rooms(stays.size, now)
    and @lists_leavers(stays.size, now)
}

// Whether each room is booked until the stays that were `given` it are all over.
spec fn is_booked_for(booked: Occupancy, stays: [Stay], given: [Room]) -> Bool {
  require given.size <= stays.size

  (every k, room in given { stays[k].next <= booked.until(room) }) and every room: Room {
    booked.until(room) == 0
      or any k in 0..given.size { given[k] == room and stays[k].next == booked.until(room) }
  }
}

spec fn Desk.lists_spare_rooms(self, count: Size, now: Int) -> Bool {
  @spare_until.numbers().size == count and @wanted.first.size == count and every room in 0..count {
    @spare_until.numbers()[room]
      == if @booked.until(room) > now { in_use } else { @wanted.first[room] }
  }
}

spec fn Desk.lists_leavers(self, count: Size, now: Int) -> Bool {
  @leaving.size == count + 1
    and (every at, rooms in @leaving {
      every room in rooms { room < count and (at <= now or @booked.until(room) == at) }
    })
    and every room in 0..count {
      until = @booked.until(room)
      until <= now or (0 <= until <= count and @leaving[until].has(room))
    }
}

// Each other stay rules out one room at most, by using it or by wanting it.
proof fn a_low_room_is_spare(stays: [Stay], given: [Int], at: Int) {
  require 0 <= at <= given.size, at < stays.size
  claim any room in 0..stays.size { is_spare(stays, given, at, room) }

  if any room in 0..stays.size { is_spare(stays, given, at, room) } { return }
  asked_for = stays[at + 1..].map(stay => Int(stay.preferred else 0))
  ruled_out = given[..at] + asked_for

  pigeonhole(range_list(0, stays.size), room => room, ruled_out)
}
