// What the desk knows of the rooms that have been given out, and why a low one is always spare.

part of allotting

// Whether the desk is up to date, once the stays that are over by position `now` have checked out.
spec fn Desk.is_for(self, stays: [Stay], now: Int) -> Bool {
  0 <= now <= @given.size <= stays.size
    and @wanted.are_from(stays, @given.size)
    and is_booked_for(@booked, stays, @given)
    and @lists_spare_rooms(stays.size, now)
    and @lists_leavers(stays.size, now)
}

// Whether each room is booked until the stays that were `given` it are all over.
spec fn is_booked_for(booked: Occupancy, stays: [Stay], given: [Room]) -> Bool {
  require given.size <= stays.size

  (every k, room in given { stays[k].next <= booked.until(room) }) and every room: Room {
    booked.until(room) == 0
      or any k in 0..given.size { given[k] == room and stays[k].next == booked.until(room) }
  }
}

spec fn Desk.lists_spare_rooms(self, count: Size, now: Int) -> Bool {
  @spare_until.numbers().size == count and @wanted.first.size == count and every room in 0..count {
    @spare_until.numbers()[room]
      == if @booked.until(room) > now { in_use } else { @wanted.first[room] }
  }
}

spec fn Desk.lists_leavers(self, count: Size, now: Int) -> Bool {
  @leaving.size == count + 1
    and (every at, rooms in @leaving {
      every room in rooms { room < count and (at <= now or @booked.until(room) == at) }
    })
    and every room in 0..count {
      until = @booked.until(room)
      until <= now or (0 <= until <= count and @leaving[until].has(room))
    }
}

// Each other stay rules out one room at most, by using it or by wanting it.
proof fn a_low_room_is_spare(stays: [Stay], given: [Int], at: Int) {
  require 0 <= at <= given.size, at < stays.size
  claim any room in 0..stays.size { is_spare(stays, given, at, room) }

  if any room in 0..stays.size { is_spare(stays, given, at, room) } { return }
  asked_for = stays[at + 1..].map(stay => Int(stay.preferred else 0))
  ruled_out = given[..at] + asked_for

  pigeonhole(range_list(0, stays.size), room => room, ruled_out)
}
