// Gives the picks their rooms.

import ./occupancy { Occupancy, Room }
import ./peaks { Peaks }
import ./wishes { Stay, Wishes }

// This is before any position.
const in_use = -1

// Each stay gets the room that it prefers, if that's free. Otherwise it gets the lowest free room
// that no later stay wants before it's over, and failing that the lowest free room.
pub fn allot(stays: [Stay], rooms: Int) -> List<Room> {
  var given = List<Room>(), desk = Desk.new(stays)
  for at in 0..stays.size {
    room = desk.room_for(stays, at, rooms)
    given.push(room)
    desk.check_in(stays, at, room)
    desk.check_out(at + 1)
  }

  given
}

// What's known of the rooms when a stay arrives. The lists have just the low rooms, of which
// there's one for each stay. A stay uses or wants only one room at a time, so one of those is
// always spare.
type Desk {
  booked: Occupancy,
  wanted: Wishes,
  spare_until: Peaks,         // When each room is next wanted, or else `in_use`.
  leaving: List<List<Size>>,  // The rooms that come free at each position, including the end.
}

fn Desk.new(stays: [Stay]) -> Desk {
  wanted = Wishes.new(stays)
  Desk {
    booked: Occupancy.new(stays.size),
    spare_until: Peaks(wanted.first.map(at => Int(at))),
    wanted,
    leaving: List.filled(stays.size + 1, List<Size>()),
  }
}

fn Desk.room_for(self, stays: [Stay], at: Size, rooms: Int) -> Room {
  if stays[at].preferred is some(room) and @booked.free_from(room) <= at { return room }
  spare = @spare_until.first_at_least(stays[at].next)
  if spare < rooms { spare } else { @spare_until.first_at_least(in_use + 1) }
}

fn Desk.check_in(edit self, stays: [Stay], at: Size, room: Room) {
  @booked.book(room, stays[at].next)
  @wanted.pass(stays, at)
  if room < stays.size {
    @spare_until.set(room, in_use)
    @leaving[stays[at].next].push(room)
  }
}

fn Desk.check_out(edit self, at: Size) {
  for room in @leaving[at] { @spare_until.set(room, @wanted.first[room]) }
}
