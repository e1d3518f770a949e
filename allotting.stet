// Gives the picks their rooms.

part lemmas/allotting

import ./occupancy { Occupancy, Room }
import ./peaks { Peaks }
import ./wishes { Stay, Wishes }

// This is before any position.
const in_use = -1

// Each stay gets the room that it prefers, if that's free. Otherwise it gets the lowest free room
// that no later stay wants before it's over, and failing that the lowest free room.
pub fn allot(stays: [Stay], rooms: Int) -> List<Room> {
  proved require lead_forward(stays)
  claim result.size == stays.size
  claim every at, room in result { is_right_room(stays, result, at, room, rooms) }

  var desk = Desk.new(stays)
  for at in 0..stays.size {
    invariant desk.given.size == at and desk.is_for(stays, at)
    invariant every k, room in desk.given { is_right_room(stays, desk.given, k, room, rooms) }

    desk.check_in(stays, desk.next_room(stays, rooms))
    desk.check_out(stays)
  }

  desk.given
}

// What's known of the rooms when a stay arrives. The lists have just the low rooms, of which
// there's one for each stay. A stay uses or wants only one room at a time, so one of those is
// always spare.
type Desk {
  given: List<Room>,
  booked: Occupancy,
  wanted: Wishes,
  spare_until: Peaks,         // When each room is next wanted, or else `in_use`.
  leaving: List<List<Size>>,  // The rooms that come free at each position, including the end.
}

fn Desk.new(stays: [Stay]) -> Desk {
  claim result.is_for(stays, 0) and result.given.is_empty()

  wanted = Wishes.new(stays)
  Desk {
    given: [],
    booked: Occupancy.new(stays.size),
    spare_until: Peaks(wanted.first.map(at => Int(at))),
    wanted,
    leaving: List.filled(stays.size + 1, List<Size>()),
  }
}

fn Desk.next_room(self, stays: [Stay], rooms: Int) -> Room {
  proved require lead_forward(stays), @given.size < stays.size, @is_for(stays, @given.size)
  claim is_right_room(stays, @given, @given.size, result, rooms)

  at = @given.size
  if stays[at].preferred is some(room) and @booked.free_from(room) <= at { return room }

  proof a_low_room_is_spare(stays, @given, at)

  // One number says both whether a room is free and whether it's spare.
  prove every room, until in @spare_until.numbers() {
    is_free(stays, @given, at, room) == (until > in_use)
      and is_spare(stays, @given, at, room) == (until >= stays[at].next)
  }

  spare = @spare_until.first_at_least(stays[at].next)
  if spare < rooms { spare } else { @spare_until.first_at_least(in_use + 1) }
}

fn Desk.check_in(edit self, stays: [Stay], room: Room) {
  proved require lead_forward(stays), @given.size < stays.size, @is_for(stays, @given.size)
  proved require is_free(stays, @given, @given.size, room)
  proved require if stays[@given.size].preferred is some(preferred) {
    room == preferred or not is_free(stays, @given, @given.size, preferred)
  }

  claim @given == old @given + [room] and @is_for(stays, @given.size - 1)

  at = @given.size
  @given.push(room)
  @booked.book(room, stays[at].next)
  @wanted.pass(stays, at)
  if room < stays.size {
    @spare_until.set(room, in_use)
    @leaving[stays[at].next].push(room)
  }
}

// Frees the rooms of the stays that are over just as the next arrives.
fn Desk.check_out(edit self, stays: [Stay]) {
  proved require @is_for(stays, @given.size - 1)
  claim @given == old @given and @is_for(stays, @given.size)

  for done, room in @leaving[@given.size] {
    invariant every other, until in @spare_until.numbers() {
      until
        == if @leaving[@given.size][..done].has(other) {
          @wanted.first[other]
        } else {
          (old @spare_until).numbers()[other]
        }
    }

    @spare_until.set(room, @wanted.first[room])
  }
}

// The claims above are written in terms of these definitions.

pub spec fn lead_forward(stays: [Stay]) -> Bool {
  every at, stay in stays { at < stay.next <= stays.size }
}

pub spec fn is_right_room(stays: [Stay], given: [Int], at: Int, room: Int, rooms: Int) -> Bool {
  require 0 <= at <= given.size, at < stays.size

  if stays[at].preferred is some(preferred) and is_free(stays, given, at, preferred) {
    room == preferred
  } else if any other in 0..rooms { is_spare(stays, given, at, other) } {
    is_spare(stays, given, at, room)
      and every lower in 0..room { not is_spare(stays, given, at, lower) }
  } else {
    is_free(stays, given, at, room)
      and every lower in 0..room { not is_free(stays, given, at, lower) }
  }
}

pub spec fn is_free(stays: [Stay], given: [Int], at: Int, room: Int) -> Bool {
  require 0 <= at <= given.size, at < stays.size

  every k in 0..at { given[k] != room or stays[k].next <= at }
}

pub spec fn is_spare(stays: [Stay], given: [Int], at: Int, room: Int) -> Bool {
  require 0 <= at <= given.size, at < stays.size

  is_free(stays, given, at, room)
    and every later in at + 1..stays[at].next { not wishes.prefers(stays, later, room) }
}
