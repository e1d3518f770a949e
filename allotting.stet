// Gives the picks their rooms.

import ./occupancy { Occupancy, Room }
import ./wishes { Stay, Wishes }

// Each stay gets the room that it prefers, if that's free. Otherwise it gets the lowest free room
// that no later stay wants before it's over, and failing that the lowest free room.
pub fn allot(stays: [Stay], rooms: Int) -> List<Room> {
  var given = List<Room>(), booked = Occupancy.new(stays.size), wanted = Wishes.new(stays)
  for at, stay in stays {
    room = if stay.preferred is some(preferred) and booked.free_from(preferred) <= at {
      preferred
    } else {
      spare = lowest_free(booked, wanted, at, unwanted_until: stay.next)
      if spare < rooms { spare } else { lowest_free(booked, wanted, at, unwanted_until: at) }
    }

    given.push(room)
    booked.book(room, stay.next)
    wanted.pass(stays, at)
  }

  given
}

fn lowest_free(booked: Occupancy, wanted: Wishes, at: Size, unwanted_until: Size) -> Size {
  var room: Size = 0
  while booked.low[room] > at or wanted.first[room] < unwanted_until {
    decreases booked.low.size - room

    room += 1
  }

  room
}
