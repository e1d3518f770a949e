// Which pick is the next to prefer each room, as picks are given rooms in time order.

import ./occupancy { Room }

// What a pick needs of a room. Its position is its place among the picks, in time order.
pub data Stay {
  next: Size,        // The position of the first later pick that it doesn't clash with.
  preferred: Room?,  // This is only ever a room that exists.
}

// It has as many rooms as there are stays, since a higher room only goes to a stay that prefers it.
// An entry is the number of stays if there are no more that prefer the room.
pub data Wishes {
  first: List<Size>,      // For each room, the first stay still to come that prefers it.
  following: List<Size>,  // For each stay, the next that prefers the same room.
}

pub fn Wishes.new(stays: [Stay]) -> Wishes {
  claim result.are_from(stays, 0)

  var first = List<Size>.filled(stays.size, stays.size), following = copy first
  for at, stay in reverse stays {
    if stay.preferred is some(room) and room < stays.size {
      following[at] = replace(edit first[room], at)
    }
  }

  Wishes { first, following }
}

// Moves on past stay `at`, whether or not it got the room that it prefers.
pub fn Wishes.pass(edit self, stays: [Stay], at: Size) {
  proved require at < stays.size, @are_from(stays, at)
  claim @are_from(stays, at + 1)

  if stays[at].preferred is some(room) and room < stays.size { @first[room] = @following[at] }
}

// The claims above are written in terms of these definitions.

pub spec fn prefers(stays: [Stay], at: Int, room: Int) -> Bool {
  0 <= at < stays.size and stays[at].preferred is some(preferred) and preferred == room
}

pub spec fn next_wish(stays: [Stay], room: Int, from: Int) -> Int {
  decreases max(stays.size - from, 0)
  claim result == stays.size or (from <= result and prefers(stays, result, room))
  claim every at in from..result { not prefers(stays, at, room) }

  if from >= stays.size { return stays.size }
  if prefers(stays, from, room) { from } else { next_wish(stays, room, from + 1) }
}

// Whether these are the wishes of the stays from position `from` on.
pub spec fn Wishes.are_from(self, stays: [Stay], from: Int) -> Bool {
  @first.size == stays.size
    and @following.size == stays.size
    and (every room, at in @first { at == next_wish(stays, room, from) })
    and every at, stay in stays {
      if at >= from and stay.preferred is some(room) and room < stays.size {
        @following[at] == next_wish(stays, room, at + 1)
      }
    }
}
