// Gives the picks their rooms, in time order, as a hotel's desk would.
//
// There may be far too many rooms to list, so lists have just the *low* rooms, whose numbers are
// less than the number of picks. Each other pick uses or wants one room at most, so some low number
// is always spare. A *high* room therefore only goes to a pick that prefers it.

part lemmas/allotting

import ./bestspans { are_right_rooms, has_right_room, picks_clash, preference }
import ./peaks { Peaks }
import ./timeline { Item, is_in_time_order, is_sound }

// A room's number. A preferred one can be too large for a Size.
pub type Room = Int where it >= 0

// What a pick needs of a room. Its position is its place among the picks.
data Stay {
  next: Size,        // The position of the first later pick that it doesn't clash with.
  preferred: Room?,  // This is only ever a room that exists.
}

// Each pick gets the room that it prefers, if that's free. Otherwise it gets the lowest *spare*
// room, which is a free one that no later pick wants before it's over. Failing that, it gets the
// lowest free room.
pub fn give_rooms(items: [Item], picks: [Size], gap: Int, rooms: Int) -> List<Room> {
  proved require is_sound(items, gap), is_in_time_order(items, picks)
  claim are_right_rooms(items, gap, picks, result, rooms)

  stays = stays_for(items, picks, gap, rooms)
  given = allot(stays, rooms)
  prove every at in 0..picks.size { has_right_room(items, gap, picks, given, at, rooms) } by {
    stay_room_is_pick_room(items, gap, rooms, picks, stays, given, at)
  }

  given
}

fn stays_for(items: [Item], picks: [Size], gap: Int, rooms: Int) -> List<Stay> {
  proved require is_sound(items, gap), is_in_time_order(items, picks)
  claim are_stays_for(result, items, picks, gap, rooms)

  picked = picks.map(pick => items[pick])
  List.filled_by(picks.size, at => {
    Stay {
      next: timeline.next_clear(picked, at, gap),
      preferred: existing(picked[at].preferred_room, rooms),
    }
  })
}

fn existing(room: Int?, rooms: Int) -> Room? {
  if room is some(number) and 0 <= number < rooms { number } else { none }
}

fn allot(stays: [Stay], rooms: Int) -> List<Room> {
  proved require leave_after_arriving(stays)
  claim result.size == stays.size
  claim every at, room in result { is_right_room(stays, result, at, room, rooms) }

  var desk = Desk.new(stays)
  for at in 0..stays.size {
    invariant desk.given.size == at and desk.is_for(stays, at)
    invariant every k, room in desk.given { is_right_room(stays, desk.given, k, room, rooms) }

    desk.check_in(stays, desk.next_room(stays, rooms))
    desk.check_out(stays)
  }

  desk.given
}

// What's known of the rooms when a stay arrives.
type Desk {
  given: List<Room>,  // The room of each earlier stay.
  booked: Occupancy,
  wanted: Wishes,
  spare_until: Peaks,         // When each low room is next wanted, or else `in_use`.
  leaving: List<List<Size>>,  // The low rooms that come free at each position, including the end.
}

// This is before any position, so a room that's in use is never spare.
const in_use = -1

fn Desk.new(stays: [Stay]) -> Desk {
  claim result.is_for(stays, 0) and result.given.is_empty()

  wanted = Wishes.new(stays)
  Desk {
    given: [],
    booked: Occupancy.new(stays.size),
    spare_until: Peaks(wanted.first.map(at => Int(at))),
    wanted,
    leaving: List.filled(stays.size + 1, List<Size>()),
  }
}

fn Desk.next_room(self, stays: [Stay], rooms: Int) -> Room {
  proved require leave_after_arriving(stays), @given.size < stays.size, @is_for(stays, @given.size)
  claim is_right_room(stays, @given, @given.size, result, rooms)

  at = @given.size
  if stays[at].preferred is some(room) and @booked.free_from(room) <= at { return room }

  proof a_low_room_is_spare(stays, @given, at)

  // One number says both whether a room is free and whether it's spare.
  prove every room, until in @spare_until.numbers() {
    is_free(stays, @given, at, room) == (until > in_use)
      and is_spare(stays, @given, at, room) == (until >= stays[at].next)
  }

  spare = @lowest_spare_room(stays[at])
  if spare < rooms { spare } else { @lowest_free_room() }
}

// There may be more low numbers than rooms, so this room might not exist.
fn Desk.lowest_spare_room(self, stay: Stay) -> Room { @spare_until.first_at_least(stay.next) }

// A free room's entry is a position, and those count from 0.
fn Desk.lowest_free_room(self) -> Room { @spare_until.first_at_least(0) }

fn Desk.check_in(edit self, stays: [Stay], room: Room) {
  proved require leave_after_arriving(stays), @given.size < stays.size, @is_for(stays, @given.size)
  proved require is_free(stays, @given, @given.size, room)
  proved require if stays[@given.size].preferred is some(preferred) {
    room == preferred or not is_free(stays, @given, @given.size, preferred)
  }

  claim @given == old @given + [room] and @is_for(stays, @given.size - 1)

  at = @given.size
  @given.push(room)
  @booked.book(room, stays[at].next)
  @wanted.pass(stays, at)
  if room < stays.size {
    @spare_until.set(room, in_use)
    @leaving[stays[at].next].push(room)
  }
}

// Frees the rooms of the stays that are over just as the next arrives.
fn Desk.check_out(edit self, stays: [Stay]) {
  proved require @is_for(stays, @given.size - 1)
  claim @given == old @given and @is_for(stays, @given.size)

  for done, room in @leaving[@given.size] {
    invariant every other, until in @spare_until.numbers() {
      until
        == if @leaving[@given.size][..done].has(other) {
          @wanted.first[other]
        } else {
          (old @spare_until).numbers()[other]
        }
    }

    @spare_until.set(room, @wanted.first[room])
  }
}

// When each room comes free, as the position of the first stay that could use it. Most stays have
// low rooms, which are many times faster in a list than in a map.
data Occupancy { low: List<Size>, high: Map<Room, Size> }

fn Occupancy.new(low_count: Size) -> Occupancy {
  claim every room: Room { result.until(room) == 0 }

  Occupancy { low: List<Size>.filled(low_count, 0), high: Map() }
}

fn Occupancy.free_from(self, room: Room) -> Size {
  claim result == @until(room)

  if room < @low.size { @low[room] } else { @high.get(room) else 0 }
}

fn Occupancy.book(edit self, room: Room, until: Size) {
  claim every other: Room {
    @until(other) == if other == room { until } else { (old self).until(other) }
  }

  if room < @low.size { @low[room] = until } else { @high[room] = until }
}

// Which stay is the next to prefer each low room. If there's none, an entry is the number of stays.
data Wishes {
  first: List<Size>,      // For each low room, the first stay still to come that prefers it.
  following: List<Size>,  // For each stay, the next that prefers the same room.
}

fn Wishes.new(stays: [Stay]) -> Wishes {
  claim result.are_from(stays, 0)

  var first = List<Size>.filled(stays.size, stays.size), following = copy first
  for at, stay in reverse stays {
    if stay.preferred is some(room) and room < stays.size {
      following[at] = replace(edit first[room], at)
    }
  }

  Wishes { first, following }
}

// Moves on past stay `at`, whether or not it got the room that it prefers.
fn Wishes.pass(edit self, stays: [Stay], at: Size) {
  proved require at < stays.size, @are_from(stays, at)
  claim @are_from(stays, at + 1)

  if stays[at].preferred is some(room) and room < stays.size { @first[room] = @following[at] }
}
