// When each room comes free, as picks are given rooms in time order.

// A room's number. A preferred one can be too large for a Size.
pub type Room = Int where it >= 0

// Low rooms are searched in order, which is many times faster in a list than in a map. High ones
// are only asked for by number, and are in a map so that the rooms between them cost nothing.
pub data Occupancy { low: List<i128>, high: Map<Room, i128> }

// When a room that hasn't been used is free from. No item starts earlier.
pub const earliest: i128 = Int.min_value()

// There's a low room for each pick, so one of them is always free.
pub fn Occupancy.new(pick_count: Size) -> Occupancy {
  claim result.low.size == pick_count and result.low_used() == 0
  claim every room: Int { result.until(room) == earliest }

  Occupancy { low: List.filled(pick_count, earliest), high: Map() }
}

pub fn Occupancy.free_from(self, room: Room) -> i128 {
  claim result == @until(room)

  if room < @low.size { @low[room] } else { @high.get(room) else earliest }
}

pub fn Occupancy.lowest_free(self, time: Int) -> Size {
  proved require @low_used() < @low.size
  claim @until(result) <= time and every room in 0..result { @until(room) > time }

  var room: Size = 0
  while @low[room] > time {
    invariant room < @low.size and every lower in 0..room { @low[lower] > time }
    decreases @low.size - room

    room += 1
  }

  room
}

pub fn Occupancy.book(edit self, room: Room, until: i128) {
  claim @low.size == old @low.size and @low_used() <= (old self).low_used() + 1
  claim every other: Int {
    @until(other) == if other == room { until } else { (old self).until(other) }
  }

  if room < @low.size { @low[room] = until } else { @high[room] = until }
}

// The claims above are written in terms of these definitions.

pub spec fn Occupancy.until(self, room: Int) -> Int {
  opaque
  if room < 0 or room > Int.max_value() { return earliest }
  @low.get(room) else @high.get(room) else earliest
}

pub spec fn Occupancy.low_used(self) -> Int { @low.count(free_from => free_from > earliest) }
