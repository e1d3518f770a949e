// When each room comes free, as picks are given rooms in time order. That's kept as the position of
// the first pick that could use it.

// A room's number. A preferred one can be too large for a Size.
pub type Room = Int where it >= 0

// Most picks have low rooms, which are many times faster in a list than in a map. High ones are in
// a map so that the rooms between them cost nothing.
pub data Occupancy { low: List<Size>, high: Map<Room, Size> }

// There's a low room for each pick, so one of them is always free.
pub fn Occupancy.new(pick_count: Size) -> Occupancy {
  claim every room: Room { result.until(room) == 0 }

  Occupancy { low: List<Size>.filled(pick_count, 0), high: Map() }
}

pub fn Occupancy.free_from(self, room: Room) -> Size {
  claim result == @until(room)

  if room < @low.size { @low[room] } else { @high.get(room) else 0 }
}

pub fn Occupancy.book(edit self, room: Room, until: Size) {
  claim every other: Room {
    @until(other) == if other == room { until } else { (old self).until(other) }
  }

  if room < @low.size { @low[room] = until } else { @high[room] = until }
}

// The claims above are written in terms of this definition.

// If this took any Int, a program that says `must not panic` could no longer call `choose`.
pub spec fn Occupancy.until(self, room: Room) -> Int {
  opaque
  @low.get(room) else @high.get(room) else 0
}
