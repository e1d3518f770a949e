// Finds the stops that are in a crowd: one more than there are rooms, all clashing with one
// another.
//
// A stop covers the positions from its own up to its `next`, and stops all clash with one another
// just if they cover some position together. So crowds are found by counting, and never listed.

import ./clashes
import ./routes { Stop }
import ./timeline { Item }

// Returns how many of the taken stops cover each position.
pub fn loads(stops: [Stop], is_taken: [Bool]) -> List<Int> {
  var found = List<Int>(), ending = List.filled(stops.size + 1, 0), covering = 0
  for at, stop in stops {
    if is_taken[at] {
      covering += 1
      ending[stop.next] += 1
    }

    found.push(covering)
    covering -= ending[at + 1]
  }

  found
}

// Returns the required stops that are in a crowd of them, grouped by the crowds that link them.
pub fn required_groups(stops: [Stop], rooms: Int) -> List<List<Size>> {
  is_required = stops.map(stop => stop.freedom is :required)
  ends = busy_ends(stops, is_required, rooms)

  // Once they're cut short, two stops clash just if they share a crowd, as they do in one room.
  cut_short = List.filled_by(stops.size, at => {
    is_crowded = is_required[at] and at < ends[at]
    Item { start: at, end: ends[at], value: 0, is_required: is_crowded }
  })

  clashes.groups(cut_short, List<Size>.filled_by(stops.size, at => at), 0)
}

// Returns, for each stop that isn't taken, the taken ones that it would be in a crowd with.
pub fn blockers(stops: [Stop], is_taken: [Bool], rooms: Int) -> List<List<Size>> {
  ends = busy_ends(stops, is_taken, rooms - 1)
  var found = List<List<Size>>(), earlier = List<Size>()
  for at, end in ends {
    if is_taken[at] {
      earlier.push(at)
      found.push([])
      continue
    }

    earlier.retain(other => at < ends[other])
    var blocking: List<Size> = if at < end { earlier } else { [] }
    for later in at..end {
      if is_taken[later] and later < ends[later] { blocking.push(later) }
    }

    found.push(blocking)
  }

  found
}

// A position is busy if more than `most` of the taken stops cover it. Returns where each stop would
// end if it were cut off after its last busy position. One that has none ends where it starts.
fn busy_ends(stops: [Stop], is_taken: [Bool], most: Int) -> List<Size> {
  var quiet_since: List<Size> = [0]
  for at, covering in loads(stops, is_taken) {
    quiet_since.push(if covering > most { at + 1 } else { quiet_since[at] })
  }

  List<Size>.filled_by(stops.size, at => max(at, quiet_since[stops[at].next]))
}
