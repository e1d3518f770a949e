// Finds the best clash-free set, as the best route past a row of stops.
//
// Each item is a stop, in time order. At a stop, a route either skips the item and moves on by one,
// or takes it and jumps over the later items that it clashes with.

// A sum of values. It's wide enough that no list of items can overflow it.
pub type Total = i128

// A stop is barred if taking it would jump over a required one.
pub type Freedom = optional | required | barred

pub data Stop {
  value: Int,
  next: Size,  // Where a route lands after it takes this stop.
  freedom: Freedom,
}

// Returns the most that a route can gain from each position to the end, including the end itself.
pub fn best_ahead(stops: [Stop]) -> List<Total> {
  var ahead = List<Total>.filled(stops.size + 1, 0)
  for at, stop in reverse stops {
    taking = stop.value + ahead[stop.next]
    skipping = ahead[at + 1]
    ahead[at] = match stop.freedom {
      :optional => max(taking, skipping)
      :required => taking
      :barred => skipping
    }
  }

  ahead
}

// Returns the stops that a best route takes. Where taking and skipping tie, it takes.
pub fn best_route(stops: [Stop], ahead: [Total]) -> List<Size> {
  var route = List<Size>(), at: Size = 0
  while at < stops.size {
    stop = stops[at]
    if stop.freedom is not :barred and ahead[at] == stop.value + ahead[stop.next] {
      route.push(at)
      at = stop.next
    } else {
      at += 1
    }
  }

  route
}

// Returns, for each stop, how far the best route that takes it falls short of the best of all, or
// none if no route takes it.
pub fn losses(stops: [Stop], ahead: [Total]) -> List<Total?> {
  behind = best_behind(stops)
  List.filled_by(stops.size, at => {
    stop = stops[at]
    if stop.freedom is not :barred and behind[at] is some(gained) {
      some(ahead[0] - (gained + stop.value + ahead[stop.next]))
    } else {
      none
    }
  })
}

// Returns the most that a route can have gained when it lands on each position. That's none for a
// position that a required stop jumps over.
fn best_behind(stops: [Stop]) -> List<Total?> {
  var behind = List<Total?>.filled(stops.size + 1, none)
  behind[0] = 0
  for at, stop in stops {
    gained = behind[at] else continue
    if stop.freedom is not :required { raise(edit behind[at + 1], gained) }
    if stop.freedom is not :barred { raise(edit behind[stop.next], gained + stop.value) }
  }

  behind
}

fn raise(edit best: Total?, gained: Total) { best = max(best else gained, gained) }
