// Finds the best clash-free set, as the best route past a row of stops.
//
// Each item is a stop, in time order. At a stop, a route either skips the item and moves on by one,
// or takes it and jumps over the later items that it clashes with.

// A sum of values. It's wide enough that no list of items can overflow it.
pub type Total = i128

pub data Stop {
  value: Int,
  next: Size,  // Where a route lands after it takes this stop.
}

// Returns the most that a route can gain from each position to the end, including the end itself.
pub fn best_ahead(stops: [Stop]) -> List<Total> {
  var ahead = List<Total>.filled(stops.size + 1, 0)
  for at, stop in reverse stops {
    ahead[at] = max(stop.value + ahead[stop.next], ahead[at + 1])
  }

  ahead
}

// Returns the stops that a best route takes. Where taking and skipping tie, it takes.
pub fn best_route(stops: [Stop], ahead: [Total]) -> List<Size> {
  var route = List<Size>(), at: Size = 0
  while at < stops.size {
    stop = stops[at]
    if ahead[at] == stop.value + ahead[stop.next] {
      route.push(at)
      at = stop.next
    } else {
      at += 1
    }
  }

  route
}
