// Finds the best clash-free set, as the best route past a row of stops.
//
// At a stop, a route either skips the item and moves on by one, or takes it and jumps to its
// `next`.

part lemmas/routes

import ./rows { Gain, Stop, Total, leads_forward }

// Bars each stop that would jump over a required one.
pub fn bar_jumps(edit stops: [Stop]) {
  proved require leads_forward(stops), every stop in stops { stop.freedom is not :barred }
  proved require every at, stop in stops {
    if stop.freedom is :required { not has_required(stops, at + 1, stop.next) }
  }

  claim is_row(stops)
  claim every at, stop in stops { is_same_but_for_bar(stop, (old stops)[at]) }

  var next_required = stops.size
  for at in reverse 0..stops.size {
    invariant every k, stop in stops { is_same_but_for_bar(stop, (old stops)[k]) }
    invariant at <= next_required <= stops.size
    invariant next_required == stops.size or (old stops)[next_required].freedom is :required
    invariant every k in at..next_required { (old stops)[k].freedom is not :required }

    if stops[at].freedom is :required {
      next_required = at
    } else if next_required < stops[at].next {
      stops[at].freedom = :barred
    }
  }
}

// Returns the most that a route can gain from each position to the end, including the end itself.
pub fn best_ahead(stops: [Stop]) -> List<Gain> {
  proved require leads_forward(stops)
  claim is_best_ahead(stops, result)

  var ahead = List<Gain>.filled(stops.size + 1, 0)
  for at, stop in reverse stops {
    invariant every k in at..=stops.size { is_sum_of(ahead[k], stops.size - k) }

    taking = stop.value + ahead[stop.next]
    skipping = ahead[at + 1]
    ahead[at] = match stop.freedom {
      :optional => max(taking, skipping)
      :required => taking
      :barred => skipping
    }
  }

  ahead
}

// Returns the stops that a best route takes. Where taking and skipping tie, it takes.
pub fn best_route(stops: [Stop], ahead: [Gain]) -> List<Size> {
  proved require is_row(stops), is_best_ahead(stops, ahead)
  claim is_route(stops, result, 0, stops.size) and gain(stops, result) == ahead[0]
  claim wins_route_ties(stops, result)

  // This passes every stop, even those that are jumped over, so that `stet add` can see it ends.
  var route = List<Size>(), landing: Size = 0
  for at, stop in stops {
    // The route so far is a legal one, and can still be finished as a best one.
    invariant at <= landing <= stops.size and is_route(stops, route, 0, landing)
    invariant gain(stops, route) + ahead[landing] == ahead[0]
    invariant route + eager_route(stops, ahead, landing) == eager_route(stops, ahead, 0)

    if at < landing { continue }
    if stop.freedom is not :barred and ahead[at] == stop.value + ahead[stop.next] {
      route.push(at)
      landing = stop.next
    } else {
      landing = at + 1
    }
  }

  proof eager_route_wins_ties(stops, ahead, route)
  route
}

// Returns, for each stop, how far the best route that takes it falls short of the best of all, or
// none if no route takes it.
pub fn losses(stops: [Stop], ahead: [Gain]) -> List<Total?> {
  proved require is_row(stops), is_best_ahead(stops, ahead)
  claim result.size == stops.size
  claim every at, loss in result { is_route_loss(stops, ahead[0], at, loss) }

  behind = best_behind(stops)
  var found = List<Total?>()
  for at, stop in stops {
    invariant found.size == at

    loss: Total? = if stop.freedom is not :barred and behind[at] is some(gained) {
      ahead[0] - (gained + stop.value + ahead[stop.next])
    } else {
      none
    }

    proof tables_give_loss(stops, ahead, behind, at, loss)
    found.push(loss)
  }

  found
}

// Returns the most that a route can have gained when it lands on each position. That's none for a
// position that a required stop jumps over.
fn best_behind(stops: [Stop]) -> List<Gain?> {
  proved require is_row(stops)
  claim is_best_behind(stops, result)

  var behind = List<Gain?>.filled(stops.size + 1, none)
  behind[0] = 0
  for at, stop in stops {
    // Each entry counts every move so far that lands on it, and some route really gains that much.
    invariant every k in 0..at {
      covers_moves(stops[k], behind[k], behind[stops[k].next], behind[k + 1])
    }

    invariant every k, best in behind {
      if best is some(most) { is_reached(stops, k, most) and is_sum_of(most, k) }
    }

    gained = behind[at] else continue
    proof reaches_further(stops, at, gained)
    if stop.freedom is not :required { raise(edit behind[at + 1], gained) }
    if stop.freedom is not :barred { raise(edit behind[stop.next], gained + stop.value) }
  }

  behind
}

fn raise(edit best: Gain?, gained: Gain) { best = max(best else gained, gained) }

// The claims above are written in terms of these definitions.

// Whether every jump goes forward, and just those that pass a required stop are barred.
pub spec fn is_row(stops: [Stop]) -> Bool {
  leads_forward(stops) and every at, stop in stops {
    (stop.freedom is :barred) == has_required(stops, at + 1, stop.next)
  }
}

pub spec fn has_required(stops: [Stop], from: Int, to: Int) -> Bool {
  opaque
  any at, stop in stops { from <= at < to and stop.freedom is :required }
}

spec fn is_same_but_for_bar(a: Stop, b: Stop) -> Bool {
  a.value == b.value and a.next == b.next and (a.freedom is :required) == (b.freedom is :required)
}

// Whether a route from position `from` to position `to` can take just these stops.
pub spec fn is_route(stops: [Stop], taken: [Int], from: Int, to: Int) -> Bool {
  opaque
  0 <= from <= to <= stops.size
    and (every at in taken { from <= at < to and stops[at].next <= to })
    and (every j in 0..taken.size {
      every i in 0..j { stops[taken[i]].next <= taken[j] }
    })
    and every at in from..to {
      if stops[at].freedom is :required { taken.has(at) }
    }
}

pub spec fn gain(stops: [Stop], taken: [Int]) -> Int {
  taken.sum(at => stops.get(at)?.value else 0)
}

pub spec data Route { taken: List<Int> }

// Whether `taken` has the earliest stop that it doesn't share with any other route that gains as
// much.
pub spec fn wins_route_ties(stops: [Stop], taken: [Int]) -> Bool {
  opaque
  every other: Route {
    if is_route(stops, other.taken, 0, stops.size)
        and gain(stops, other.taken) == gain(stops, taken) {
      parts_first(taken, other.taken)
    }
  }
}

// Whether each stop that only `other` takes comes after one that only `taken` does.
pub spec fn parts_first(taken: [Int], other: [Int]) -> Bool {
  every theirs in other {
    taken.has(theirs) or any ours in taken { ours < theirs and not other.has(ours) }
  }
}

// Whether the best whole route that takes stop `at` gains `best - loss`. None means that no route
// takes it.
pub spec fn is_route_loss(stops: [Stop], best: Int, at: Int, loss: Total?) -> Bool {
  opaque
  (every route: Route {
    if is_route(stops, route.taken, 0, stops.size) and route.taken.has(at) {
      loss is some(lost) and gain(stops, route.taken) <= best - lost
    }
  }) and if loss is some(lost) { has_route_through(stops, at, best - lost) } else { true }
}

pub spec fn has_route_through(stops: [Stop], at: Int, total: Int) -> Bool {
  opaque
  any route: Route {
    is_route(stops, route.taken, 0, stops.size)
      and route.taken.has(at)
      and gain(stops, route.taken) == total
  }
}
