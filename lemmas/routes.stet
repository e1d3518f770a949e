// Why the two tables describe the best routes.

part of routes

// Whether `total` is small enough to be a sum of `count` Ints, which is why nothing overflows.
spec fn is_sum_of(total: Int, count: Int) -> Bool {
  -count * (1 << 63) <= total <= count * (1 << 63)
}

spec fn best_move(stop: Stop, after_taking: Int, after_skipping: Int) -> Int {
  match stop.freedom {
    :optional => max(stop.value + after_taking, after_skipping)
    :required => stop.value + after_taking
    :barred => after_skipping
  }
}

pub spec fn is_best_ahead(stops: [Stop], ahead: [Total]) -> Bool {
  leads_forward(stops)
    and ahead.size == stops.size + 1
    and ahead[stops.size] == 0
    and (every most in ahead { is_sum_of(most, stops.size) })
    and every at, stop in stops {
      ahead[at] == best_move(stop, ahead[stop.next], ahead[at + 1])
    }
}

spec fn is_at_least(best: Total?, gained: Int) -> Bool { best is some(most) and most >= gained }

// Whether the entries where a stop's moves land count what those moves would have gained.
spec fn covers_moves(
  stop: Stop,
  here: Total?,
  after_taking: Total?,
  after_skipping: Total?,
) -> Bool {
  gained = here else return true
  (stop.freedom is :required or is_at_least(after_skipping, gained))
    and (stop.freedom is :barred or is_at_least(after_taking, gained + stop.value))
}

spec fn is_reached(stops: [Stop], to: Int, gained: Int) -> Bool {
  opaque
  any route: Route {
    is_route(stops, route.taken, 0, to) and gain(stops, route.taken) == gained
  }
}

spec fn is_best_behind(stops: [Stop], behind: [Total?]) -> Bool {
  leads_forward(stops)
    and behind.size == stops.size + 1
    and is_at_least(behind[0], 0)
    and (every at, stop in stops {
      covers_moves(stop, behind[at], behind[stop.next], behind[at + 1])
    })
    and every at, best in behind {
      if best is some(most) { is_reached(stops, at, most) and is_sum_of(most, at) }
    }
}

proof fn one_more_move(stops: [Stop], taken: [Int], at: Int) {
  require is_row(stops), 0 <= at < stops.size, is_route(stops, taken, 0, at)
  claim if stops[at].freedom is not :required { is_route(stops, taken, 0, at + 1) }
  claim if stops[at].freedom is not :barred { is_route(stops, taken + [at], 0, stops[at].next) }
  claim gain(stops, taken + [at]) == gain(stops, taken) + stops[at].value
}

proof fn first_move(stops: [Stop], taken: [Int], from: Int) {
  require is_row(stops), 0 <= from < stops.size, is_route(stops, taken, from, stops.size)
  claim if taken.size > 0 and taken[0] == from {
    stops[from].freedom is not :barred
      and is_route(stops, taken[1..], stops[from].next, stops.size)
      and gain(stops, taken) == stops[from].value + gain(stops, taken[1..])
  } else {
    stops[from].freedom is not :required
      and is_route(stops, taken, from + 1, stops.size)
      and not taken.has(from)
  }
}

pub proof fn no_route_beats_ahead(stops: [Stop], ahead: [Total], taken: [Int], from: Int) {
  require is_row(stops), is_best_ahead(stops, ahead)
  require 0 <= from <= stops.size, is_route(stops, taken, from, stops.size)
  decreases stops.size - from
  claim gain(stops, taken) <= ahead[from]

  if from == stops.size { return }

  if taken.size > 0 and taken[0] == from {
    no_route_beats_ahead(stops, ahead, taken[1..], stops[from].next)
  } else {
    no_route_beats_ahead(stops, ahead, taken, from + 1)
  }
}

// A route that has gained `gained` by position `from`, and goes on to take stop `at`, does no
// better than the tables say.
proof fn no_route_beats_tables(
  stops: [Stop],
  ahead: [Total],
  behind: [Total?],
  taken: [Int],
  from: Int,
  gained: Int,
  at: Int,
) {
  require is_row(stops), is_best_ahead(stops, ahead), is_best_behind(stops, behind)
  require 0 <= from <= stops.size, is_route(stops, taken, from, stops.size)
  require is_at_least(behind[from], gained), 0 <= at < stops.size, taken.has(at)
  decreases stops.size - from
  claim stops[at].freedom is not :barred
  claim is_at_least(
    behind[at],
    gained + gain(stops, taken) - stops[at].value - ahead[stops[at].next],
  )

  first_move(stops, taken, from)
  stop = stops[from]
  if from == at {
    no_route_beats_ahead(stops, ahead, taken[1..], stop.next)
  } else {
    if taken[0] == from {
      no_route_beats_tables(stops, ahead, behind, taken[1..], stop.next, gained + stop.value, at)
    } else {
      no_route_beats_tables(stops, ahead, behind, taken, from + 1, gained, at)
    }
  }
}

proof fn reaches_further(stops: [Stop], at: Int, gained: Int) {
  require is_row(stops), 0 <= at < stops.size, is_reached(stops, at, gained)

  stop = stops[at]
  goes_on = (stop.freedom is :required or is_reached(stops, at + 1, gained))
    and (stop.freedom is :barred or is_reached(stops, stop.next, gained + stop.value))
  claim goes_on

  prove every route: Route {
    if is_route(stops, route.taken, 0, at) and gain(stops, route.taken) == gained { goes_on }
  } by {
    one_more_move(stops, route.taken, at)
  }
}

// A route that has taken stop `at`, and got as far as `from`, can go on to gain all of
// `ahead[from]`.
proof fn can_finish(stops: [Stop], ahead: [Total], route: Route, from: Int, at: Int) {
  require is_row(stops), is_best_ahead(stops, ahead)
  require 0 <= from <= stops.size, is_route(stops, route.taken, 0, from), route.taken.has(at)
  decreases stops.size - from
  claim has_route_through(stops, at, gain(stops, route.taken) + ahead[from])

  if from == stops.size { return }
  stop = stops[from]
  if stop.freedom is not :barred and ahead[from] == stop.value + ahead[stop.next] {
    can_finish(stops, ahead, Route { taken: route.taken + [from] }, stop.next, at)
  } else {
    can_finish(stops, ahead, route, from + 1, at)
  }
}

proof fn tables_give_loss(stops: [Stop], ahead: [Total], behind: [Total?], at: Int, loss: Total?) {
  require is_row(stops), is_best_ahead(stops, ahead), is_best_behind(stops, behind)
  require 0 <= at < stops.size

  stop = stops[at]

  require if stop.freedom is not :barred and behind[at] is some(gained) {
    loss is some(lost) and lost == ahead[0] - (gained + stop.value + ahead[stop.next])
  } else {
    loss is none
  }

  claim is_route_loss(stops, ahead[0], at, loss)

  prove every route: Route {
    if is_route(stops, route.taken, 0, stops.size) and route.taken.has(at) {
      loss is some(lost) and gain(stops, route.taken) <= ahead[0] - lost
    }
  } by {
    no_route_beats_tables(stops, ahead, behind, route.taken, 0, 0, at)
  }

  if loss is some(lost) and behind[at] is some(gained) {
    prove every route: Route {
      if is_route(stops, route.taken, 0, at) and gain(stops, route.taken) == gained {
        has_route_through(stops, at, ahead[0] - lost)
      }
    } by {
      can_finish(stops, ahead, Route { taken: route.taken + [at] }, stop.next, at)
    }
  }
}

// The route from position `from` that takes a stop whenever that costs nothing.
spec fn eager_route(stops: [Stop], ahead: [Total], from: Int) -> [Int] {
  require is_best_ahead(stops, ahead), 0 <= from <= stops.size
  decreases stops.size - from
  claim every at in result { from <= at }

  stop = stops.get(from) else return []
  if stop.freedom is not :barred and ahead[from] == stop.value + ahead[stop.next] {
    [from] + eager_route(stops, ahead, stop.next)
  } else {
    eager_route(stops, ahead, from + 1)
  }
}

// Another best route can't take a stop that the eager one skips, so where the two first part, it's
// the eager one that takes.
proof fn eager_route_parts_first(stops: [Stop], ahead: [Total], other: [Int], from: Int) {
  require is_row(stops), is_best_ahead(stops, ahead), 0 <= from <= stops.size
  require is_route(stops, other, from, stops.size), gain(stops, other) == ahead[from]
  decreases stops.size - from
  claim parts_first(eager_route(stops, ahead, from), other)

  if from == stops.size { return }
  first_move(stops, other, from)
  stop = stops[from]
  if other.size > 0 and other[0] == from {
    no_route_beats_ahead(stops, ahead, other[1..], stop.next)
    eager_route_parts_first(stops, ahead, other[1..], stop.next)
  } else if stop.freedom is :barred or ahead[from] != stop.value + ahead[stop.next] {
    eager_route_parts_first(stops, ahead, other, from + 1)
  }
}

proof fn eager_route_wins_ties(stops: [Stop], ahead: [Total], taken: [Int]) {
  require is_row(stops), is_best_ahead(stops, ahead)
  require taken == eager_route(stops, ahead, 0), gain(stops, taken) == ahead[0]
  claim wins_route_ties(stops, taken)

  prove every other: Route {
    if is_route(stops, other.taken, 0, stops.size) and gain(stops, other.taken) == ahead[0] {
      parts_first(taken, other.taken)
    }
  } by {
    eager_route_parts_first(stops, ahead, other.taken, 0)
  }
}
