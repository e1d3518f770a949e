// Why the two tables describe the best routes.

part of routes

// Whether `total` is small enough to be a sum of `count` Ints, which is why nothing overflows.
spec fn is_sum_of(total: Int, count: Int) -> Bool {
  -count * (1 << 63) <= total <= count * (1 << 63)
}

spec fn best_move(stop: Stop, after_taking: Int, after_skipping: Int) -> Int {
  match stop.freedom {
    :optional => max(stop.value + after_taking, after_skipping)
    :required => stop.value + after_taking
    :barred => after_skipping
  }
}

pub spec fn is_best_ahead(stops: [Stop], ahead: [Total]) -> Bool {
  leads_forward(stops)
    and ahead.size == stops.size + 1
    and ahead[stops.size] == 0
    and (every most in ahead { is_sum_of(most, stops.size) })
    and every at, stop in stops {
      ahead[at] == best_move(stop, ahead[stop.next], ahead[at + 1])
    }
}

proof fn one_more_move(stops: [Stop], taken: [Int], at: Int) {
  require is_row(stops), 0 <= at < stops.size, is_route(stops, taken, 0, at)
  claim if stops[at].freedom is not :required { is_route(stops, taken, 0, at + 1) }
  claim if stops[at].freedom is not :barred { is_route(stops, taken + [at], 0, stops[at].next) }
  claim gain(stops, taken + [at]) == gain(stops, taken) + stops[at].value
}

proof fn first_move(stops: [Stop], taken: [Int], from: Int) {
  require is_row(stops), 0 <= from < stops.size, is_route(stops, taken, from, stops.size)
  claim if taken.size > 0 and taken[0] == from {
    stops[from].freedom is not :barred
      and is_route(stops, taken[1..], stops[from].next, stops.size)
      and gain(stops, taken) == stops[from].value + gain(stops, taken[1..])
  } else {
    stops[from].freedom is not :required
      and is_route(stops, taken, from + 1, stops.size)
      and not taken.has(from)
  }
}

pub proof fn no_route_beats_ahead(stops: [Stop], ahead: [Total], taken: [Int], from: Int) {
  require is_row(stops), is_best_ahead(stops, ahead)
  require 0 <= from <= stops.size, is_route(stops, taken, from, stops.size)
  decreases stops.size - from
  claim gain(stops, taken) <= ahead[from]

  if from == stops.size {
    prove taken.size == 0
    return
  }

  first_move(stops, taken, from)
  if taken.size > 0 and taken[0] == from {
    no_route_beats_ahead(stops, ahead, taken[1..], stops[from].next)
  } else {
    no_route_beats_ahead(stops, ahead, taken, from + 1)
  }
}
