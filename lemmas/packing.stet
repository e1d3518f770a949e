// Why an offer keeps the plan the best, why the second offers settle ties, why a search gives a
// loss, and why stops that all fit need none of that.

part of packing

// Whether the earlier stops stayed, no value was lost, and stop `at` is only left out if it would
// lose some.
spec fn is_after_offer(venue: Venue, before: Plan, after: Plan, at: Size) -> Bool {
  (every earlier in 0..at {
    takes(after.is_taken, earlier) == takes(before.is_taken, earlier)
  })
    and value(venue.stops, after.is_taken) >= value(venue.stops, before.is_taken)
    and (takes(after.is_taken, at) or plans.costs_at_least(venue, before, at, at + 1, 1))
}

proof fn one_more_tie_is_won(venue: Venue, before: Plan, after: Plan, at: Size) {
  stops = venue.stops

  require wins_ties_before(stops, venue.rooms, before.is_taken, at),
    is_after_offer(venue, before, after, at)

  claim wins_ties_before(stops, venue.rooms, after.is_taken, at + 1)
}

proof fn earlier_stops_stay(search: Search, venue: Venue, before: Plan, after: Plan, at: Size) {
  require at < venue.stops.size, is_whole(venue, before), is_whole(venue, after)
  require search.is_tree(venue, before, at, at + 1), search.explains(venue, before, after)
  claim every earlier in 0..at { after.is_taken[earlier] == before.is_taken[earlier] } by {
    move = Move { kind: if after.is_taken[earlier] { :drop } else { :add }, at: earlier }
    prove every visit in search.visits { not plans.undoes(move, visit.move) }
    prove is_open(venue, before, 0, move) or not is_open(venue, after, 0, move)
  }
}

proof fn search_gives_loss(
  search: Search,
  venue: Venue,
  plan: Plan,
  rents: [Int],
  at: Size,
  loss: Total?,
) {
  stops = venue.stops
  most = value(stops, plan.is_taken)

  require leads_forward(stops), rents.size == stops.size + 1, at < stops.size
  require is_whole(venue, plan), not plan.is_taken[at]
  require search.is_tree(venue, plan, at, 0), search.has_true_costs(stops, rents)
  require search.misses_nothing(venue, plan, rents, at, 0, loss else (no_limit + 1))
  require if loss is some(lost) {
    search.visits.last() is some(last) and last.to == at and last.cost == lost
  }

  claim is_stop_loss(stops, venue.rooms, most, at, loss)

  searches.no_way_is_cheaper(search, venue, plan, rents, at, 0, loss else (no_limit + 1))
  prove every other: Rival {
    if is_feasible(stops, venue.rooms, other.is_taken) and takes(other.is_taken, at) {
      loss is some(lost) and value(stops, other.is_taken) <= most - lost
    }
  } by {
    // No set could fall short by more than the limit, so if the search gave up, there's no such
    // set.
    plans.value_is_bounded(stops, plan.is_taken)
    plans.value_is_bounded(stops, other.is_taken)
  }

  if loss is not none {
    searches.cost_is_given_up(search, venue, rents, at, search.visits.size - 1)
    searches.moves_would_work(search, venue, plan, at, search.visits.size - 1)
  }
}

spec fn leaves_out_costs(stops: [Stop], is_taken: [Bool]) -> Bool {
  is_taken.size == stops.size and every at, stop in stops {
    is_taken[at] == (stop.value >= 0 or stop.freedom is :required)
  }
}

proof fn no_stop_does_better(stops: [Stop], rooms: Int, ours: [Bool], other: [Bool], count: Int) {
  require leaves_out_costs(stops, ours), is_feasible(stops, rooms, other), 0 <= count <= stops.size
  claim value_among(stops, other, count) <= value_among(stops, ours, count)

  if count > 0 { no_stop_does_better(stops, rooms, ours, other, count - 1) }
}

proof fn fewer_stops_fit(stops: [Stop], rooms: Int, all: [Bool], fewer: [Bool]) {
  require is_feasible(stops, rooms, all), every is_in in all { is_in }, fewer.size == stops.size
  claim every at in 0..stops.size { load(stops, fewer, at) <= rooms }
}

proof fn only_costs_are_left_out(stops: [Stop], rooms: Int, all: [Bool], found: Packing) {
  ours = found.is_taken

  require is_feasible(stops, rooms, all), every is_in in all { is_in }
  require leaves_out_costs(stops, ours), found.losses.size == stops.size
  require every at, loss in found.losses { loss is some(lost) and lost == -stops[at].value }

  claim is_best_packing(stops, rooms, ours, found.losses)

  most = value(stops, ours)
  fewer_stops_fit(stops, rooms, all, ours)
  prove every other: Rival {
    if is_feasible(stops, rooms, other.is_taken) { value(stops, other.is_taken) <= most }
  } by {
    no_stop_does_better(stops, rooms, ours, other.is_taken, stops.size)
  }

  prove every other: Rival {
    every at, stop in stops {
      if is_feasible(stops, rooms, other.is_taken) and takes(other.is_taken, at) and not ours[at] {
        value(stops, other.is_taken) <= most + stop.value
      }
    }
  }

  prove every at, stop in stops {
    if not ours[at] { plans.can_take(stops, rooms, at, most + stop.value) }
  } by {
    insisting = Rival { is_taken: ours.with_item_at(at, true) }
    fewer_stops_fit(stops, rooms, all, insisting.is_taken)
  }
}
