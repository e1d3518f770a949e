// Why an offer keeps the plan the best, why the second offers settle ties, and why a search gives
// a loss.

part of offers

// Whether the earlier stops stayed, no value was lost, and stop `at` is only left out if it would
// lose some.
spec fn is_after_offer(venue: Venue, before: Plan, after: Plan, at: Size) -> Bool {
  (every earlier in 0..at {
    takes(after.is_taken, earlier) == takes(before.is_taken, earlier)
  })
    and value(venue.stops, after.is_taken) >= value(venue.stops, before.is_taken)
    and (takes(after.is_taken, at) or plans.costs_at_least(venue, before, at, at + 1, 1))
}

proof fn one_more_tie_is_won(venue: Venue, before: Plan, after: Plan, at: Size) {
  stops = venue.stops

  require wins_ties_before(stops, venue.rooms, before.is_taken, at),
    is_after_offer(venue, before, after, at)

  claim wins_ties_before(stops, venue.rooms, after.is_taken, at + 1)
}

proof fn earlier_stops_stay(search: Search, venue: Venue, before: Plan, after: Plan, at: Size) {
  require at < venue.stops.size, is_whole(venue, before), is_whole(venue, after)
  require search.is_tree(venue, before, at, at + 1), search.explains(venue, before, after)
  claim every earlier in 0..at { after.is_taken[earlier] == before.is_taken[earlier] } by {
    move = Move { kind: if after.is_taken[earlier] { :drop } else { :add }, at: earlier }
    prove every visit in search.visits { not plans.undoes(move, visit.move) }
    prove is_open(venue, before, 0, move) or not is_open(venue, after, 0, move)
  }
}

proof fn search_gives_loss(
  search: Search,
  venue: Venue,
  plan: Plan,
  rents: [Int],
  at: Size,
  loss: Total?,
) {
  stops = venue.stops
  most = value(stops, plan.is_taken)

  require leads_forward(stops), rents.size == stops.size + 1, at < stops.size
  require is_whole(venue, plan), not plan.is_taken[at]
  require search.is_tree(venue, plan, at, 0), search.has_true_costs(stops, rents)
  require search.misses_nothing(venue, plan, rents, at, 0, loss else (no_limit + 1))
  require if loss is some(lost) {
    search.visits.last() is some(last) and last.to == at and last.cost == lost
  }

  claim is_stop_loss(stops, venue.rooms, most, at, loss)

  searches.no_way_is_cheaper(search, venue, plan, rents, at, 0, loss else (no_limit + 1))
  prove every other: Rival {
    if is_feasible(stops, venue.rooms, other.is_taken) and takes(other.is_taken, at) {
      loss is some(lost) and value(stops, other.is_taken) <= most - lost
    }
  } by {
    // No set could fall short by more than the limit, so if the search gave up, there's no such
    // set.
    plans.value_is_bounded(stops, plan.is_taken)
    plans.value_is_bounded(stops, other.is_taken)
  }

  if loss is not none {
    searches.cost_is_given_up(search, venue, rents, at, search.visits.size - 1)
    searches.moves_would_work(search, venue, plan, at, search.visits.size - 1)
  }
}
