// Why an offer keeps the plan the best, why the second offers settle ties, and why a search gives a
// loss.

part of packing

// Whether the earlier stops stayed, no value was lost, and stop `at` is only left out if it would
// lose some.
spec fn is_after_offer(venue: Venue, before: Plan, after: Plan, at: Size) -> Bool {
  (every earlier in 0..at {
    takes(after.is_taken, earlier) == takes(before.is_taken, earlier)
  })
    and value(venue.stops, after.is_taken) >= value(venue.stops, before.is_taken)
    and (takes(after.is_taken, at) or plans.costs_at_least(venue, before, at, at + 1, 1))
}

proof fn one_more_tie_is_won(venue: Venue, before: Plan, after: Plan, at: Size) {
  stops = venue.stops

  require wins_ties_before(stops, venue.rooms, before.is_taken, at),
    is_after_offer(venue, before, after, at)

  claim wins_ties_before(stops, venue.rooms, after.is_taken, at + 1)

  prove every other: Rival {
    if is_feasible(stops, venue.rooms, other.is_taken)
        and value(stops, other.is_taken) >= value(stops, after.is_taken) {
      differs_first(after.is_taken, other.is_taken, at + 1)
    }
  } by {
    prove differs_first(before.is_taken, other.is_taken, at)
    prove takes(after.is_taken, at)
      or not plans.is_way_to_add(venue, before, at, at + 1, other.is_taken)
  }
}

proof fn lower_cap(
  search: Search,
  venue: Venue,
  plan: Plan,
  rents: [Int],
  at: Size,
  cap: Int,
  lower: Int,
) {
  require at < venue.stops.size,
    is_priced(venue, plan, rents, at + 1),
    search.misses_nothing(venue, plan, rents, at, at + 1, cap)
  require lower <= cap, every visit in search.visits { visit.cost <= lower }
  claim search.misses_nothing(venue, plan, rents, at, at + 1, lower)
}

proof fn earlier_stops_stay(search: Search, venue: Venue, before: Plan, after: Plan, at: Size) {
  require at < venue.stops.size, is_whole(venue, before), is_whole(venue, after)
  require search.is_tree(venue, before, at, at + 1), search.explains(venue, before, after)
  claim every earlier in 0..at { after.is_taken[earlier] == before.is_taken[earlier] } by {
    move = Move { kind: if after.is_taken[earlier] { :drop } else { :add }, at: earlier }
    prove every visit in search.visits { not plans.undoes(move, visit.move) }
    prove is_open(venue, before, 0, move) or not is_open(venue, after, 0, move)
  }
}

proof fn stays_priced(
  search: Search,
  venue: Venue,
  before: Plan,
  after: Plan,
  rents: [Int],
  raised: [Int],
  at: Size,
  cap: Int,
) {
  stops = venue.stops

  require leads_forward(stops),
    at < stops.size,
    cap <= 0,
    is_whole(venue, before),
    not before.is_taken[at]
  require search.is_linked(stops, at),
    search.has_true_costs(stops, rents),
    search.explains(venue, before, after)
  require search.misses_nothing(venue, before, rents, at, at + 1, cap),
    cap == 0 or takes(after.is_taken, at)
  require raised.size == rents.size, rents.size == stops.size + 1
  require every k, rent in raised { rent == rents[k] + search.saving(cap, k) }

  claim is_priced(venue, after, raised, at)
  claim if is_priced(venue, before, rents, 0) { is_priced(venue, after, raised, 0) }

  // Each move that was found now costs 0 at most, so the move that undoes it costs at least 0.
  prove every visit in search.visits { cost_at(stops, raised, visit.move) <= 0 }
  prove every move: Move {
    if is_open(venue, after, 0, move) and not is_open(venue, before, 0, move) {
      cost_at(stops, raised, move) >= 0
    }
  }

  prove is_priced(venue, before, raised, at + 1)
  adding = Move { kind: :add, at }
  prove cost_at(stops, raised, adding) >= cap

  // If the plan was already the best of all, then nothing was saved.
  if is_priced(venue, before, rents, 0) {
    prove cost_at(stops, rents, adding) >= 0
    prove every k in 0..rents.size { search.saving(cap, k) == 0 }
    prove raised == rents
  }
}

proof fn search_gives_loss(
  search: Search,
  venue: Venue,
  plan: Plan,
  rents: [Int],
  at: Size,
  loss: Total?,
) {
  stops = venue.stops
  most = value(stops, plan.is_taken)

  require leads_forward(stops), rents.size == stops.size + 1, at < stops.size
  require is_whole(venue, plan), not plan.is_taken[at]
  require search.is_tree(venue, plan, at, 0), search.has_true_costs(stops, rents)
  require search.misses_nothing(venue, plan, rents, at, 0, loss else (no_limit + 1))
  require if loss is some(lost) {
    search.visits.last() is some(last) and last.to == at and last.cost == lost
  }

  claim is_stop_loss(stops, venue.rooms, most, at, loss)

  searches.no_way_is_cheaper(search, venue, plan, rents, at, 0, loss else (no_limit + 1))
  prove every other: Rival {
    if is_feasible(stops, venue.rooms, other.is_taken) and takes(other.is_taken, at) {
      loss is some(lost) and value(stops, other.is_taken) <= most - lost
    }
  } by {
    prove plans.is_way_to_add(venue, plan, at, 0, other.is_taken)

    // No set could fall short by more than the limit, so if the search gave up, there's no such
    // set.
    plans.value_is_bounded(stops, plan.is_taken)
    plans.value_is_bounded(stops, other.is_taken)
  }

  if loss is not none {
    searches.cost_is_given_up(search, venue, rents, at, search.visits.size - 1)
    searches.moves_would_work(search, venue, plan, at, search.visits.size - 1)
  }
}
