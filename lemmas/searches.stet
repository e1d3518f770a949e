// Why the moves that a search finds make room for a stop, and why there's no cheaper way.

part of searches

proof fn all_are_visited(search: Search, position: Size) {
  require search.is_indexed(), position < search.slots.size, search.visits.size == search.slots.size
  claim search.knows(position)

  pigeonhole_in_range(search.visits, visit => visit.to, 0, search.slots.size)
}

// Whether the moves after visit `slot` have been made, and those up to it are still open.
pub spec fn Search.is_partway(self, venue: Venue, plan: Plan, wanted: Size, slot: Int) -> Bool {
  require 0 <= slot < @visits.size

  plans.is_short(venue, plan, @visits[slot].to, wanted)
    and every earlier in 0..=slot { is_open(venue, plan, 0, @visits[earlier].move) }
}

proof fn one_move_back(
  search: Search,
  venue: Venue,
  before: Plan,
  after: Plan,
  wanted: Size,
  slot: Int,
) {
  require leads_forward(venue.stops),
    search.is_linked(venue.stops, wanted),
    0 <= slot < search.visits.size

  stops = venue.stops
  move = search.visits[slot].move

  require search.is_partway(venue, before, wanted, slot), plans.is_after(after, before, move)

  claim value(stops, after.is_taken) == value(stops, before.is_taken) - given_up(stops, move)
  claim search.explains(venue, before, after)
  claim if slot == 0 {
    is_whole(venue, after) and after.is_taken[wanted]
  } else {
    search.is_partway(venue, after, wanted, search.slots[move.tail(stops)])
  }

  plans.move_shifts_shortage(venue, before, after, wanted, move)
}

// The rents cancel out, apart from those at the two ends.
pub proof fn cost_is_given_up(search: Search, venue: Venue, rents: [Int], wanted: Size, slot: Int) {
  stops = venue.stops

  require leads_forward(stops), rents.size == stops.size + 1, wanted < stops.size
  require search.is_linked(stops, wanted),
    search.has_true_costs(stops, rents),
    0 <= slot < search.visits.size

  visit = search.visits[slot]

  decreases slot

  claim visit.cost == search.given_up_to(venue, slot) + rents[visit.to] - rents[wanted]

  if slot > 0 {
    cost_is_given_up(search, venue, rents, wanted, search.slots[visit.move.tail(stops)])
  }
}

// The moves that are left would make a feasible set, though a search for a loss never makes them.
pub proof fn moves_would_work(search: Search, venue: Venue, plan: Plan, wanted: Size, slot: Int) {
  stops = venue.stops

  require leads_forward(stops), search.is_linked(stops, wanted), 0 <= slot < search.visits.size
  require search.is_partway(venue, plan, wanted, slot)
  decreases slot

  claim plans.can_take(
    stops,
    venue.rooms,
    wanted,
    value(stops, plan.is_taken) - search.given_up_to(venue, slot),
  )

  move = search.visits[slot].move
  after = plans.after(plan, move)
  one_move_back(search, venue, plan, after, wanted, slot)
  if slot > 0 {
    moves_would_work(search, venue, after, wanted, search.slots[move.tail(stops)])
  }
}

// With the rents raised by the savings, no open move costs less than 0, and adding the stop costs
// at least `cap`.
pub proof fn no_way_is_cheaper(
  search: Search,
  venue: Venue,
  plan: Plan,
  rents: [Int],
  wanted: Size,
  first: Size,
  cap: Int,
) {
  stops = venue.stops

  require leads_forward(stops), is_whole(venue, plan), rents.size == stops.size + 1
  require search.is_linked(stops, wanted), search.has_true_costs(stops, rents)
  require search.misses_nothing(venue, plan, rents, wanted, first, cap), not plan.is_taken[wanted]

  claim plans.costs_at_least(venue, plan, wanted, first, cap)

  raised = range_list(0, rents.size).map(at => (rents.get(at) else 0) + search.saving(cap, at))
  prove every other: Rival {
    if is_way_to_add(venue, plan, wanted, first, other.is_taken) {
      value(stops, other.is_taken) <= value(stops, plan.is_taken) - cap
    }
  } by {
    plans.rents_limit_value(venue, plan, raised, first, wanted, other.is_taken)
  }
}
