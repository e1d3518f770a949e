// Packs stops that compete for the rooms, by offering each one a place in turn.
//
// It keeps a rent for each position, which is 0 unless every room is in use there. An optional stop
// is taken if it's worth more than the rent for all that it covers, and left out if it's worth
// less. No other set that fits can then be worth more.

part lemmas/offers

import ./crowds { takes }
import ./packing { Packing, are_losses, is_best_packing, is_stop_loss, wins_ties_before }
import ./plans {
  Move, Plan, Rival, Venue, is_feasible, is_open, is_priced, is_venue, is_whole, value,
}
import ./rows { Gain, Stop, Total, leads_forward, required }
import ./searches { Search, no_limit }

// An offer is taken if it gives up no value, so that the stop that's offered wins a tie.
const offer_limit: Total = 0

// An offer raises a rent by no more than its stop's value, which is an Int.
const max_rise: Total = 1 << 63

// This is half the largest Gain, so one more rise can't overflow. No rent gets this high, since a
// list has at most 2^48 stops, and each is offered twice.
const max_rent: Total = 1 << 118

pub fn pack(stops: [Stop], rooms: Int) -> Packing {
  proved require leads_forward(stops), is_feasible(stops, rooms, required(stops))
  claim is_best_packing(stops, rooms, result.is_taken, result.losses)

  venue = Venue(stops, rooms)
  is_required = rows.mark_required(stops)
  var plan = Plan { loads: crowds.loads(stops, is_required), is_taken: is_required }
  var rents = List<Gain>.filled(stops.size + 1, 0), search = Search(venue)

  // After each offer, the plan is the best that has no optional stop before that one.
  for at in reverse 0..stops.size {
    // The rents account for every stop that's been offered, and the others are as they began.
    invariant is_whole(venue, plan) and is_priced(venue, plan, rents, at)
    invariant every earlier in 0..at {
      plan.is_taken[earlier] == (stops[earlier].freedom is :required)
    }

    invariant every rent in rents { rent <= (stops.size - at) * max_rise }

    offer(venue, at, edit plan, edit rents, edit search)
  }

  // Offering them all again gains nothing, but lets the earlier stops win their ties.
  for at in 0..stops.size {
    // An offer only changes later stops, so a tie that's been won stays won.
    invariant wins_ties_before(stops, rooms, plan.is_taken, at)
    invariant is_whole(venue, plan) and is_priced(venue, plan, rents, 0)
    invariant every rent in rents { rent <= (stops.size + at) * max_rise }

    spec before = plan
    offer(venue, at, edit plan, edit rents, edit search)
    proof one_more_tie_is_won(venue, before, plan, at)
  }

  proof plans.priced_plan_is_best(venue, plan, rents)
  Packing { losses: losses(venue, plan, rents), is_taken: plan.is_taken }
}

// Takes stop `at`, if changes to the later stops can make room for it without losing any value.
fn offer(venue: Venue, at: Size, edit plan: Plan, edit rents: [Gain], edit search: Search) {
  proved require is_venue(venue), at < venue.stops.size, search.slots.size == venue.stops.size + 1
  proved require is_whole(venue, plan), is_priced(venue, plan, rents, at + 1)
  proved require every rent in rents { rent <= max_rent }
  claim is_whole(venue, plan) and search.slots.size == venue.stops.size + 1
  claim is_after_offer(venue, old plan, plan, at)
  claim if not (old plan).is_taken[at] or venue.stops[at].freedom is :required {
    is_priced(venue, plan, rents, at)
  }

  claim if is_priced(venue, old plan, old rents, 0) { is_priced(venue, plan, rents, 0) }
  claim every k, rent in rents { rent <= (old rents)[k] + max_rise }

  if plan.is_taken[at] { return }
  cost = search.run(venue, plan, rents, at, first: at + 1, limit: offer_limit)

  // Costs are whole numbers, so if the search gave up, every way costs at least 1 over its limit.
  proof searches.no_way_is_cheaper(
    search,
    venue,
    plan,
    rents,
    at,
    at + 1,
    cost else (offer_limit + 1),
  )
  proof plans.rents_rise(venue, plan, rents, at + 1, at, venue.stops[at].next)
  if cost is not none {
    proof searches.cost_is_given_up(search, venue, rents, at, search.visits.size - 1)
    search.make_moves(venue, edit plan)
    proof earlier_stops_stay(search, venue, old plan, plan, at)
  }

  // A search visits every position that's cheaper than its answer, or than its limit if it gave up.
  raise_rents(search, cost else offer_limit, edit rents)
}

// Makes each move that the search found cost 0, so that undoing it later won't cost less than 0.
// `cap` is the cost at which the search stopped.
fn raise_rents(search: Search, cap: Total, edit rents: [Gain]) {
  proved require search.is_indexed(), search.slots.size == rents.size
  proved require every visit in search.visits { -max_rise <= visit.cost <= cap <= 0 }
  proved require every rent in rents { rent <= max_rent }
  claim every at, rent in rents { rent == (old rents)[at] + search.saving(cap, at) }

  for slot, visit in search.visits {
    invariant every at, rent in rents {
      rent == (old rents)[at] + if search.slots[at] < slot { search.saving(cap, at) } else { 0 }
    }

    rents[visit.to] += cap - visit.cost
  }
}

fn losses(venue: Venue, plan: Plan, rents: [Gain]) -> List<Total?> {
  proved require is_venue(venue), is_whole(venue, plan), is_priced(venue, plan, rents, 0)
  claim are_losses(venue.stops, venue.rooms, plan.is_taken, result)

  var found = List<Total?>.filled(venue.stops.size, 0), search = Search(venue)
  for at, is_taken in plan.is_taken {
    if is_taken { continue }
    found[at] = search.run(venue, plan, rents, at, first: 0, limit: no_limit)
    proof search_gives_loss(search, venue, plan, rents, at, found[at])
  }

  found
}
