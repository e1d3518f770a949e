// Finds the best set of stops for several rooms, and what insisting on each other stop would cost.
//
// It keeps a rent for each position, which is 0 unless every room is in use there. An optional stop
// is taken if it's worth more than the rent for all that it covers, and left out if it's worth
// less. No other set that fits can then be worth more.

import ./crowds
import ./plans { Plan, Venue }
import ./routes { Gain, Stop, Total }
import ./searches { Search }

// This is more than any two sets can differ by.
const any_loss: Total = 1 << 121

pub data Packing {
  is_taken: List<Bool>,
  losses: List<Total?>,  // This is none for a stop that doesn't fit with the required ones.
}

// The required stops have to fit.
pub fn best(stops: [Stop], rooms: Int) -> Packing {
  venue = Venue(stops, rooms)
  is_required = stops.map(stop => stop.freedom is :required)
  var plan = Plan { loads: crowds.loads(stops, is_required), is_taken: is_required }
  var rents = List<Gain>.filled(stops.size + 1, 0), search = Search(venue)

  // After each offer, the plan is the best that has no optional stop before that one.
  for at in reverse 0..stops.size { offer(venue, at, edit plan, edit rents, edit search) }

  // Offering them all again gains nothing, but lets the earlier stops win their ties.
  for at in 0..stops.size { offer(venue, at, edit plan, edit rents, edit search) }

  var losses = List<Total?>()
  for at, is_taken in plan.is_taken {
    losses.push(
      if is_taken {
        0
      } else {
        search.run(venue, plan, rents, at, first: 0, limit: any_loss)
      }
    )
  }

  Packing { is_taken: plan.is_taken, losses }
}

// Takes stop `at`, if changes to the later stops can make room for it without losing any value.
fn offer(venue: Venue, at: Size, edit plan: Plan, edit rents: [Gain], edit search: Search) {
  if plan.is_taken[at] { return }
  cost = search.run(venue, plan, rents, at, first: at + 1, limit: 0)
  if cost is not none { search.make_moves(venue, edit plan) }

  // This makes each move on the way cost 0, so that undoing it later won't cost less than 0.
  for visit in search.visits { rents[visit.to] += (cost else 0) - visit.cost }
}
