// Finds the cheapest way to make room in a plan for one more stop, by Dijkstra's algorithm.

import ./plans { Move, Plan, Venue }
import ./routes { Gain, Total }

// A position that the search has reached, the last move on the way, and what all the moves cost.
pub data Visit { to: Size, move: Move, cost: Total }

// One of these serves for many searches, so that each takes time only for the positions it visits.
pub data Search {
  visits: List<Visit>,  // The latest search's visits, cheapest first.
  slots: List<Size>,    // Where each visited position is in `visits`. Other entries are stale.
}

pub fn Search.new(venue: Venue) -> Search {
  Search { visits: [], slots: List<Size>.filled(venue.stops.size + 1, 0) }
}

// Returns the least value that the plan has to give up to take stop `wanted`, without changing any
// other stop before position `first`. Returns none if it can't be done for `limit` or less.
pub fn Search.run(
  edit self,
  venue: Venue,
  plan: Plan,
  rents: [Gain],
  wanted: Size,
  first: Size,
  limit: Total,
) -> Total? {
  stops = venue.stops
  @visits.clear()
  adding = Move { kind: :add, at: wanted }
  start = Visit { to: adding.to(stops), move: adding, cost: adding.cost(stops, rents) }
  if start.cost > limit { return none }

  var queue = Heap<Visit>()
  queue.push(start, is_sooner)
  while queue.pop(is_sooner) is some(visit) {
    if @has_visited(visit.to) { continue }
    @slots[visit.to] = @visits.size
    @visits.push(visit)
    if visit.to == wanted { return visit.cost }

    for move in venue.moves[visit.to] {
      to = move.to(stops)
      if @has_visited(to) or not plan.allows(venue, first, move) { continue }
      cost = visit.cost + move.cost(stops, rents)
      if cost <= limit { queue.push(Visit { to, move, cost }, is_sooner) }
    }
  }

  none
}

// Makes the moves that the latest search found.
pub fn Search.make_moves(self, venue: Venue, edit plan: Plan) {
  var slot = @visits.size - 1
  loop {
    move = @visits[slot].move
    plan.make(move)
    if slot == 0 { return }
    slot = @slots[move.from(venue.stops)]
  }
}

fn Search.has_visited(self, position: Size) -> Bool {
  @visits.get(@slots[position]) is some(visit) and visit.to == position
}

// A tie goes to the earlier position, which heads straight for the stop while a room stands free.
fn is_sooner(a: Visit, b: Visit) -> Bool { a.cost < b.cost or (a.cost == b.cost and a.to < b.to) }
