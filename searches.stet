// Finds the cheapest way to make room in a plan for one more stop, by Dijkstra's algorithm.

part lemmas/searches

import ./plans {
  Move, Plan, Rival, Venue, cost_at, given_up, is_open, is_priced, is_venue, is_way_to_add,
  is_whole, undoes, value,
}
import ./rows { Gain, Stop, Total, leads_forward }

// This is more than any two sets can differ by.
pub const no_limit: Total = 1 << 121

pub type Cost = Total where -no_limit <= it <= no_limit

// A position that the search has reached, the last move on the way, and what all the moves cost.
pub data Visit { to: Size, move: Move, cost: Cost }

// One of these serves for many searches, so that each takes time only for the positions it visits.
pub data Search {
  visits: List<Visit>,  // The latest search's visits, cheapest first.
  slots: List<Size>,    // Where each visited position is in `visits`. Other entries are stale.
}

pub fn Search.new(venue: Venue) -> Search {
  Search { visits: [], slots: List<Size>.filled(venue.stops.size + 1, 0) }
}

// Returns the least value that the plan has to give up to take stop `wanted`, without changing any
// other stop before position `first`. Returns none if it can't be done for `limit` or less.
pub fn Search.run(
  edit self,
  venue: Venue,
  plan: Plan,
  rents: [Gain],
  wanted: Size,
  first: Size,
  limit: Cost,
) -> Total? {
  proved require is_venue(venue), is_whole(venue, plan), is_priced(venue, plan, rents, first)
  proved require wanted < venue.stops.size, not plan.is_taken[wanted]
  proved require @slots.size == venue.stops.size + 1
  claim @is_tree(venue, plan, wanted, first) and @has_true_costs(venue.stops, rents)
  claim every visit in @visits { visit.cost <= limit }
  claim if result is some(cost) {
    @visits.last() is some(last) and last.to == wanted and last.cost == cost
  }

  claim @misses_nothing(venue, plan, rents, wanted, first, result else (limit + 1))

  @visits.clear()
  adding = Move { kind: :add, at: wanted }
  var visit = Visit {
    to: adding.to(venue.stops),
    move: adding,
    cost: adding.cost(venue.stops, rents),
  }

  if visit.cost > limit { return none }

  var queue = Heap<Visit>()
  @record(visit)

  // Each pass visits a new position, so this many are enough. `stet add` can see that a `for` ends.
  for pass in 0..venue.stops.size {
    invariant @is_tree(venue, plan, wanted, first)
    invariant @has_true_costs(venue.stops, rents)
    invariant @visits.size == pass + 1 and @visits[pass] == visit
    invariant every earlier in @visits { earlier.cost <= visit.cost <= limit }
    invariant visit.to == wanted or not @knows(wanted)
    invariant is_heap(queue.items(), sorts_before)
    invariant every next in queue.items() {
      @can_queue(venue, plan, rents, first, next) and visit.cost <= next.cost <= limit
    }

    invariant every move: Move {
      if is_open(venue, plan, first, move)
          and @knows(move.tail(venue.stops))
          and move.tail(venue.stops) != visit.to {
        @has_tried(venue.stops, rents, limit, queue.items(), move)
      }
    }

    if visit.to == wanted { return visit.cost }
    @queue_moves(venue, plan, rents, first, limit, visit, edit queue)
    visit = try @next_visit(edit queue)
    @record(visit)
  }

  proof all_are_visited(self, wanted)
  visit.cost
}

// Queues each open move from `from` that leads somewhere new, and stays within the limit.
fn Search.queue_moves(
  self,
  venue: Venue,
  plan: Plan,
  rents: [Gain],
  first: Size,
  limit: Cost,
  from: Visit,
  edit queue: Heap<Visit>,
) {
  proved require is_venue(venue), is_whole(venue, plan), is_priced(venue, plan, rents, first)
  proved require @slots.size == venue.stops.size + 1, is_heap(queue.items(), sorts_before)
  proved require @knows(from.to), @cost_to(from.to) == from.cost
  claim is_heap(queue.items(), sorts_before)
  claim every next in (old queue).items() { queue.items().has(next) }
  claim every next in queue.items() {
    (old queue).items().has(next)
      or (@can_queue(venue, plan, rents, first, next) and from.cost <= next.cost <= limit)
  }

  claim every move: Move {
    if is_open(venue, plan, first, move)
        and move.tail(venue.stops) == from.to
        and not @knows(move.head(venue.stops)) {
      @has_tried(venue.stops, rents, limit, queue.items(), move)
    }
  }

  for at, move in venue.moves[from.to] {
    invariant every done in venue.moves[from.to][..at] {
      if is_open(venue, plan, first, done) and not @knows(done.head(venue.stops)) {
        @has_tried(venue.stops, rents, limit, queue.items(), done)
      }
    }

    to = move.to(venue.stops)
    if @has_visited(to) or not plan.allows(venue, first, move) { continue }
    cost = from.cost + move.cost(venue.stops, rents)
    if cost <= limit { queue.push(Visit { to, move, cost }, is_sooner) }
  }
}

// Takes from the queue until it finds a position that hasn't been visited.
fn Search.next_visit(self, edit queue: Heap<Visit>) -> Visit? {
  proved require is_heap(queue.items(), sorts_before),
    every next in queue.items() { next.to < @slots.size }
  claim is_heap(queue.items(), sorts_before)
  claim every next in queue.items() { (old queue).items().has(next) }
  claim every next in (old queue).items() {
    @knows(next.to) or result == next or queue.items().has(next)
  }

  claim if result is some(visit) {
    (old queue).items().has(visit)
      and not @knows(visit.to)
      and every next in queue.items() { visit.cost <= next.cost }
  } else {
    queue.items().is_empty()
  }

  while queue.pop(is_sooner) is some(visit) {
    invariant is_heap(queue.items(), sorts_before)
    invariant every next in (old queue).items() { @knows(next.to) or queue.items().has(next) }
    decreases queue.size

    if not @has_visited(visit.to) { return visit }
  }

  none
}

fn Search.record(edit self, visit: Visit) {
  proved require @is_indexed(), visit.to < @slots.size, not @knows(visit.to)
  claim @is_indexed() and @visits == old @visits + [visit]
  claim @slots == (old @slots).with_item_at(visit.to, old @visits.size)
  claim @knows(visit.to) and @cost_to(visit.to) == visit.cost
  claim every other: Size {
    other == visit.to
      or (@knows(other) == (old self).knows(other) and @cost_to(other) == (old self).cost_to(other))
  }

  @slots[visit.to] = @visits.size
  @visits.push(visit)
}

// Makes the moves that the latest search found.
pub fn Search.make_moves(self, venue: Venue, edit plan: Plan) {
  proved require leads_forward(venue.stops), is_whole(venue, plan), @visits.size > 0

  spec wanted = @visits[@visits.size - 1].to

  proved require @is_tree(venue, plan, wanted, 0)
  claim is_whole(venue, plan) and plan.is_taken[wanted]
  claim value(venue.stops, plan.is_taken)
    == value(venue.stops, old plan.is_taken) - @given_up_to(venue, @visits.size - 1)
  claim @explains(venue, old plan, plan)

  // The way leads back from the last visit to the first, and skips those that led elsewhere.
  var slot = @visits.size - 1
  for at, visit in reverse @visits {
    invariant 0 <= slot < at and @is_partway(venue, plan, wanted, slot)
    invariant value(venue.stops, plan.is_taken) - @given_up_to(venue, slot)
      == value(venue.stops, old plan.is_taken) - @given_up_to(venue, @visits.size - 1)
    invariant @explains(venue, old plan, plan)

    if at != slot { continue }
    spec before = plan
    plan.make(visit.move)
    proof one_move_back(self, venue, before, plan, wanted, slot)
    if slot == 0 { return }
    slot = @slots[visit.move.from(venue.stops)]
  }
}

fn Search.has_visited(self, position: Size) -> Bool {
  require position < @slots.size

  @visits.get(@slots[position]) is some(visit) and visit.to == position
}

// A tie goes to the earlier position, which heads straight for the stop while a room stands free.
fn is_sooner(a: Visit, b: Visit) -> Bool { a.cost < b.cost or (a.cost == b.cost and a.to < b.to) }

// The claims above are written in terms of these definitions.

spec fn sorts_before(a: Visit, b: Visit) -> Bool {
  if a.cost == b.cost { a.to < b.to } else { a.cost < b.cost }
}

pub spec fn Search.knows(self, position: Int) -> Bool {
  0 <= position < @slots.size
    and @slots[position] < @visits.size
    and @visits[@slots[position]].to == position
}

pub spec fn Search.cost_to(self, position: Int) -> Int {
  if @knows(position) { @visits[@slots[position]].cost } else { 0 }
}

pub spec fn Search.is_indexed(self) -> Bool {
  every slot, visit in @visits { visit.to < @slots.size and @slots[visit.to] == slot }
}

// Whether the first visit adds stop `wanted`, and each of the others goes on from an earlier one.
pub spec fn Search.is_linked(self, stops: [Stop], wanted: Size) -> Bool {
  @slots.size == stops.size + 1 and @is_indexed() and every slot, visit in @visits {
    visit.move.at < stops.size
      and visit.to == visit.move.head(stops)
      and if slot == 0 {
        visit.move == Move { kind: :add, at: wanted }
      } else {
        @knows(visit.move.tail(stops)) and @slots[visit.move.tail(stops)] < slot
      }
  }
}

pub spec fn Search.is_tree(self, venue: Venue, plan: Plan, wanted: Size, first: Size) -> Bool {
  @is_linked(venue.stops, wanted) and every slot, visit in @visits {
    is_open(venue, plan, 0, visit.move) and (slot == 0 or is_open(venue, plan, first, visit.move))
  }
}

pub spec fn Search.has_true_costs(self, stops: [Stop], rents: [Int]) -> Bool {
  every slot, visit in @visits {
    visit.cost >= @visits[0].cost
      and visit.cost
        == if slot == 0 {
          cost_at(stops, rents, visit.move)
        } else {
          @cost_by(stops, rents, visit.move)
        }
  }
}

// What it costs to reach a move's start, and then to make it.
pub spec fn Search.cost_by(self, stops: [Stop], rents: [Int], move: Move) -> Int {
  if move.at < stops.size { @cost_to(move.tail(stops)) + cost_at(stops, rents, move) } else { 0 }
}

spec fn Search.can_queue(
  self,
  venue: Venue,
  plan: Plan,
  rents: [Int],
  first: Size,
  next: Visit,
) -> Bool {
  is_open(venue, plan, first, next.move)
    and next.to == next.move.head(venue.stops)
    and @knows(next.move.tail(venue.stops))
    and next.cost == @cost_by(venue.stops, rents, next.move)
}

// Whether a move is no better than the way that was found, costs too much, or is still queued.
spec fn Search.has_tried(
  self,
  stops: [Stop],
  rents: [Int],
  limit: Int,
  queued: [Visit],
  move: Move,
) -> Bool {
  cost = @cost_by(stops, rents, move)
  move.at < stops.size
    and if @knows(move.head(stops)) {
      @cost_to(move.head(stops)) <= cost
    } else {
      cost > limit or any next in queued { next.move == move }
    }
}

// How much less than `cap` it costs to reach a position, or 0 if it wasn't visited.
pub spec fn Search.saving(self, cap: Int, position: Int) -> Int {
  if @knows(position) { cap - @cost_to(position) } else { 0 }
}

// Whether every position that costs less than `cap` was reached in the cheapest way, and `wanted`
// isn't one of them.
pub spec fn Search.misses_nothing(
  self,
  venue: Venue,
  plan: Plan,
  rents: [Int],
  wanted: Size,
  first: Size,
  cap: Int,
) -> Bool {
  stops = venue.stops
  wanted < stops.size
    and (every visit in @visits { visit.cost <= cap })
    and @saving(cap, wanted) == 0
    and (@visits.size > 0 or cost_at(stops, rents, Move { kind: :add, at: wanted }) >= cap)
    and every move: Move {
      if is_open(venue, plan, first, move) {
        @saving(cap, move.tail(stops)) - cost_at(stops, rents, move)
          <= @saving(cap, move.head(stops))
      }
    }
}

// The value that's given up by all the moves that lead to a visit.
pub spec fn Search.given_up_to(self, venue: Venue, slot: Int) -> Int {
  decreases max(slot, 0)

  visit = @visits.get(slot) else return 0
  if visit.move.at >= venue.stops.size { return 0 }
  earlier = @slots.get(visit.move.tail(venue.stops)) else return 0
  given_up(venue.stops, visit.move) + if earlier < slot { @given_up_to(venue, earlier) } else { 0 }
}

// Whether the plan has only changed by moves that the search found.
pub spec fn Search.explains(self, venue: Venue, before: Plan, after: Plan) -> Bool {
  every move: Move {
    if is_open(venue, after, 0, move) and not is_open(venue, before, 0, move) {
      any visit in @visits { undoes(move, visit.move) }
    }
  }
}
