// A plan for several rooms, and the moves that change it.
//
// Each room is a route past the stops, so a plan is a flow, and a move is an edge of its residual
// graph. Adding a stop leaves the plan short of a room from that stop up to its `next`. Each
// further move shifts the far end of that shortage, and the plan is whole again once it's back at
// the stop.

part lemmas/plans

import ./crowds { covers, load, takes }
import ./rows { Gain, Stop, Total, leads_forward }

pub data Venue {
  stops: List<Stop>,
  rooms: Int,
  moves: List<List<Move>>,  // The moves that start from each position, including the end.
}

pub data Plan {
  is_taken: List<Bool>,
  loads: List<Int>,  // How many rooms are in use at each position.
}

// A move adds or drops the stop at a position, or else frees or fills a room there.
pub type Kind = add | drop | free | fill

pub data Move { kind: Kind, at: Size }

pub fn Venue.new(stops: [Stop], rooms: Int) -> Venue {
  proved require leads_forward(stops)
  claim is_venue(result) and identical(result.stops, stops) and result.rooms == rooms

  var moves = List.filled(stops.size + 1, List<Move>())
  for at, stop in stops {
    invariant lists_moves(stops, moves, at)

    moves[at].push(Move { kind: :add, at })
    moves[stop.next].push(Move { kind: :drop, at })
    moves[at].push(Move { kind: :free, at })
    moves[at + 1].push(Move { kind: :fill, at })
  }

  Venue { stops, rooms, moves }
}

pub fn Move.from(self, stops: [Stop]) -> Size {
  require @at < stops.size
  claim result == @tail(stops)

  match @kind {
    :add | :free => @at
    :drop => stops[@at].next
    :fill => @at + 1
  }
}

pub fn Move.to(self, stops: [Stop]) -> Size {
  require @at < stops.size
  claim result == @head(stops)

  match @kind {
    :add => stops[@at].next
    :free => @at + 1
    :drop | :fill => @at
  }
}

// Returns the value that the move gives up, plus the rent from where it starts to where it ends.
// `rents` has what a room costs from the beginning up to each position. They cancel out over moves
// that end where they began, and are chosen so that no open move costs less than 0.
pub fn Move.cost(self, stops: [Stop], rents: [Gain]) -> Total {
  require @at < stops.size
  proved require leads_forward(stops), rents.size == stops.size + 1
  claim result == cost_at(stops, rents, self)

  rent: Total = rents[@to(stops)] - rents[@from(stops)]
  match @kind {
    :add => rent - stops[@at].value
    :drop => rent + stops[@at].value
    :free | :fill => rent
  }
}

// Whether a move can be made, if the stops before position `first` have to stay as they are.
pub fn Plan.allows(self, venue: Venue, first: Size, move: Move) -> Bool {
  require move.at < venue.stops.size, move.at < @is_taken.size, move.at < @loads.size
  claim result == is_open(venue, self, first, move)

  at = move.at
  match move.kind {
    :add => at >= first and not @is_taken[at]
    :drop => at >= first and @is_taken[at] and venue.stops[at].freedom is not :required
    :free => true
    :fill => @loads[at] < venue.rooms
  }
}

pub fn Plan.make(edit self, move: Move) {
  require move.at < @is_taken.size, move.at < @loads.size
  require Int.min_value() < @loads[move.at] < Int.max_value()
  claim is_after(self, old self, move)

  match move.kind {
    :add => @is_taken[move.at] = true
    :drop => @is_taken[move.at] = false
    :free => @loads[move.at] -= 1
    :fill => @loads[move.at] += 1
  }
}

// The claims about plans are written in terms of these definitions. They call none of the code
// above, since a program that says `must not panic` can't rely on a `proved require` that does.

pub spec fn Move.tail(self, stops: [Stop]) -> Int {
  require @at < stops.size

  if @kind is :drop { stops[@at].next } else if @kind is :fill { @at + 1 } else { @at }
}

pub spec fn Move.head(self, stops: [Stop]) -> Int {
  require @at < stops.size

  if @kind is :add { stops[@at].next } else if @kind is :free { @at + 1 } else { @at }
}

pub spec fn is_venue(venue: Venue) -> Bool {
  leads_forward(venue.stops) and lists_moves(venue.stops, venue.moves, venue.stops.size)
}

// Whether `moves` has just the moves of the first `count` positions, each under where it starts.
spec fn lists_moves(stops: [Stop], moves: [List<Move>], count: Int) -> Bool {
  require leads_forward(stops), count <= stops.size

  moves.size == stops.size + 1
    and (every from, list in moves {
      every move in list { move.at < count and move.tail(stops) == from }
    })
    and every move: Move {
      if move.at < count { moves[move.tail(stops)].has(move) }
    }
}

// Any choice of stops.
pub spec data Rival { is_taken: List<Bool> }

// Whether the taken stops fit, and include the required ones.
pub spec fn is_feasible(stops: [Stop], rooms: Int, is_taken: [Bool]) -> Bool {
  is_taken.size == stops.size and every at, stop in stops {
    load(stops, is_taken, at) <= rooms and (is_taken[at] or stop.freedom is not :required)
  }
}

pub spec fn value(stops: [Stop], is_taken: [Bool]) -> Int {
  opaque
  range_list(0, stops.size).sum(at => value_at(stops, is_taken, at))
}

pub spec fn value_at(stops: [Stop], is_taken: [Bool], at: Int) -> Int {
  if takes(is_taken, at) and at < stops.size { stops[at].value } else { 0 }
}

// Whether the plan's loads are right, but for one room from position `from` up to `to`. If `to` is
// the earlier, it has a room to spare between them.
pub spec fn is_short(venue: Venue, plan: Plan, from: Int, to: Int) -> Bool {
  plan.is_taken.size == venue.stops.size
    and plan.loads.size == venue.stops.size
    and every at, stop in venue.stops {
      plan.loads[at] <= venue.rooms
        and plan.loads[at] + Int(from <= at) - Int(to <= at) == load(venue.stops, plan.is_taken, at)
        and (plan.is_taken[at] or stop.freedom is not :required)
    }
}

pub spec fn is_whole(venue: Venue, plan: Plan) -> Bool { is_short(venue, plan, 0, 0) }

pub spec fn is_open(venue: Venue, plan: Plan, first: Size, move: Move) -> Bool {
  move.at < venue.stops.size
    and move.at < plan.is_taken.size
    and move.at < plan.loads.size
    and match move.kind {
      :add => move.at >= first and not plan.is_taken[move.at]
      :drop => move.at >= first
        and plan.is_taken[move.at]
        and venue.stops[move.at].freedom is not :required
      :free => true
      :fill => plan.loads[move.at] < venue.rooms
    }
}

pub spec fn given_up(stops: [Stop], move: Move) -> Int {
  stop = stops.get(move.at) else return 0
  match move.kind {
    :add => -stop.value
    :drop => stop.value
    :free | :fill => 0
  }
}

pub spec fn cost_at(stops: [Stop], rents: [Int], move: Move) -> Int {
  if move.at >= stops.size { return 0 }
  given_up(stops, move)
    + (rents.get(move.head(stops)) else 0)
    - (rents.get(move.tail(stops)) else 0)
}

// Whether no open move costs less than 0.
pub spec fn is_priced(venue: Venue, plan: Plan, rents: [Int], first: Size) -> Bool {
  rents.size == venue.stops.size + 1 and every move: Move {
    if is_open(venue, plan, first, move) { cost_at(venue.stops, rents, move) >= 0 }
  }
}

pub spec fn undoes(a: Move, b: Move) -> Bool {
  a.at == b.at
    and (a.kind, b.kind) is (:add, :drop) | (:drop, :add) | (:free, :fill) | (:fill, :free)
}

// Whether `other` is feasible, has stop `wanted`, and is otherwise like the plan before `first`.
pub spec fn is_way_to_add(
  venue: Venue,
  plan: Plan,
  wanted: Int,
  first: Int,
  other: [Bool],
) -> Bool {
  is_feasible(venue.stops, venue.rooms, other)
    and takes(other, wanted)
    and every at in 0..first { at == wanted or takes(other, at) == takes(plan.is_taken, at) }
}

pub spec fn costs_at_least(venue: Venue, plan: Plan, wanted: Int, first: Int, cost: Int) -> Bool {
  opaque
  every other: Rival {
    if is_way_to_add(venue, plan, wanted, first, other.is_taken) {
      value(venue.stops, other.is_taken) <= value(venue.stops, plan.is_taken) - cost
    }
  }
}

// Whether some feasible set has stop `wanted`, and is worth `total`.
pub spec fn can_take(stops: [Stop], rooms: Int, wanted: Int, total: Int) -> Bool {
  opaque
  any other: Rival {
    is_feasible(stops, rooms, other.is_taken)
      and takes(other.is_taken, wanted)
      and value(stops, other.is_taken) == total
  }
}

pub spec fn is_most(stops: [Stop], rooms: Int, total: Int) -> Bool {
  opaque
  every other: Rival {
    if is_feasible(stops, rooms, other.is_taken) { value(stops, other.is_taken) <= total }
  }
}
