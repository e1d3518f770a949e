// A plan for several rooms, and the moves that change it.
//
// Each room is a route past the stops, so a plan is a flow, and a move is an edge of its residual
// graph. Adding a stop leaves the plan short of a room from that stop up to its `next`. Each
// further move shifts the far end of that shortage, and the plan is whole again once it's back at
// the stop.

import ./routes { Gain, Stop, Total }

pub data Venue {
  stops: List<Stop>,
  rooms: Int,
  moves: List<List<Move>>,  // The moves that start from each position, including the end.
}

pub data Plan {
  is_taken: List<Bool>,
  loads: List<Int>,  // How many rooms are in use at each position.
}

// A move adds or drops the stop at a position, or else frees or fills a room there.
pub type Kind = add | drop | free | fill

pub data Move { kind: Kind, at: Size }

pub fn Venue.new(stops: [Stop], rooms: Int) -> Venue {
  var moves = List.filled(stops.size + 1, List<Move>())
  for at, stop in stops {
    moves[at].push(Move { kind: :add, at })
    moves[stop.next].push(Move { kind: :drop, at })
    moves[at].push(Move { kind: :free, at })
    moves[at + 1].push(Move { kind: :fill, at })
  }

  Venue { stops, rooms, moves }
}

pub fn Move.from(self, stops: [Stop]) -> Size {
  match @kind {
    :add | :free => @at
    :drop => stops[@at].next
    :fill => @at + 1
  }
}

pub fn Move.to(self, stops: [Stop]) -> Size {
  match @kind {
    :add => stops[@at].next
    :free => @at + 1
    :drop | :fill => @at
  }
}

// Returns the value that the move gives up, plus the rent from where it starts to where it ends.
// `rents` has what a room costs from the beginning up to each position. They cancel out over moves
// that end where they began, and are chosen so that no open move costs less than 0.
pub fn Move.cost(self, stops: [Stop], rents: [Gain]) -> Total {
  rent: Total = rents[@to(stops)] - rents[@from(stops)]
  match @kind {
    :add => rent - stops[@at].value
    :drop => rent + stops[@at].value
    :free | :fill => rent
  }
}

// Whether a move can be made, if the stops before position `first` have to stay as they are.
pub fn Plan.allows(self, venue: Venue, first: Size, move: Move) -> Bool {
  at = move.at
  match move.kind {
    :add => at >= first and not @is_taken[at]
    :drop => at >= first and @is_taken[at] and venue.stops[at].freedom is not :required
    :free => true
    :fill => @loads[at] < venue.rooms
  }
}

pub fn Plan.make(edit self, move: Move) {
  match move.kind {
    :add => @is_taken[move.at] = true
    :drop => @is_taken[move.at] = false
    :free => @loads[move.at] -= 1
    :fill => @loads[move.at] += 1
  }
}
