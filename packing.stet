// Finds the best set of stops for several rooms, and what insisting on each other stop would cost.
// Searching is slow, so each stage before the last leaves it less to do:
//
// 1. contenders.stet leaves out the stops that don't fit with the required ones.
// 2. parts.stet splits the rest into parts that don't clash with one another.
// 3. uncontested.stet packs each part whose stops all fit.
// 4. offers.stet packs each other part, by searching.

import ./contenders
import ./crowds { takes }
import ./offers
import ./parts
import ./plans { Rival, is_feasible, value }
import ./rows { Stop, Total, leads_forward, required }
import ./uncontested

pub data Packing {
  is_taken: List<Bool>,

  // What insisting on each stop would cost. That's 0 for one that's taken, and none for one that
  // doesn't fit with the required ones.
  losses: List<Total?>,
}

pub fn best(stops: [Stop], rooms: Int) -> Packing {
  proved require leads_forward(stops), is_feasible(stops, rooms, required(stops)), rooms >= 1
  claim is_best_packing(stops, rooms, result.is_taken, result.losses)

  sieve = contenders.sieve_for(stops, rooms)
  row = contenders.kept_row(stops, sieve)
  proof contenders.sets_match(stops, row, rooms, sieve, required(stops), required(row))
  packed = pack_each_part(row, rooms)
  found = contenders.with_the_rest(packed, sieve)
  proof contenders.packing_stays_best(stops, row, rooms, sieve, found, packed)
  found
}

fn pack_each_part(stops: [Stop], rooms: Int) -> Packing {
  proved require leads_forward(stops), is_feasible(stops, rooms, required(stops))
  claim is_best_packing(stops, rooms, result.is_taken, result.losses)

  var found = Packing { is_taken: [], losses: [] }, from: Size = 0
  while from < stops.size {
    // No stop jumps over `from`, and those before it have their best packing.
    invariant from <= stops.size
      and leads_forward(stops[..from])
      and is_best_packing(stops[..from], rooms, found.is_taken, found.losses)
    decreases stops.size - from

    to = parts.part_end(stops, from)
    row = parts.own_row(stops, from, to)
    proof parts.required_stops_fit_in_part(stops, rooms, from, to, row)
    packed = uncontested.pack(row, rooms) else offers.pack(row, rooms)

    spec before = found
    found.is_taken.extend(packed.is_taken)
    found.losses.extend(packed.losses)
    proof parts.packings_join(stops[..to], stops[..from], row, rooms, found, before, packed)
    from = to
  }

  found
}

// The claims above are written in terms of these definitions.

pub spec fn is_best_packing(stops: [Stop], rooms: Int, is_taken: [Bool], found: [Total?]) -> Bool {
  is_feasible(stops, rooms, is_taken)
    and plans.is_most(stops, rooms, value(stops, is_taken))
    and wins_ties_before(stops, rooms, is_taken, stops.size)
    and are_losses(stops, rooms, is_taken, found)
}

// Whether, against each feasible set that's worth as much, any of the first `count` stops that only
// that set has comes after one that only `is_taken` has.
pub spec fn wins_ties_before(stops: [Stop], rooms: Int, is_taken: [Bool], count: Int) -> Bool {
  opaque
  every other: Rival {
    if is_feasible(stops, rooms, other.is_taken)
        and value(stops, other.is_taken) >= value(stops, is_taken) {
      differs_first(is_taken, other.is_taken, count)
    }
  }
}

pub spec fn differs_first(is_taken: [Bool], other: [Bool], count: Int) -> Bool {
  every theirs in 0..count {
    if takes(other, theirs) and not takes(is_taken, theirs) {
      any ours in 0..theirs { takes(is_taken, ours) and not takes(other, ours) }
    }
  }
}

pub spec fn are_losses(stops: [Stop], rooms: Int, is_taken: [Bool], found: [Total?]) -> Bool {
  found.size == stops.size and every at, loss in found {
    if takes(is_taken, at) {
      loss == 0
    } else {
      is_stop_loss(stops, rooms, value(stops, is_taken), at, loss)
    }
  }
}

// Whether the best feasible set that has stop `at` is worth `most - loss`. None means that no
// feasible set has it.
pub spec fn is_stop_loss(stops: [Stop], rooms: Int, most: Int, at: Int, loss: Total?) -> Bool {
  opaque
  (every other: Rival {
    if is_feasible(stops, rooms, other.is_taken) and takes(other.is_taken, at) {
      loss is some(lost) and value(stops, other.is_taken) <= most - lost
    }
  }) and if loss is some(lost) { plans.can_take(stops, rooms, at, most - lost) } else { true }
}
