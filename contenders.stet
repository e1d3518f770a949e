// Leaves out the stops that don't fit with the required ones, and packs the rest. A search for one
// of those would try everything before it gave up. They'd also slow the other searches, and join
// parts that could be packed separately.

import ./crowds
import ./packing { Packing, is_best_packing }
import ./parts
import ./plans { is_feasible }
import ./routes { Stop, Total, leads_forward }

pub fn best(stops: [Stop], rooms: Int) -> Packing {
  proved require leads_forward(stops), is_feasible(stops, rooms, crowds.required(stops)), rooms >= 1
  claim is_best_packing(stops, rooms, result.is_taken, result.losses)

  is_kept = crowds.fit_with_required(stops, rooms)
  ranks = ranks_of(is_kept)
  packed = parts.best(kept_row(stops, is_kept, ranks), rooms)
  Packing {
    is_taken: List.filled_by(stops.size, at => is_kept[at] and packed.is_taken[ranks[at]]),
    losses: List<Total?>.filled_by(stops.size, at => {
      if is_kept[at] { packed.losses[ranks[at]] } else { none }
    }),
  }
}

// Returns how many stops are kept before each position, including the end.
fn ranks_of(is_kept: [Bool]) -> List<Size> {
  var ranks: List<Size> = [0]
  for at, kept in is_kept { ranks.push(ranks[at] + Int(kept)) }
  ranks
}

// Returns the kept stops as a row of their own, in which each one's position is its rank.
fn kept_row(stops: [Stop], is_kept: [Bool], ranks: [Size]) -> List<Stop> {
  var row = List<Stop>()
  for at, stop in stops {
    if is_kept[at] { row.push(Stop { ..stop, next: ranks[stop.next] }) }
  }

  row
}
