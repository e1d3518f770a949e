// Leaves out the stops that don't fit with the required ones, and packs the rest. A search for one
// of those would try everything before it gave up. They'd also slow the other searches, and join
// parts that could be packed separately.

part lemmas/contenders

import ./crowds { load, load_among, required, takes }
import ./packing { Packing, is_best_packing, is_stop_loss }
import ./parts
import ./plans { Rival, is_feasible, value, value_among }
import ./rows { Stop, Total, leads_forward }

pub fn best(stops: [Stop], rooms: Int) -> Packing {
  proved require leads_forward(stops), is_feasible(stops, rooms, required(stops)), rooms >= 1
  claim is_best_packing(stops, rooms, result.is_taken, result.losses)

  sieve = Sieve(crowds.fit_with_required(stops, rooms))
  row = sieve.kept_row(stops)
  proof sets_match(stops, row, rooms, sieve, required(stops), required(row))
  packed = parts.best(row, rooms)
  found = Packing {
    is_taken: List.filled_by(
      stops.size,
      at => sieve.is_kept[at] and packed.is_taken[sieve.ranks[at]],
    ),
    losses: List<Total?>.filled_by(stops.size, at => {
      if sieve.is_kept[at] { packed.losses[sieve.ranks[at]] } else { none }
    }),
  }

  proof packing_stays_best(stops, row, rooms, sieve, found, packed)
  found
}

type Sieve {
  is_kept: List<Bool>,
  kept: List<Size>,   // The positions of the stops that are kept.
  ranks: List<Size>,  // How many are kept before each position, including the end.
}

fn Sieve.new(take is_kept: List<Bool>) -> Sieve {
  claim result.is_sound() and result.is_kept == old is_kept

  var kept = List<Size>(), ranks: List<Size> = [0]
  for at, is_in in is_kept {
    if is_in { kept.push(at) }
    ranks.push(kept.size)
  }

  Sieve { is_kept, kept, ranks }
}

// Returns the kept stops as a row of their own, in which each one's position is its rank.
fn Sieve.kept_row(self, stops: [Stop]) -> List<Stop> {
  proved require @is_sound(), @is_kept.size == stops.size, leads_forward(stops)
  claim is_kept_row(result, stops, self) and leads_forward(result)

  @kept.map(at => Stop { ..stops[at], next: @ranks[stops[at].next] })
}
