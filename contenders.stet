// Leaves out the stops that don't fit with the required ones. A search for one of those would try
// everything before it gave up. They'd also slow the other searches, and join parts that could be
// packed separately.

part lemmas/contenders

import ./crowds { load, load_among, takes }
import ./packing { Packing, is_best_packing, is_stop_loss }
import ./plans { Rival, is_feasible, value, value_among }
import ./rows { Stop, Total, leads_forward, required }
import ./sieves { Sieve }

// Keeps the required stops, and each that would fit with them.
pub fn sieve_for(stops: [Stop], rooms: Int) -> Sieve {
  proved require leads_forward(stops), rooms >= 1
  claim result.is_sound() and crowds.are_fitting(stops, rooms, result.is_kept)

  Sieve(crowds.fit_with_required(stops, rooms))
}

// Returns the kept stops as a row of their own, in which each one's position is its rank.
pub fn kept_row(stops: [Stop], sieve: Sieve) -> List<Stop> {
  proved require sieve.is_sound(), sieve.is_kept.size == stops.size, leads_forward(stops)
  claim is_kept_row(result, stops, sieve) and leads_forward(result)

  sieve.kept.map(at => Stop { ..stops[at], next: sieve.ranks[stops[at].next] })
}

// Turns a packing of the kept stops into one of them all, in which the rest can't win.
pub fn with_the_rest(packed: Packing, sieve: Sieve) -> Packing {
  proved require sieve.is_sound()
  proved require packed.is_taken.size == sieve.kept.size, packed.losses.size == sieve.kept.size

  size = sieve.is_kept.size
  Packing {
    is_taken: List.filled_by(size, at => sieve.is_kept[at] and packed.is_taken[sieve.ranks[at]]),
    losses: List<Total?>.filled_by(size, at => {
      if sieve.is_kept[at] { packed.losses[sieve.ranks[at]] } else { none }
    }),
  }
}
