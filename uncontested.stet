// Packs stops that all fit, which takes no search.

part lemmas/uncontested

import ./crowds { load, takes }
import ./packing { Packing, is_best_packing }
import ./plans { Rival, is_feasible, value, value_among }
import ./rows { Stop, Total, leads_forward }

// Returns none unless there are rooms enough for all the stops.
pub fn pack(stops: [Stop], rooms: Int) -> Packing? {
  proved require leads_forward(stops)
  claim if result is some(best) { is_best_packing(stops, rooms, best.is_taken, best.losses) }

  all = List.filled(stops.size, true)
  if crowds.loads(stops, all).any(covering => covering > rooms) { return none }

  // No stop is in another's way, so only one that's a cost is left out.
  is_taken = stops.map(stop => stop.value >= 0 or stop.freedom is :required)
  losses = List<Total?>.filled_by(stops.size, at => {
    if is_taken[at] { 0 } else { -i128(stops[at].value) }
  })

  found = Packing { is_taken, losses }
  proof only_costs_are_left_out(stops, rooms, all, found)
  found
}
