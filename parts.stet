// Splits a row into parts that don't clash with one another, and packs each by itself. A search can
// wander over all of the row that it's given, so that's far quicker than packing them together.

import ./packing { Packing, is_best_packing }
import ./plans { is_feasible }
import ./routes { Stop, leads_forward }
import ./crowds

pub fn best(stops: [Stop], rooms: Int) -> Packing {
  proved require leads_forward(stops), is_feasible(stops, rooms, crowds.required(stops))
  claim is_best_packing(stops, rooms, result.is_taken, result.losses)

  var found = Packing { is_taken: [], losses: [] }, from: Size = 0
  while from < stops.size {
    decreases stops.size - from

    to = part_end(stops, from)
    packed = packing.best(own_row(stops, from, to), rooms)
    found.is_taken.extend(packed.is_taken)
    found.losses.extend(packed.losses)
    from = to
  }

  found
}

// Returns the first position after `from` that no stop from there on jumps over.
fn part_end(stops: [Stop], from: Size) -> Size {
  proved require leads_forward(stops), from < stops.size
  claim from < result <= stops.size and every at in from..result { stops[at].next <= result }

  var end = stops[from].next
  for at in from + 1..stops.size {
    if at == end { break }
    end = max(end, stops[at].next)
  }

  end
}

// Returns some stops as a row of their own, whose positions count from `from`.
fn own_row(stops: [Stop], from: Size, to: Size) -> List<Stop> {
  proved require leads_forward(stops), from <= to <= stops.size

  stops[from..to].map(stop => Stop { ..stop, next: stop.next - from })
}
