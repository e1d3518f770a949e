// Splits a row into parts that don't clash with one another, and packs each by itself. A search can
// wander over all of the row that it's given, so that's far quicker than packing them together.

part lemmas/parts

import ./crowds { load, load_among, required, takes }
import ./packing { Packing, is_best_packing, is_stop_loss }
import ./plans { Rival, can_take, is_feasible, is_most, value, value_among }
import ./rows { Stop, Total, leads_forward }

pub fn best(stops: [Stop], rooms: Int) -> Packing {
  proved require leads_forward(stops), is_feasible(stops, rooms, required(stops))
  claim is_best_packing(stops, rooms, result.is_taken, result.losses)

  var found = Packing { is_taken: [], losses: [] }, from: Size = 0
  while from < stops.size {
    // No stop jumps over `from`, and those before it have their best packing.
    invariant from <= stops.size
      and leads_forward(stops[..from])
      and is_best_packing(stops[..from], rooms, found.is_taken, found.losses)
    decreases stops.size - from

    to = part_end(stops, from)
    row = own_row(stops, from, to)
    proof required_stops_fit_in_part(stops, rooms, from, to, row)
    packed = packing.best(row, rooms)

    spec before = found
    found.is_taken.extend(packed.is_taken)
    found.losses.extend(packed.losses)
    proof packings_join(stops[..to], stops[..from], row, rooms, found, before, packed)
    from = to
  }

  found
}

// Returns the first position after `from` that no stop from there on jumps over.
fn part_end(stops: [Stop], from: Size) -> Size {
  require from < stops.size
  proved require leads_forward(stops)
  claim from < result <= stops.size
  claim every at in from..result { stops[at].next <= result }

  var end = stops[from].next
  for at in from + 1..stops.size {
    invariant at <= end <= stops.size and every earlier in from..at { stops[earlier].next <= end }

    if at == end { return at }
    end = max(end, stops[at].next)
  }

  stops.size
}

// Returns some stops as a row of their own, whose positions count from `from`.
fn own_row(stops: [Stop], from: Size, to: Size) -> List<Stop> {
  proved require leads_forward(stops), from <= to <= stops.size
  proved require leads_forward(stops[..from]), every at in from..to { stops[at].next <= to }
  claim is_joined(stops[..to], stops[..from], result)

  stops[from..to].map(stop => Stop { ..stop, next: stop.next - from })
}
