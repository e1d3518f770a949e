// Splits a row into parts that don't clash with one another. A search can wander over all of the
// row that it's given, so packing each part by itself is far quicker than packing them together.

part lemmas/parts

import ./crowds { load, load_among, takes }
import ./packing { Packing, is_best_packing, is_stop_loss }
import ./plans { Rival, can_take, is_feasible, is_most, value, value_among }
import ./rows { Stop, Total, leads_forward, required }

// Returns the first position after `from` that no stop from there on jumps over.
pub fn part_end(stops: [Stop], from: Size) -> Size {
  require from < stops.size
  proved require leads_forward(stops)
  claim from < result <= stops.size
  claim every at in from..result { stops[at].next <= result }

  var end = stops[from].next
  for at in from + 1..stops.size {
    invariant at <= end <= stops.size and every earlier in from..at { stops[earlier].next <= end }

    if at == end { return at }
    end = max(end, stops[at].next)
  }

  stops.size
}

// Returns some stops as a row of their own, whose positions count from `from`.
pub fn own_row(stops: [Stop], from: Size, to: Size) -> List<Stop> {
  proved require leads_forward(stops), from <= to <= stops.size
  proved require leads_forward(stops[..from]), every at in from..to { stops[at].next <= to }
  claim is_joined(stops[..to], stops[..from], result)

  stops[from..to].map(stop => Stop { ..stop, next: stop.next - from })
}
