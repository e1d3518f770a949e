// Chooses the most valuable set of spans that don't clash.
//
// Results name an item by its index in the list that was passed in.

pub module

import ./routes { Stop }
import ./timeline { precedes }

// A span from `start` up to, but not including, `end`, and its `value`.
pub type Item = timeline.Item

// A sum of values. It's an i128, so no list of items can overflow it.
pub type Total = routes.Total

pub data Choice {
  picks: List<Size>,  // The chosen items, in time order.
  total: Total,
}

pub type Problem = negative_gap | ends_before_start(Size)

Problem is Shown {
  fn text(self) -> Text {
    match self {
      :negative_gap => "the gap is negative"
      :ends_before_start(index) => "item {index} ends before it starts"
    }
  }
}

// Returns the most valuable set of items in which each ends at least `gap` before the next starts.
pub fn choose(items: [Item], gap: Int = 0) -> Choice fails Problem {
  if gap < 0 { fail :negative_gap }
  if items.find_where(item => item.end < item.start) is some(index) {
    fail :ends_before_start(index)
  }

  order = timeline.time_order(items)
  stops = stops_for(items, order, gap)
  ahead = routes.best_ahead(stops)
  Choice { picks: routes.best_route(stops, ahead).map(at => order[at]), total: ahead[0] }
}

fn stops_for(items: [Item], order: [Size], gap: Int) -> List<Stop> {
  var stops = List<Stop>()
  for at, index in order {
    item = items[index]
    clashing = order[at + 1..].partition_point(later => not precedes(item, items[later], gap))
    stops.push(Stop { value: item.value, next: at + 1 + clashing })
  }

  stops
}
