// Chooses the most valuable set of spans that don't clash.
//
// Results name an item by its index in the list that was passed in.

pub module

import ./clashes
import ./routes { Freedom, Stop }
import ./timeline { precedes }

// A span from `start` up to, but not including, `end`, and its `value`. Set `is_required` if it
// must be picked.
pub type Item = timeline.Item

// A sum of values. It's an i128, so no list of items can overflow it.
pub type Total = routes.Total

pub data Choice {
  picks: List<Size>,  // The chosen items, in time order.
  total: Total,
}

// `required_clash` has every required item that clashes with another. Those that clash, directly or
// through others, share a group. The groups, and the items in each, are in time order.
pub type Problem = negative_gap | ends_before_start(Size) | required_clash(List<List<Size>>)

Problem is Shown {
  fn text(self) -> Text {
    match self {
      :negative_gap => "the gap is negative"
      :ends_before_start(index) => "item {index} ends before it starts"
      :required_clash(groups) => {
        lists = groups.map(group => group.map(index => "{index}").join(", "))
        "required items clash: {lists.join("; ")}"
      }
    }
  }
}

// Returns the most valuable set that has all the required items, and in which each item ends at
// least `gap` before the next starts.
pub fn choose(items: [Item], gap: Int = 0) -> Choice fails Problem {
  if gap < 0 { fail :negative_gap }
  if items.find_where(item => item.end < item.start) is some(index) {
    fail :ends_before_start(index)
  }

  order = timeline.time_order(items)
  groups = clashes.groups(items, order.filter(index => items[index].is_required), gap)
  if not groups.is_empty() { fail :required_clash(groups) }

  stops = stops_for(items, order, gap)
  ahead = routes.best_ahead(stops)
  Choice { picks: routes.best_route(stops, ahead).map(at => order[at]), total: ahead[0] }
}

fn stops_for(items: [Item], order: [Size], gap: Int) -> List<Stop> {
  var stops = List<Stop>(), next_required = order.size
  for at, index in reverse order {
    item = items[index]
    clashing = order[at + 1..].partition_point(later => not precedes(item, items[later], gap))
    next = at + 1 + clashing
    freedom: Freedom = if item.is_required {
      :required
    } else if next_required < next {
      :barred
    } else {
      :optional
    }

    stops.push(Stop { value: item.value, next, freedom })
    if item.is_required { next_required = at }
  }

  stops.reverse()
  stops
}
