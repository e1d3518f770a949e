// Turns items into a row of stops, which is what the solvers work on, for one room or several.
//
// Each item is a stop, and its position is its place in time order. A stop needs no times, since
// the later stops that it clashes with are just those before its `next`.

import ./timeline { Item, clash, is_in_time_order, is_sound }

// A sum of values. It's wide enough that no list of items can overflow it.
pub type Total = i128

// What some stops gain, which is a sum of fewer than 2^56 Ints. The range shows that adding a few
// can't overflow.
pub type Gain = Total where -(1 << 119) <= it <= 1 << 119

// With one room, a stop is barred if taking it would jump over a required one.
pub type Freedom = optional | required | barred

pub data Stop {
  value: Int,
  next: Size,  // The position of the first later stop that it doesn't clash with.
  freedom: Freedom,
}

// Turns each item into a stop, in time order.
pub fn stops_for(items: [Item], order: [Size], gap: Int) -> List<Stop> {
  proved require is_sound(items, gap), is_in_time_order(items, order)
  claim leads_forward(result) and stands_for(result, items, order, gap)
  claim every stop in result { stop.freedom is not :barred }

  // The binary searches are many times faster on a sorted copy than they are through the indexes.
  sorted = order.map(index => items[index])
  var stops = List<Stop>()
  for at, item in sorted {
    invariant stops.size == at
    invariant every k, stop in stops {
      is_stop_for(stop, items, order, gap, k) and stop.freedom is not :barred
    }

    freedom: Freedom = if item.is_required { :required } else { :optional }
    stops.push(Stop { value: item.value, next: timeline.next_clear(sorted, at, gap), freedom })
  }

  stops
}

// Returns whether each stop is required.
pub fn mark_required(stops: [Stop]) -> List<Bool> {
  claim result == required(stops)

  stops.map(stop => stop.freedom is :required)
}

// The claims above are written in terms of these definitions.

pub spec fn required(stops: [Stop]) -> [Bool] { stops.map(stop => stop.freedom is :required) }

pub spec fn leads_forward(stops: [Stop]) -> Bool {
  every at, stop in stops { at < stop.next <= stops.size }
}

spec fn is_stop_for(stop: Stop, items: [Item], order: [Size], gap: Int, at: Int) -> Bool {
  require is_in_time_order(items, order), 0 <= at < order.size

  item = items[order[at]]
  stop.value == item.value
    and (stop.freedom is :required) == item.is_required
    and at < stop.next <= order.size
    and every later in at + 1..order.size {
      (later < stop.next) == clash(item, items[order[later]], gap)
    }
}

pub spec fn stands_for(stops: [Stop], items: [Item], order: [Size], gap: Int) -> Bool {
  opaque
  is_in_time_order(items, order)
    and stops.size == order.size
    and every at, stop in stops { is_stop_for(stop, items, order, gap, at) }
}
