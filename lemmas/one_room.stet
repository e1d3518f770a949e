// Why what's true of routes is true of sets of items: each route is an allowed set, and each
// allowed set is a route.

part of bestspans

proof fn route_is_allowed(
  items: [Item],
  order: [Size],
  gap: Int,
  stops: [Stop],
  taken: [Int],
  set: [Int],
) {
  require stands_for(stops, items, order, gap), every index in 0..items.size { order.has(index) }
  require is_route(stops, taken, 0, stops.size), set.size == taken.size
  require every i, at in taken { 0 <= at < order.size and set[i] == order[at] }
  claim is_allowed(items, gap, set) and is_in_time_order(items, set)
  claim worth(items, set) == gain(stops, taken)
}

proof fn allowed_is_route(items: [Item], order: [Size], gap: Int, stops: [Stop], set: [Int]) {
  require stands_for(stops, items, order, gap), every index in 0..items.size { order.has(index) }
  require is_allowed(items, gap, set)
  claim is_route(stops, route_of(order, set), 0, stops.size)
  claim gain(stops, route_of(order, set)) == worth(items, set)

  taken = route_of(order, set)

  in_order = taken.map(at => Int(order[at]))
  route_is_allowed(items, order, gap, stops, taken, in_order)
  prove every index in set { order.has(index) }
  same_members(in_order, set)
}

proof fn no_set_beats_ahead(items: [Item], order: [Size], gap: Int, stops: [Stop], ahead: [Total]) {
  require stands_for(stops, items, order, gap), every index in 0..items.size { order.has(index) }
  require routes.is_row(stops), routes.is_best_ahead(stops, ahead)
  claim is_unbeaten(items, gap, ahead[0])

  prove every other: Selection {
    if is_allowed(items, gap, other.set) { worth(items, other.set) <= ahead[0] }
  } by {
    allowed_is_route(items, order, gap, stops, other.set)
    routes.no_route_beats_ahead(stops, ahead, route_of(order, other.set), 0)
  }
}

proof fn set_wins_ties(
  items: [Item],
  order: [Size],
  gap: Int,
  stops: [Stop],
  taken: [Int],
  set: [Int],
) {
  require stands_for(stops, items, order, gap), every index in 0..items.size { order.has(index) }
  require routes.wins_route_ties(stops, taken), worth(items, set) == gain(stops, taken)
  require set.size == taken.size
  require every i, at in taken { 0 <= at < order.size and set[i] == order[at] }
  claim wins_ties(items, gap, set)

  prove every other: Selection {
    if is_allowed(items, gap, other.set) and worth(items, other.set) == worth(items, set) {
      has_first_difference(items, set, other.set)
    }
  } by {
    allowed_is_route(items, order, gap, stops, other.set)
    rival = Route { taken: route_of(order, other.set) }
    same_first_difference(items, order, taken, set, rival.taken, other.set)
  }
}

// Stops are in time order, so an earlier stop is an earlier item.
proof fn same_first_difference(
  items: [Item],
  order: [Size],
  taken: [Int],
  set: [Int],
  other_taken: [Int],
  other: [Int],
) {
  require is_in_time_order(items, order), every index in other { order.has(index) }
  require every at in taken { 0 <= at < order.size }
  require every at, index in order { set.has(index) == taken.has(at) }
  require every at, index in order { other.has(index) == other_taken.has(at) }
  require routes.parts_first(taken, other_taken)
  claim has_first_difference(items, set, other)
}

proof fn route_loss_is_loss(
  items: [Item],
  order: [Size],
  gap: Int,
  stops: [Stop],
  best: Int,
  at: Int,
  loss: Total?,
) {
  require stands_for(stops, items, order, gap), every index in 0..items.size { order.has(index) }
  require 0 <= at < order.size, routes.is_route_loss(stops, best, at, loss)
  claim is_loss(items, gap, best, order[at], loss)

  prove every other: Selection {
    if is_allowed(items, gap, other.set) and other.set.has(order[at]) {
      loss is some(lost) and worth(items, other.set) <= best - lost
    }
  } by {
    allowed_is_route(items, order, gap, stops, other.set)
  }

  if loss is some(lost) {
    prove every route: Route {
      if is_route(stops, route.taken, 0, stops.size) and route.taken.has(at) {
        has_set_with(items, gap, order[at], gain(stops, route.taken))
      }
    } by {
      route_gives_set(items, order, gap, stops, route.taken, at)
    }
  }
}

proof fn route_gives_set(
  items: [Item],
  order: [Size],
  gap: Int,
  stops: [Stop],
  taken: [Int],
  at: Int,
) {
  require stands_for(stops, items, order, gap), every index in 0..items.size { order.has(index) }
  require is_route(stops, taken, 0, stops.size), 0 <= at < order.size, taken.has(at)
  claim has_set_with(items, gap, order[at], gain(stops, taken))

  chosen = Selection { set: taken.map(k => Int(order[k])) }
  route_is_allowed(items, order, gap, stops, taken, chosen.set)
}

proof fn range_is_blockers(items: [Item], gap: Int, picks: [Size], index: Int, from: Int, to: Int) {
  require 0 <= index < items.size, 0 <= from <= to <= picks.size, not picks.has(index)
  require every at, pick in picks {
    pick < items.size and (from <= at < to) == clash(items[index], items[pick], gap)
  }

  claim are_blockers(items, gap, picks, index, picks[from..to])
}
