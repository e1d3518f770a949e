// Chooses for one room, where the best set is the best route past the stops. That gives the same
// answers as the way for several rooms would, and is much faster.

part of bestspans

import ./routes { Route, gain, is_route }

fn choose_for_one_room(items: [Item], order: [Size], gap: Int) -> Choice fails Problem {
  proved require is_sound(items, gap)
  proved require is_in_time_order(items, order), every index in 0..items.size { order.has(index) }
  claim succeeds == is_solvable(items, gap)
  claim if fails problem {
    problem is :required_clash(report) and is_clash_report(items, gap, report, 1)
  }

  claim if succeeds {
    is_best(items, gap, 1, result.picks, result.total)
      and are_right_rooms(items, gap, result.picks, result.rooms, 1)
      and (every room in result.rooms { room == 0 })
      and are_explained(items, gap, 1, result.picks, result.total, result.rejected)
  }

  groups = clashes.groups(items, order, gap)
  if not groups.is_empty() { fail :required_clash(groups) }

  stops = stops_for_one_room(items, order, gap)
  ahead = routes.best_ahead(stops)
  route = routes.best_route(stops, ahead)
  picks = route.map(at => order[at])
  proof route_is_allowed(items, order, gap, stops, route, picks)
  proof no_set_beats_ahead(items, order, gap, stops, ahead)
  proof set_wins_ties(items, order, gap, stops, route, picks)

  losses = routes.losses(stops, ahead)
  prove every at, loss in losses { is_loss(items, gap, ahead[0], order[at], loss) } by {
    route_loss_is_loss(items, order, gap, stops, ahead[0], at, loss)
  }

  is_taken = marks(stops.size, route)
  rejected = rejections_for_one_room(items, order, gap, picks, is_taken, losses)
  Choice { rooms: List<Room>.filled(picks.size, 0), picks, total: ahead[0], rejected }
}

fn stops_for_one_room(items: [Item], order: [Size], gap: Int) -> List<Stop> {
  proved require is_solvable(items, gap), is_in_time_order(items, order)
  claim routes.is_row(result) and stands_for(result, items, order, gap)

  var stops = stops_for(items, order, gap)
  routes.bar_jumps(edit stops)
  stops
}

// Returns a list that is true at each of `indexes`, and false elsewhere.
fn marks(size: Size, indexes: [Size]) -> List<Bool> {
  proved require every index in indexes { index < size }
  claim result.size == size and every index in 0..size { result[index] == indexes.has(index) }

  var is_marked = List.filled(size, false)
  for index in indexes { is_marked[index] = true }
  is_marked
}
