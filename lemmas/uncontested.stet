// Why, if all the stops fit, it's best to leave out just the optional ones that are costs.

part of uncontested

spec fn leaves_out_costs(stops: [Stop], is_taken: [Bool]) -> Bool {
  is_taken.size == stops.size and every at, stop in stops {
    is_taken[at] == (stop.value >= 0 or stop.freedom is :required)
  }
}

proof fn no_stop_does_better(stops: [Stop], rooms: Int, ours: [Bool], other: [Bool], count: Int) {
  require leaves_out_costs(stops, ours), is_feasible(stops, rooms, other), 0 <= count <= stops.size
  claim value_among(stops, other, count) <= value_among(stops, ours, count)

  if count > 0 { no_stop_does_better(stops, rooms, ours, other, count - 1) }
}

proof fn fewer_stops_fit(stops: [Stop], rooms: Int, all: [Bool], fewer: [Bool]) {
  require is_feasible(stops, rooms, all), every is_in in all { is_in }, fewer.size == stops.size
  claim every at in 0..stops.size { load(stops, fewer, at) <= rooms }
}

proof fn only_costs_are_left_out(stops: [Stop], rooms: Int, all: [Bool], found: Packing) {
  ours = found.is_taken

  require is_feasible(stops, rooms, all), every is_in in all { is_in }
  require leaves_out_costs(stops, ours), found.losses.size == stops.size
  require every at, loss in found.losses {
    loss is some(lost) and lost == if ours[at] { 0 } else { -stops[at].value }
  }

  claim is_best_packing(stops, rooms, ours, found.losses)

  most = value(stops, ours)
  fewer_stops_fit(stops, rooms, all, ours)
  prove every other: Rival {
    if is_feasible(stops, rooms, other.is_taken) { value(stops, other.is_taken) <= most }
  } by {
    no_stop_does_better(stops, rooms, ours, other.is_taken, stops.size)
  }

  prove every other: Rival {
    every at, stop in stops {
      if is_feasible(stops, rooms, other.is_taken) and takes(other.is_taken, at) and not ours[at] {
        value(stops, other.is_taken) <= most + stop.value
      }
    }
  }

  prove every at, stop in stops {
    if not ours[at] { plans.can_take(stops, rooms, at, most + stop.value) }
  } by {
    insisting = Rival { is_taken: ours.with_item_at(at, true) }
    fewer_stops_fit(stops, rooms, all, insisting.is_taken)
  }
}
