// Why the best packings of two rows, end to end, are the best packing of both together.

part of parts

// Whether `whole` is `front` and then `back`, with no stop that jumps from one into the other.
spec fn is_joined(whole: [Stop], front: [Stop], back: [Stop]) -> Bool {
  whole.size == front.size + back.size
    and leads_forward(front)
    and leads_forward(back)
    and (every at, stop in front { whole[at] == stop })
    and every at in front.size..whole.size {
      is_shifted(whole[at], back[at - front.size], front.size)
    }
}

spec fn is_shifted(stop: Stop, own: Stop, distance: Int) -> Bool {
  stop.value == own.value and stop.freedom == own.freedom and stop.next == own.next + distance
}

proof fn loads_add_up(
  whole: [Stop],
  front: [Stop],
  back: [Stop],
  a: [Bool],
  b: [Bool],
  position: Int,
  count: Int,
) {
  require is_joined(whole, front, back), a.size == front.size, b.size == back.size
  require 0 <= count <= whole.size
  claim load_among(whole, a + b, position, count)
    == if position < front.size {
      load_among(front, a, position, min(count, front.size))
    } else {
      load_among(back, b, position - front.size, max(count - front.size, 0))
    }

  if count > 0 { loads_add_up(whole, front, back, a, b, position, count - 1) }
}

proof fn values_add_up(
  whole: [Stop],
  front: [Stop],
  back: [Stop],
  a: [Bool],
  b: [Bool],
  count: Int,
) {
  require is_joined(whole, front, back), a.size == front.size, b.size == back.size
  require 0 <= count <= whole.size
  claim value_among(whole, a + b, count)
    == value_among(front, a, min(count, front.size))
      + value_among(back, b, max(count - front.size, 0))

  if count > 0 { values_add_up(whole, front, back, a, b, count - 1) }
}

proof fn sets_join(
  whole: [Stop],
  front: [Stop],
  back: [Stop],
  rooms: Int,
  all: [Bool],
  a: [Bool],
  b: [Bool],
) {
  require is_joined(whole, front, back), a.size == front.size, b.size == back.size, all == a + b
  claim is_feasible(whole, rooms, all)
    == (is_feasible(front, rooms, a) and is_feasible(back, rooms, b))
  claim value(whole, all) == value(front, a) + value(back, b)

  values_add_up(whole, front, back, a, b, whole.size)
  prove every at in 0..whole.size {
    load(whole, all, at)
      == if at < front.size { load(front, a, at) } else { load(back, b, at - front.size) }
  } by {
    loads_add_up(whole, front, back, a, b, at, whole.size)
  }
}

// Any choice of stops from the whole row, as a choice from each half.
spec fn halves(
  whole: [Stop],
  front: [Stop],
  back: [Stop],
  rooms: Int,
  all: [Bool],
) -> (Rival, Rival) {
  opaque

  require is_joined(whole, front, back), is_feasible(whole, rooms, all)
  claim all == result.0.is_taken + result.1.is_taken
  claim is_feasible(front, rooms, result.0.is_taken) and is_feasible(back, rooms, result.1.is_taken)
  claim value(whole, all) == value(front, result.0.is_taken) + value(back, result.1.is_taken)

  proof sets_join(whole, front, back, rooms, all, all[..front.size], all[front.size..])

  (Rival { is_taken: all[..front.size] }, Rival { is_taken: all[front.size..] })
}

proof fn first_differences_join(a: [Bool], b: [Bool], other_a: [Bool], other_b: [Bool]) {
  require a.size == other_a.size, b.size == other_b.size
  require packing.differs_first(a, other_a, a.size), packing.differs_first(b, other_b, b.size)
  claim packing.differs_first(a + b, other_a + other_b, a.size + b.size)
}

// Insisting on a stop only changes its own half, so the other half keeps its best set.
proof fn front_loss_stays(
  whole: [Stop],
  front: [Stop],
  back: [Stop],
  rooms: Int,
  b: [Bool],
  most: Int,
  at: Int,
  loss: Total?,
) {
  require is_joined(whole, front, back),
    0 <= at < front.size,
    is_stop_loss(front, rooms, most, at, loss)
  require is_feasible(back, rooms, b), is_most(back, rooms, value(back, b))
  claim is_stop_loss(whole, rooms, most + value(back, b), at, loss)

  prove every other: Rival {
    if is_feasible(whole, rooms, other.is_taken) and takes(other.is_taken, at) {
      loss is some(lost) and value(whole, other.is_taken) <= most + value(back, b) - lost
    }
  } by {
    prove takes(halves(whole, front, back, rooms, other.is_taken).0.is_taken, at)
  }

  prove every own: Rival {
    if is_feasible(front, rooms, own.is_taken) and takes(own.is_taken, at) {
      can_take(whole, rooms, at, value(front, own.is_taken) + value(back, b))
    }
  } by {
    both = Rival { is_taken: own.is_taken + b }
    sets_join(whole, front, back, rooms, both.is_taken, own.is_taken, b)
  }
}

proof fn back_loss_stays(
  whole: [Stop],
  front: [Stop],
  back: [Stop],
  rooms: Int,
  a: [Bool],
  most: Int,
  at: Int,
  loss: Total?,
) {
  require is_joined(whole, front, back),
    0 <= at < back.size,
    is_stop_loss(back, rooms, most, at, loss)
  require is_feasible(front, rooms, a), is_most(front, rooms, value(front, a))
  claim is_stop_loss(whole, rooms, value(front, a) + most, front.size + at, loss)

  prove every other: Rival {
    if is_feasible(whole, rooms, other.is_taken) and takes(other.is_taken, front.size + at) {
      loss is some(lost) and value(whole, other.is_taken) <= value(front, a) + most - lost
    }
  } by {
    prove takes(halves(whole, front, back, rooms, other.is_taken).1.is_taken, at)
  }

  prove every own: Rival {
    if is_feasible(back, rooms, own.is_taken) and takes(own.is_taken, at) {
      can_take(whole, rooms, front.size + at, value(front, a) + value(back, own.is_taken))
    }
  } by {
    both = Rival { is_taken: a + own.is_taken }
    sets_join(whole, front, back, rooms, both.is_taken, a, own.is_taken)
  }
}

pub proof fn packings_join(
  whole: [Stop],
  front: [Stop],
  back: [Stop],
  rooms: Int,
  both: Packing,
  first: Packing,
  second: Packing,
) {
  (all, a, b) = (both.is_taken, first.is_taken, second.is_taken)

  require is_joined(whole, front, back), all == a + b, both.losses == first.losses + second.losses
  require is_best_packing(front, rooms, a, first.losses),
    is_best_packing(back, rooms, b, second.losses)

  claim is_best_packing(whole, rooms, all, both.losses)

  sets_join(whole, front, back, rooms, all, a, b)
  most = value(whole, all)
  prove every other: Rival {
    if is_feasible(whole, rooms, other.is_taken) {
      value(whole, other.is_taken) <= most
        and (value(whole, other.is_taken) < most
          or packing.differs_first(all, other.is_taken, whole.size))
    }
  } by {
    (other_a, other_b) = halves(whole, front, back, rooms, other.is_taken)
    prove value(front, other_a.is_taken) <= value(front, a)
    prove value(back, other_b.is_taken) <= value(back, b)
    if value(whole, other.is_taken) == most {
      first_differences_join(a, b, other_a.is_taken, other_b.is_taken)
    }
  }

  prove every at, loss in both.losses {
    if not all[at] { is_stop_loss(whole, rooms, most, at, loss) }
  } by {
    if at < front.size {
      front_loss_stays(whole, front, back, rooms, b, value(front, a), at, first.losses[at])
    } else {
      back_loss_stays(
        whole,
        front,
        back,
        rooms,
        a,
        value(back, b),
        at - front.size,
        second.losses[at - front.size],
      )
    }
  }
}

// A load only counts the stops up to its position, so cutting off later ones doesn't change it.
proof fn early_loads_stay(stops: [Stop], to: Int, position: Int, count: Int) {
  require 0 <= position < to <= stops.size, 0 <= count <= stops.size
  claim load_among(stops, required(stops), position, count)
    == load_among(stops[..to], required(stops[..to]), position, min(count, to))

  if count > 0 { early_loads_stay(stops, to, position, count - 1) }
}

pub proof fn required_stops_fit_in_part(
  stops: [Stop],
  rooms: Int,
  from: Int,
  to: Int,
  row: [Stop],
) {
  require 0 <= from <= to <= stops.size, is_joined(stops[..to], stops[..from], row)
  require is_feasible(stops, rooms, required(stops))
  claim is_feasible(row, rooms, required(row))

  (whole, front) = (stops[..to], stops[..from])
  prove every at in 0..to {
    load(whole, required(whole), at) == load(stops, required(stops), at)
  } by {
    early_loads_stay(stops, to, at, stops.size)
  }

  sets_join(whole, front, row, rooms, required(whole), required(front), required(row))
}
