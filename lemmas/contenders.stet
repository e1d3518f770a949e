// Why the best packing of the stops that are kept is the best of all: no feasible set has any
// other.

part of contenders

spec fn is_kept_row(row: [Stop], stops: [Stop], sieve: Sieve) -> Bool {
  sieve.is_sound()
    and sieve.is_kept.size == stops.size
    and leads_forward(stops)
    and row.size == sieve.kept.size
    and every rank, at in sieve.kept {
      row[rank] == Stop { ..stops[at], next: sieve.ranks[stops[at].next] }
    }
}

// Whether `wide` takes the same stops from the whole row as `narrow` does from those that are kept.
spec fn take_alike(sieve: Sieve, wide: [Bool], narrow: [Bool]) -> Bool {
  require sieve.is_sound()

  wide.size == sieve.is_kept.size and narrow.size == sieve.kept.size and every at, is_in in wide {
    is_in == (sieve.is_kept[at] and takes(narrow, sieve.ranks[at]))
  }
}

proof fn sums_match(
  stops: [Stop],
  row: [Stop],
  sieve: Sieve,
  wide: [Bool],
  narrow: [Bool],
  count: Int,
) {
  require is_kept_row(row, stops, sieve), take_alike(sieve, wide, narrow), 0 <= count <= stops.size
  claim value_among(stops, wide, count) == value_among(row, narrow, sieve.ranks[count])

  if count > 0 { sums_match(stops, row, sieve, wide, narrow, count - 1) }
}

// A position whose stop is left out has no more load than the last one before it that's kept.
proof fn loads_match(
  stops: [Stop],
  row: [Stop],
  sieve: Sieve,
  wide: [Bool],
  narrow: [Bool],
  position: Int,
  count: Int,
) {
  require is_kept_row(row, stops, sieve), take_alike(sieve, wide, narrow)
  require 0 <= position < stops.size, 0 <= count <= stops.size

  wide_load = load_among(stops, wide, position, count)
  narrow_load = load_among(row, narrow, sieve.ranks[position + 1] - 1, sieve.ranks[count])
  claim wide_load <= narrow_load and (wide_load == narrow_load or not sieve.is_kept[position])
  claim wide_load == 0 or sieve.ranks[position + 1] > 0

  if count > 0 {
    loads_match(stops, row, sieve, wide, narrow, position, count - 1)
  }
}

pub proof fn sets_match(
  stops: [Stop],
  row: [Stop],
  rooms: Int,
  sieve: Sieve,
  wide: [Bool],
  narrow: [Bool],
) {
  require is_kept_row(row, stops, sieve), take_alike(sieve, wide, narrow), rooms >= 1
  require crowds.are_fitting(stops, rooms, sieve.is_kept)
  claim is_feasible(stops, rooms, wide) == is_feasible(row, rooms, narrow)
  claim value(stops, wide) == value(row, narrow)

  sums_match(stops, row, sieve, wide, narrow, stops.size)
  if is_feasible(row, rooms, narrow) {
    prove every at in 0..stops.size { load(stops, wide, at) <= rooms } by {
      loads_match(stops, row, sieve, wide, narrow, at, stops.size)
    }
  } else {
    prove every rank, at in sieve.kept { load(row, narrow, rank) == load(stops, wide, at) } by {
      loads_match(stops, row, sieve, wide, narrow, at, stops.size)
    }
  }
}

// A stop that isn't kept would overload a position that the required ones fill.
proof fn only_kept_stops_fit(stops: [Stop], rooms: Int, is_kept: [Bool], wide: [Bool], at: Int) {
  require crowds.are_fitting(stops, rooms, is_kept), leads_forward(stops)
  require is_feasible(stops, rooms, wide), takes(wide, at)
  claim is_kept[at]

  if stops[at].freedom is :required { return }
  prove every position in at..stops[at].next { load(stops, required(stops), position) < rooms } by {
    crowds.loads_grow(stops, required(stops), wide, at, position, stops.size)
  }
}

// Any feasible set, as a set of the stops that are kept.
spec fn narrowed(stops: [Stop], row: [Stop], rooms: Int, sieve: Sieve, wide: [Bool]) -> Rival {
  opaque

  require is_kept_row(row, stops, sieve),
    crowds.are_fitting(stops, rooms, sieve.is_kept),
    rooms >= 1
  require is_feasible(stops, rooms, wide)
  claim take_alike(sieve, wide, result.is_taken) and is_feasible(row, rooms, result.is_taken)
  claim value(row, result.is_taken) == value(stops, wide)

  prove every at, is_in in wide {
    if is_in { sieve.is_kept[at] }
  } by {
    only_kept_stops_fit(stops, rooms, sieve.is_kept, wide, at)
  }

  narrow = Rival { is_taken: sieve.kept.map(at => takes(wide, at)) }
  proof sets_match(stops, row, rooms, sieve, wide, narrow.is_taken)
  narrow
}

spec fn widened(sieve: Sieve, narrow: [Bool]) -> Rival {
  opaque

  require sieve.is_sound(), narrow.size == sieve.kept.size
  claim take_alike(sieve, result.is_taken, narrow)

  Rival {
    is_taken: range_list(0, sieve.is_kept.size)
      .map(at => takes(sieve.is_kept, at) and takes(narrow, sieve.ranks[at])),
  }
}

proof fn first_differences_match(
  sieve: Sieve,
  wide: [Bool],
  narrow: [Bool],
  other_wide: [Bool],
  other_narrow: [Bool],
) {
  require sieve.is_sound(),
    take_alike(sieve, wide, narrow),
    take_alike(sieve, other_wide, other_narrow)
  require packing.differs_first(narrow, other_narrow, narrow.size)
  claim packing.differs_first(wide, other_wide, wide.size)

  prove every rank, at in sieve.kept {
    takes(narrow, rank) == takes(wide, at) and takes(other_narrow, rank) == takes(other_wide, at)
  }
}

proof fn loss_stays(
  stops: [Stop],
  row: [Stop],
  rooms: Int,
  sieve: Sieve,
  most: Int,
  at: Int,
  loss: Total?,
) {
  require is_kept_row(row, stops, sieve),
    crowds.are_fitting(stops, rooms, sieve.is_kept),
    rooms >= 1
  require 0 <= at < stops.size
  require if sieve.is_kept[at] {
    is_stop_loss(row, rooms, most, sieve.ranks[at], loss)
  } else {
    loss is none
  }

  claim is_stop_loss(stops, rooms, most, at, loss)

  prove every other: Rival {
    if is_feasible(stops, rooms, other.is_taken) and takes(other.is_taken, at) {
      loss is some(lost) and value(stops, other.is_taken) <= most - lost
    }
  } by {
    prove takes(narrowed(stops, row, rooms, sieve, other.is_taken).is_taken, sieve.ranks[at])
  }

  if not sieve.is_kept[at] { return }
  prove every narrow: Rival {
    if is_feasible(row, rooms, narrow.is_taken) and takes(narrow.is_taken, sieve.ranks[at]) {
      plans.can_take(stops, rooms, at, value(row, narrow.is_taken))
    }
  } by {
    sets_match(stops, row, rooms, sieve, widened(sieve, narrow.is_taken).is_taken, narrow.is_taken)
  }
}

pub proof fn packing_stays_best(
  stops: [Stop],
  row: [Stop],
  rooms: Int,
  sieve: Sieve,
  wide: Packing,
  narrow: Packing,
) {
  require is_kept_row(row, stops, sieve),
    crowds.are_fitting(stops, rooms, sieve.is_kept),
    rooms >= 1
  require is_best_packing(row, rooms, narrow.is_taken, narrow.losses)
  require take_alike(sieve, wide.is_taken, narrow.is_taken), wide.losses.size == stops.size
  require every at, loss in wide.losses {
    if sieve.is_kept[at] { loss == narrow.losses[sieve.ranks[at]] } else { loss is none }
  }

  claim is_best_packing(stops, rooms, wide.is_taken, wide.losses)

  sets_match(stops, row, rooms, sieve, wide.is_taken, narrow.is_taken)
  most = value(stops, wide.is_taken)
  prove every other: Rival {
    if is_feasible(stops, rooms, other.is_taken) {
      value(stops, other.is_taken) <= most
        and (value(stops, other.is_taken) < most
          or packing.differs_first(wide.is_taken, other.is_taken, stops.size))
    }
  } by {
    rival = narrowed(stops, row, rooms, sieve, other.is_taken)
    if value(stops, other.is_taken) == most {
      first_differences_match(sieve, wide.is_taken, narrow.is_taken, other.is_taken, rival.is_taken)
    }
  }

  prove every at, loss in wide.losses {
    if not wide.is_taken[at] { is_stop_loss(stops, rooms, most, at, loss) }
  } by {
    loss_stays(stops, row, rooms, sieve, most, at, loss)
  }
}
