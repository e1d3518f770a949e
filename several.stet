// Chooses for two rooms or more.

part of bestspans

fn choose_for_several(items: [Item], order: [Size], gap: Int, rooms: Int) -> Choice fails Problem {
  stops = stops_for(items, order, gap)
  groups = crowds.required_groups(stops, rooms)
  if not groups.is_empty() {
    fail :required_clash(groups.map(group => group.map(at => order[at])))
  }

  best = packing.best(stops, rooms)
  var picks = List<Size>(), total: Total = 0, rejected = List<Rejection>()
  for at, blocking in take crowds.blockers(stops, best.is_taken, rooms) {
    if best.is_taken[at] {
      picks.push(order[at])
      total += stops[at].value
    } else {
      rejected.push(Rejection {
        item: order[at],
        loss: best.losses[at],
        picks: Frozen.of(blocking.map(other => order[other])),
        blockers_from: 0,
        blockers_to: blocking.size,
      })
    }
  }

  Choice { picks, rooms: lowest_free_rooms(items, picks, gap), total, rejected }
}

// Gives each pick the lowest room in which it clashes with no earlier pick.
fn lowest_free_rooms(items: [Item], picks: [Size], gap: Int) -> List<Size> {
  // `latest` has the position in `picks` of the latest pick in each room that's been used.
  var given = List<Size>(), latest = List<Size>()
  for at, pick in picks {
    free = latest.find_where(last => precedes(items[picks[last]], items[pick], gap))
    given.push(free else latest.size)
    if free is some(room) { latest[room] = at } else { latest.push(at) }
  }

  given
}
