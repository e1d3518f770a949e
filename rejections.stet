// Explains each item that isn't picked. One room and several differ only in how they find blockers.

part of bestspans

// Each loser's blockers are next to each other among the picks, so all the losers share that one
// list. A list for each could take quadratic memory. `is_taken` and `losses` go by position.
fn rejections_for_one_room(
  items: [Item],
  order: [Size],
  gap: Int,
  picks: [Size],
  is_taken: [Bool],
  losses: [Total?],
) -> List<Rejection> {
  proved require is_sound(items, gap), is_marked(order, picks, is_taken), losses.size == order.size
  proved require is_in_time_order(items, order), every index in 0..items.size { order.has(index) }
  proved require is_in_time_order(items, picks), is_allowed(items, gap, picks)
  claim are_the_rest(items, picks, result)
  claim every each in result { are_blockers(items, gap, picks, each.item, each.blockers()) }
  claim every each in result {
    any at, index in order { each.item == index and each.loss == losses[at] }
  }

  picked = picks.map(pick => items[pick])
  list = Frozen.of(copy picks)
  loser_positions(is_taken).map(at => {
    (from, to) = timeline.clashing_range(picked, items[order[at]], gap)
    proof range_is_blockers(items, gap, picks, order[at], from, to)
    Rejection { item: order[at], loss: losses[at], blocking: SharedSlice { list, from, to } }
  })
}

// Other picks may come between a loser's blockers, so each loser has a list of its own.
fn rejections_for_several_rooms(
  items: [Item],
  order: [Size],
  gap: Int,
  stops: [Stop],
  rooms: Int,
  best: Packing,
) -> List<Rejection> {
  proved require is_row_for(stops, items, order, gap), rooms >= 1, best.is_taken.size == stops.size
  proved require packing.are_losses(stops, rooms, best.is_taken, best.losses)

  spec picks = set_of(order, best.is_taken, order.size)
  spec total = plans.value(stops, best.is_taken)

  claim are_explained(items, gap, rooms, picks, total, result)

  proof set_of_is_marked(items, order, best.is_taken, order.size)
  blockers = crowds.blockers(stops, best.is_taken, rooms)
  loser_positions(best.is_taken).map(at => {
    list = blockers[at].map(other => order[other])
    proof blocking_stops_are_blockers(
      items,
      order,
      gap,
      stops,
      rooms,
      best.is_taken,
      picks,
      at,
      blockers[at],
      list,
    )
    proof stop_loss_is_loss(items, order, gap, stops, rooms, total, at, best.losses[at])
    Rejection { item: order[at], loss: best.losses[at], blocking: SharedSlice.all_of(list) }
  })
}

fn loser_positions(is_taken: [Bool]) -> List<Size> {
  claim crowds.is_rising(result) and every at in result { at < is_taken.size and not is_taken[at] }
  claim every at, is_in in is_taken { is_in or result.has(at) }

  var found = List<Size>()
  for at, is_in in is_taken {
    if not is_in { found.push(at) }
  }

  found
}

// A slice that a result can keep, since it has a share of its list.
type SharedSlice { list: Frozen<List<Size>>, from: Size, to: Size } where from <= to <= list.size

fn SharedSlice.all_of(take list: List<Size>) -> SharedSlice {
  SharedSlice { from: 0, to: list.size, list: Frozen.of(list) }
}

fn SharedSlice.items(self) -> [Size] { @list[@from..@to] }
