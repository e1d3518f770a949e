// Chooses for two rooms or more, in these steps:
//
// 1. rows.stet turns the items into stops.
// 2. crowds.stet and clashes.stet find any required items that don't fit, and then the call fails.
// 3. packing.stet finds the picks and the losses, in stages that it lists.
// 4. allotting.stet gives the picks their rooms.
// 5. rejections.stet explains the other items.

part of bestspans

import ./crowds { covers, load, meet_where_busy, takes }
import ./packing { Packing }
import ./plans { Rival, is_feasible }

fn choose_for_several_rooms(items: [Item], order: [Size], gap: Int, rooms: Int) -> Choice
    fails Problem {
  proved require is_sound(items, gap), rooms >= 1
  proved require is_in_time_order(items, order), every index in 0..items.size { order.has(index) }
  claim succeeds == is_solvable_in(items, gap, rooms)
  claim if fails problem {
    problem is :required_clash(report) and is_clash_report(items, gap, report, rooms)
  }

  claim if succeeds {
    is_best(items, gap, rooms, result.picks, result.total)
      and are_right_rooms(items, gap, result.picks, result.rooms, rooms)
      and (every room in result.rooms { room < rooms })
      and are_explained(items, gap, rooms, result.picks, result.total, result.rejected)
  }

  stops = stops_for(items, order, gap)
  groups = crowded_groups(items, order, gap, stops, rooms)
  proof clashes.report_shows_any_clash(items, gap, groups, rooms)
  if not groups.is_empty() { fail :required_clash(groups) }

  proof no_crowd_is_no_overload(
    items,
    order,
    gap,
    stops,
    rooms,
    required_indexes(items),
    rows.required(stops),
  )
  best = packing.best(stops, rooms)
  (picks, total) = picks_and_total(order, stops, best.is_taken)
  proof packing_is_best(items, order, gap, stops, rooms, best.is_taken, picks)

  given = allotting.give_rooms(items, picks, gap, rooms)
  prove every at, room in given { room < rooms } by {
    there_are_rooms_enough(items, gap, rooms, picks, given, at)
  }

  rejected = rejections_for_several_rooms(items, order, gap, stops, rooms, best)
  Choice { picks, rooms: given, total, rejected }
}

// Returns the required items that are in a crowd of them, grouped by the crowds that link them.
fn crowded_groups(
  items: [Item],
  order: [Size],
  gap: Int,
  stops: [Stop],
  rooms: Int,
) -> List<List<Size>> {
  proved require is_row_for(stops, items, order, gap), rooms >= 1
  claim is_clash_report(items, gap, result, rooms)

  stand_ins = crowds.cut_to_crowds(stops, rooms)
  groups = clashes.groups(stand_ins, List<Size>.filled_by(stops.size, at => at), 0)
  report = groups.map(group => group.map(at => order[at]))
  proof stand_ins_clash_alike(items, order, gap, stops, rooms, stand_ins)
  proof clashes.report_carries_over(stand_ins, groups, items, order, gap, rooms, report)
  report
}

fn picks_and_total(order: [Size], stops: [Stop], is_taken: [Bool]) -> (List<Size>, Total) {
  proved require stops.size == order.size, is_taken.size == order.size
  claim result.0 == set_of(order, is_taken, order.size) and result.1 == plans.value(stops, is_taken)

  var picks = List<Size>(), total: Total = 0
  for at, index in order {
    if is_taken[at] {
      picks.push(index)
      total += stops[at].value
    }
  }

  (picks, total)
}
