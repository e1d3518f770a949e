// Why a report for one room, on items that stand in for others, is a report on those for several.

part of clashes

// Whether two stand-ins clash just if their items share a crowd. They're in the items' time order.
pub spec fn clash_alike(
  stand_ins: [Item],
  items: [Item],
  order: [Size],
  gap: Int,
  rooms: Int,
) -> Bool {
  stand_ins.size == order.size
    and (every at, each in stand_ins { each.start == at })
    and every a in 0..order.size {
      every b in 0..order.size {
        required_clash(stand_ins, 0, a, b, 1)
          == required_clash(items, gap, order[a], order[b], rooms)
      }
    }
}

pub spec fn names_items(order: [Size], positions: [Size], indexes: [Size]) -> Bool {
  indexes.size == positions.size
    and every i, at in positions { at < order.size and indexes[i] == order[at] }
}

proof fn group_carries_over(
  stand_ins: [Item],
  group: [Size],
  items: [Item],
  order: [Size],
  gap: Int,
  rooms: Int,
  named: [Size],
) {
  require is_in_time_order(items, order),
    clash_alike(stand_ins, items, order, gap, rooms),
    names_items(order, group, named)
  require is_clashing_group(stand_ins, 0, group, 1),
    is_linked(stand_ins, 0, group, 1),
    is_in_time_order(stand_ins, group)
  claim is_clashing_group(items, gap, named, rooms)
  claim is_linked(items, gap, named, rooms)
  claim is_in_time_order(items, named)
  claim every at in group { named.has(order[at]) }
}

pub proof fn report_carries_over(
  stand_ins: [Item],
  found: [List<Size>],
  items: [Item],
  order: [Size],
  gap: Int,
  rooms: Int,
  report: [List<Size>],
) {
  require is_in_time_order(items, order), every index in 0..items.size { order.has(index) }
  require clash_alike(stand_ins, items, order, gap, rooms), is_clash_report(stand_ins, 0, found, 1)
  require report.size == found.size,
    every g, group in found { names_items(order, group, report[g]) }
  claim is_clash_report(items, gap, report, rooms)

  prove every g, named in report {
    is_clashing_group(items, gap, named, rooms)
      and is_linked(items, gap, named, rooms)
      and is_in_time_order(items, named)
      and every at in found[g] { named.has(order[at]) }
  } by {
    group_carries_over(stand_ins, found[g], items, order, gap, rooms, named)
  }

  prove are_in_time_order(items, report)
  prove every a in 0..order.size {
    every b in 0..order.size {
      if required_clash(items, gap, order[a], order[b], rooms) {
        are_together(report, order[a], order[b])
      }
    }
  } by {
    prove are_together(found, a, b)
  }
}

pub proof fn report_shows_any_clash(items: [Item], gap: Int, report: [List<Size>], rooms: Int) {
  require is_clash_report(items, gap, report, rooms)
  claim report.is_empty() == fitting.fits(items, gap, rooms, required_indexes(items))
}
