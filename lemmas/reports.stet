// Why two reports on the same clashes are equal.

part of clashes

// Whether two lists have the same spans, and require the same ones.
pub spec fn require_same_spans(items: [Item], changed: [Item]) -> Bool {
  fitting.have_same_spans(items, changed)
    and every index, item in items { changed[index].is_required == item.is_required }
}

pub proof fn report_remains(
  items: [Item],
  changed: [Item],
  gap: Int,
  report: [List<Size>],
  rooms: Int,
) {
  require require_same_spans(items, changed), is_clash_report(items, gap, report, rooms)
  claim is_clash_report(changed, gap, report, rooms)

  fitting.crowds_remain(
    items,
    changed,
    gap,
    rooms,
    required_indexes(items),
    required_indexes(changed),
  )
  fitting.crowds_remain(
    changed,
    items,
    gap,
    rooms,
    required_indexes(changed),
    required_indexes(items),
  )

  prove are_in_time_order(changed, report)
}

// Whichever of a report's groups has the first item of a linked group has the others too.
proof fn links_hold(
  items: [Item],
  gap: Int,
  report: [List<Size>],
  at: Int,
  group: [Size],
  count: Int,
  rooms: Int,
) {
  require is_clash_report(items, gap, report, rooms), is_linked(items, gap, group, rooms)
  require 0 <= at < report.size, 0 <= count <= group.size
  decreases count
  claim every j in 0..count { report[at].has(group[j]) == report[at].has(group[0]) }

  if count > 0 {
    links_hold(items, gap, report, at, group, count - 1, rooms)
    prove every i in 0..count - 1 {
      if required_clash(items, gap, group[i], group[count - 1], rooms) {
        report[at].has(group[i]) == report[at].has(group[count - 1])
      }
    }
  }
}

proof fn groups_that_meet_are_equal(
  items: [Item],
  gap: Int,
  a: [List<Size>],
  b: [List<Size>],
  g: Int,
  h: Int,
  index: Int,
  rooms: Int,
) {
  require is_clash_report(items, gap, a, rooms), is_clash_report(items, gap, b, rooms)
  require 0 <= g < a.size, 0 <= h < b.size, a[g].has(index), b[h].has(index)
  claim a[g] == b[h]

  links_hold(items, gap, b, h, a[g], a[g].size, rooms)
  links_hold(items, gap, a, g, b[h], b[h].size, rooms)
  timeline.same_in_time_order(items, a[g], b[h])
}

proof fn group_is_in_both(
  items: [Item],
  gap: Int,
  a: [List<Size>],
  b: [List<Size>],
  g: Int,
  rooms: Int,
) {
  require is_clash_report(items, gap, a, rooms),
    is_clash_report(items, gap, b, rooms),
    0 <= g < a.size
  claim a[g].size > 0 and b.has(a[g])

  // The group's first item clashes with something, so the other report names it too.
  first = a[g][0]
  prove any group in b { group.has(first) }
  prove every h, group in b {
    if group.has(first) { a[g] == group }
  } by {
    groups_that_meet_are_equal(items, gap, a, b, g, h, first, rooms)
  }
}

proof fn same_groups_in_time_order(items: [Item], a: [List<Size>], b: [List<Size>]) {
  require are_in_time_order(items, a), are_in_time_order(items, b)
  require every group in a { group.size > 0 and b.has(group) }
  require every group in b { group.size > 0 and a.has(group) }
  decreases a.size
  claim a == b

  if a.size > 0 {
    prove a[0] == b[0] or comes_before(items, a[0][0], b[0][0])
    prove a[0] == b[0] or comes_before(items, b[0][0], a[0][0])
    same_groups_in_time_order(items, a[1..], b[1..])
  }
}

pub proof fn only_one_report(
  items: [Item],
  gap: Int,
  a: [List<Size>],
  b: [List<Size>],
  rooms: Int,
) {
  require is_clash_report(items, gap, a, rooms), is_clash_report(items, gap, b, rooms)
  claim a == b

  prove every g, group in a { group.size > 0 and b.has(group) } by {
    group_is_in_both(items, gap, a, b, g, rooms)
  }

  prove every g, group in b { group.size > 0 and a.has(group) } by {
    group_is_in_both(items, gap, b, a, g, rooms)
  }

  same_groups_in_time_order(items, a, b)
}
