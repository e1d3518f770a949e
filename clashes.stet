// Finds the required items that clash with one another. It reports groups and not pairs, since n
// items can make nearly n * n / 2 pairs.

part lemmas/clashes, lemmas/reports

import ./fitting { required_indexes, share_crowd }
import ./timeline { Item, clash, comes_before, is_in_time_order, is_sound, precedes }

// Splits the required items into runs that are linked by clashes, and returns the runs that have
// more than one item. `order` is every item, in time order.
pub fn groups(items: [Item], order: [Size], gap: Int) -> List<List<Size>> {
  proved require is_sound(items, gap), is_in_time_order(items, order)
  proved require every index in 0..items.size { order.has(index) }
  claim is_clash_report(items, gap, result, 1)

  required = required_items(items, order)
  var found = List<List<Size>>(), from = 0
  while from < required.size {
    invariant 0 <= from <= required.size
    invariant every group in found {
      is_clashing_group(items, gap, group, 1) and is_linked(items, gap, group, 1)
    }

    invariant are_in_time_order(items, found)
    invariant every group in found {
      every index in group {
        every later in from..required.size { comes_before(items, index, required[later]) }
      }
    }

    invariant every j in 0..required.size {
      every i in 0..j {
        if i < from and clash(items[required[i]], items[required[j]], gap) {
          are_together(found, required[i], required[j])
        }
      }
    }

    decreases required.size - from

    to = run_end(items, required, gap, from)
    if to - from > 1 {
      prove is_clashing_group(items, gap, required[from..to], 1)
      prove is_linked(items, gap, required[from..to], 1)
      found.push(required[from..to])
    }

    from = to
  }

  found
}

// Returns the indexes of the required items, in time order.
fn required_items(items: [Item], order: [Size]) -> List<Size> {
  proved require is_in_time_order(items, order), every index in 0..items.size { order.has(index) }
  claim is_in_time_order(items, result)
  claim every index, item in items { item.is_required == result.has(index) }

  order.filter(index => items[index].is_required)
}

// Returns the first position after `from` whose item is clear of all those from `from` up to it.
fn run_end(items: [Item], order: [Size], gap: Int, from: Int) -> Int {
  require 0 <= from < order.size
  proved require is_sound(items, gap), is_in_time_order(items, order)
  claim from < result <= order.size
  claim every i in from..result {
    every j in result..order.size { not clash(items[order[i]], items[order[j]], gap) }
  }

  claim every j in from + 1..result {
    any i in from..j { clash(items[order[i]], items[order[j]], gap) }
  }

  var ends_last = from
  for at in from + 1..order.size {
    invariant from <= ends_last < at
    invariant every i in from..at { items[order[i]].end <= items[order[ends_last]].end }

    if precedes(items[order[ends_last]], items[order[at]], gap) { return at }

    // This is the clash that links the item to its run.
    prove clash(items[order[ends_last]], items[order[at]], gap)
    if items[order[at]].end > items[order[ends_last]].end { ends_last = at }
  }

  order.size
}

// The claims above are written in terms of these definitions.

// Whether two items are in a crowd of required items. Below, that's what it means for them to
// clash.
pub spec fn required_clash(items: [Item], gap: Int, a: Int, b: Int, rooms: Int) -> Bool {
  opaque

  claim if result { 0 <= a < items.size and 0 <= b < items.size }
  claim if rooms == 1 {
    result
      == (0 <= a < items.size
        and 0 <= b < items.size
        and a != b
        and items[a].is_required
        and items[b].is_required
        and clash(items[a], items[b], gap))
  }

  share_crowd(items, gap, rooms, required_indexes(items), a, b)
}

// Whether every two required items that clash share a group, nothing else is in one, no group joins
// unrelated clashes, and all of it is in time order. Only one report meets all of these.
pub spec fn is_clash_report(items: [Item], gap: Int, report: [List<Size>], rooms: Int) -> Bool {
  (every group in report {
    is_clashing_group(items, gap, group, rooms) and is_linked(items, gap, group, rooms)
  })
    and are_in_time_order(items, report)
    and every a in 0..items.size {
      every b in 0..items.size {
        if required_clash(items, gap, a, b, rooms) { are_together(report, a, b) }
      }
    }
}

spec fn is_clashing_group(items: [Item], gap: Int, group: [Size], rooms: Int) -> Bool {
  opaque
  group.size > 0 and every a in group {
    any b in group { required_clash(items, gap, a, b, rooms) }
  }
}

// Whether each item after the first clashes with one before it, so that a chain of clashes leads
// from any item to the first.
spec fn is_linked(items: [Item], gap: Int, group: [Size], rooms: Int) -> Bool {
  opaque
  every j in 1..group.size {
    any i in 0..j { required_clash(items, gap, group[i], group[j], rooms) }
  }
}

// Whether the items are in time order within each group, and from each group to the later ones. So
// no item or group is there twice.
spec fn are_in_time_order(items: [Item], report: [List<Size>]) -> Bool {
  (every group in report { is_in_time_order(items, group) }) and every j in 0..report.size {
    every i in 0..j {
      every a in report[i] {
        every b in report[j] { comes_before(items, a, b) }
      }
    }
  }
}

spec fn are_together(report: [List<Size>], a: Int, b: Int) -> Bool {
  any group in report { group.has(a) and group.has(b) }
}

// If no clash joins `half` to the rest of a linked group, then all of the group is on one side.
pub proof fn links_cross(
  items: [Item],
  gap: Int,
  group: [Size],
  half: [Size],
  count: Int,
  rooms: Int,
) {
  require is_linked(items, gap, group, rooms), 0 <= count <= group.size
  decreases count
  claim (every j in 0..count { half.has(group[j]) == half.has(group[0]) }) or any a in group {
    any b in group {
      half.has(a) and not half.has(b) and required_clash(items, gap, a, b, rooms)
    }
  }

  if count > 0 { links_cross(items, gap, group, half, count - 1, rooms) }
}
