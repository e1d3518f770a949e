// Finds the required items that clash with one another. It reports groups and not pairs, since n
// items can make nearly n * n / 2 pairs.

import ./timeline { Item, clash, is_in_time_order, is_sound, precedes }

// Splits the required items into runs that are linked by clashes, and returns the runs that have
// more than one item. `order` is every item, in time order.
pub fn groups(items: [Item], order: [Size], gap: Int) -> List<List<Size>> {
  proved require is_sound(items, gap), is_in_time_order(items, order)
  proved require every index in 0..items.size { order.has(index) }
  claim is_clash_report(items, gap, result)

  required = required_items(items, order)
  var found = List<List<Size>>(), from = 0
  while from < required.size {
    invariant 0 <= from <= required.size
    invariant every group in found { is_clashing_group(items, gap, group) }
    invariant every j in 0..required.size {
      every i in 0..j {
        if i < from and clash(items[required[i]], items[required[j]], gap) {
          are_together(found, required[i], required[j])
        }
      }
    }

    decreases required.size - from

    to = run_end(items, required, gap, from)
    if to - from > 1 {
      prove is_clashing_group(items, gap, required[from..to])
      found.push(required[from..to])
    }

    from = to
  }

  found
}

// Returns the indexes of the required items, in time order.
fn required_items(items: [Item], order: [Size]) -> List<Size> {
  proved require is_in_time_order(items, order), every index in 0..items.size { order.has(index) }
  claim is_in_time_order(items, result)
  claim every index, item in items { item.is_required == result.has(index) }

  order.filter(index => items[index].is_required)
}

// Returns the first position after `from` whose item is clear of all those from `from` up to it.
fn run_end(items: [Item], order: [Size], gap: Int, from: Int) -> Int {
  require 0 <= from < order.size
  proved require is_sound(items, gap), is_in_time_order(items, order)
  claim from < result <= order.size
  claim every i in from..result {
    every j in result..order.size { not clash(items[order[i]], items[order[j]], gap) }
  }

  claim result == from + 1
    or every i in from..result { has_rival(items, order, gap, i, from, result) }

  var ends_last = from
  for at in from + 1..order.size {
    invariant from <= ends_last < at
    invariant every i in from..at { items[order[i]].end <= items[order[ends_last]].end }

    if precedes(items[order[ends_last]], items[order[at]], gap) { return at }

    // This is the clash that links the item to its run.
    prove clash(items[order[ends_last]], items[order[at]], gap)
    if items[order[at]].end > items[order[ends_last]].end { ends_last = at }
  }

  order.size
}

// The claims above are written in terms of these definitions.

pub spec fn required_clash(items: [Item], gap: Int, a: Int, b: Int) -> Bool {
  0 <= a < items.size
    and 0 <= b < items.size
    and a != b
    and items[a].is_required
    and items[b].is_required
    and clash(items[a], items[b], gap)
}

// Whether every two required items that clash share a group, and nothing else is in one.
pub spec fn is_clash_report(items: [Item], gap: Int, report: [List<Size>]) -> Bool {
  (every group in report { is_clashing_group(items, gap, group) }) and every a in 0..items.size {
    every b in 0..items.size {
      if required_clash(items, gap, a, b) { are_together(report, a, b) }
    }
  }
}

spec fn is_clashing_group(items: [Item], gap: Int, group: [Size]) -> Bool {
  opaque
  group.size > 0 and every a in group {
    any b in group { required_clash(items, gap, a, b) }
  }
}

spec fn are_together(report: [List<Size>], a: Int, b: Int) -> Bool {
  any group in report { group.has(a) and group.has(b) }
}

spec fn has_rival(items: [Item], order: [Size], gap: Int, at: Int, from: Int, to: Int) -> Bool {
  require is_in_time_order(items, order), 0 <= from <= at < to <= order.size

  any other in from..to {
    other != at and clash(items[order[at]], items[order[other]], gap)
  }
}
