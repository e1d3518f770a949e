// Finds the items that clash with one another. It reports groups and not pairs, since n items can
// make nearly n * n / 2 pairs.

import ./timeline { Item, precedes }

// Splits `order`, which is in time order, into runs that are linked by clashes, and returns those
// that have more than one item.
pub fn groups(items: [Item], order: [Size], gap: Int) -> List<List<Size>> {
  var found = List<List<Size>>(), from = 0
  while from < order.size {
    to = run_end(items, order, gap, from)
    if to - from > 1 { found.push(order[from..to]) }
    from = to
  }

  found
}

// Returns the first position after `from` whose item is clear of all those from `from` up to it.
fn run_end(items: [Item], order: [Size], gap: Int, from: Int) -> Int {
  var ends_last = from
  for at in from + 1..order.size {
    if precedes(items[order[ends_last]], items[order[at]], gap) { return at }
    if items[order[at]].end > items[order[ends_last]].end { ends_last = at }
  }

  order.size
}
