// Items, and how they stand to one another in time.

// Something that wants the positions from `start` up to, but not including, `end`.
pub data Item { start: Int, end: Int, value: Int, is_required: Bool = false }

// Whether `first` ends at least `gap` before `second` starts. Two items clash if neither one
// precedes the other.
pub fn precedes(first: Item, second: Item, gap: Int) -> Bool {
  i128(first.end) + gap <= second.start
}

// Returns the items' indexes, ordered by start, then by end, and then by index.
pub fn time_order(items: [Item]) -> List<Size> {
  var order = List<Size>.filled_by(items.size, index => index)

  // The end is part of the key so that an empty span comes before a longer one that it precedes.
  order.sort_by(index => (items[index].start, items[index].end))
  order
}

// Returns the range of `picks` that clash with `item`. The picks are clash-free and in time order,
// so those that clash with any one item are next to each other.
pub fn clashing_range(picks: [Item], item: Item, gap: Int) -> (Size, Size) {
  from = picks.partition_point(pick => precedes(pick, item, gap))
  count = picks[from..].partition_point(pick => not precedes(item, pick, gap))
  (from, from + count)
}
