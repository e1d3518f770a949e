// Items, and how they stand to one another in time.

// Something that wants the positions from `start` up to, but not including, `end`.
pub data Item {
  start: Int,
  end: Int,
  value: Int,
  is_required: Bool = false,
  preferred_room: Int? = none,
}

// Whether `first` ends at least `gap` before `second` starts. Two items clash if neither one
// precedes the other.
pub fn precedes(first: Item, second: Item, gap: Int) -> Bool {
  i128(first.end) + gap <= second.start
}

// Returns the items' indexes, ordered by start, then by end, and then by index.
pub fn time_order(items: [Item]) -> List<Size> {
  claim is_in_time_order(items, result)
  claim every index in 0..items.size { result.has(index) }

  var order = List<Size>.filled_by(items.size, index => index)

  // The end is part of the key so that an empty span comes before a longer one that it precedes.
  // The sort is stable, which leaves equal spans in the order of their indexes.
  order.sort_by(index => (items[index].start, items[index].end))
  order
}

// Returns the first position after `at` whose item doesn't clash with the one at `at`. None of the
// items after that one do either.
pub fn next_clear(sorted: [Item], at: Size, gap: Int) -> Size {
  proved require at < sorted.size, is_sound(sorted, gap)
  proved require every j in 0..sorted.size {
    every i in 0..j { is_no_later(sorted[i], sorted[j]) }
  }

  claim at < result <= sorted.size
  claim every later in at + 1..sorted.size {
    (later < result) == clash(sorted[at], sorted[later], gap)
  }

  item = sorted[at]
  at + 1 + sorted[at + 1..].partition_point(later => not precedes(item, later, gap))
}

// Returns the range of `picks` that clash with `item`. The picks are clash-free and in time order,
// so those that clash with any one item are next to each other.
pub fn clashing_range(picks: [Item], item: Item, gap: Int) -> (Size, Size) {
  proved require is_sound(picks, gap)
  proved require every j in 0..picks.size {
    every i in 0..j { picks[i].end + gap <= picks[j].start }
  }

  claim result.0 <= result.1 <= picks.size
  claim every at, pick in picks { (result.0 <= at < result.1) == clash(item, pick, gap) }

  from = picks.partition_point(pick => precedes(pick, item, gap))
  count = picks[from..].partition_point(pick => not precedes(item, pick, gap))
  (from, from + count)
}

// The package's claims are written in terms of these definitions.

pub spec fn is_sound(items: [Item], gap: Int) -> Bool {
  gap >= 0 and every item in items { item.start <= item.end }
}

// Two items clash if each starts before the other's turnaround is over.
pub spec fn clash(a: Item, b: Item, gap: Int) -> Bool {
  a.start < b.end + gap and b.start < a.end + gap
}

pub spec fn is_no_later(a: Item, b: Item) -> Bool {
  a.start < b.start or (a.start == b.start and a.end <= b.end)
}

// Whether item `a` comes before item `b` in time order: by start, then by end, and then by index.
pub spec fn comes_before(items: [Item], a: Int, b: Int) -> Bool {
  0 <= a < items.size
    and 0 <= b < items.size
    and is_no_later(items[a], items[b])
    and (a < b or not is_no_later(items[b], items[a]))
}

// Whether `indexes` names different items, in time order.
pub spec fn is_in_time_order(items: [Item], indexes: [Int]) -> Bool {
  (every index in indexes { 0 <= index < items.size }) and every j in 0..indexes.size {
    every i in 0..j { comes_before(items, indexes[i], indexes[j]) }
  }
}

pub proof fn same_in_time_order(items: [Item], a: [Size], b: [Size]) {
  require is_in_time_order(items, a), is_in_time_order(items, b)
  require every index in a { b.has(index) }, every index in b { a.has(index) }
  decreases a.size
  claim a == b

  if a.size > 0 { same_in_time_order(items, a[1..], b[1..]) }
}
