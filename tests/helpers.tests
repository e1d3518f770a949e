import bestspans { Item }

pub fn span(start: Int, end: Int, value: Int) -> Item { Item { start, end, value } }

pub fn required(start: Int, end: Int, value: Int) -> Item {
  Item { start, end, value, is_required: true }
}
