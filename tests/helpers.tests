import bestspans { Choice, Item, Total }

pub fn span(start: Int, end: Int, value: Int) -> Item { Item { start, end, value } }

pub fn required(start: Int, end: Int, value: Int) -> Item {
  Item { start, end, value, is_required: true }
}

// Each rejected item, with its blockers and its loss.
pub fn losers(choice: Choice) -> List<(Size, List<Size>, Total?)> {
  choice.rejected.map(each => (each.item, copy each.blockers(), each.loss))
}
