import bestspans { choose }
import ./helpers { required, span }

const lowest = Int.min_value()
const highest = Int.max_value()

test "no items make an empty choice" {
  choice = choose([])
  expect choice.picks.is_empty() and choice.total == 0
}

test "two small items beat the large one across them, and come in time order" {
  choice = choose([span(5, 9, 4), span(2, 7, 6), span(0, 4, 3)])
  expect choice.picks == [2, 0] and choice.total == 7
}

test "spans that touch only clash if there's a gap" {
  items = [span(9, 11, 1), span(11, 12, 2)]
  expect choose(items).picks == [0, 1]
  expect choose(items, gap: 1).picks == [1]
}

test "exactly the gap is enough" {
  items = [span(0, 10, 1), span(25, 30, 2)]
  expect choose(items, gap: 15).picks == [0, 1]
  expect choose(items, gap: 16).picks == [1]
}

test "an empty span fits at either edge of another, but not inside it" {
  items = [span(0, 4, 9), span(4, 4, 1), span(2, 2, 1), span(0, 0, 1), span(0, 0, 1)]
  expect choose(items).picks == [3, 4, 0, 1]
}

test "a worthless item is picked if it fits, and a costly one isn't" {
  expect choose([span(0, 1, 0), span(1, 2, -1)]).picks == [0]
}

test "a tie goes to the earlier start, then the earlier end, then the item listed first" {
  expect choose([span(1, 3, 5), span(0, 4, 5)]).picks == [1]
  expect choose([span(0, 4, 5), span(0, 3, 5)]).picks == [1]
  expect choose([span(0, 4, 5), span(0, 4, 5)]).picks == [0]
}

test "a tie between sets is settled by the first item that they don't share, whatever their sizes" {
  expect choose([span(0, 1, 1), span(2, 4, 1), span(4, 6, 1), span(1, 6, 2)]).picks == [0, 3]
  expect choose([span(0, 1, 1), span(2, 4, 1), span(4, 6, 1), span(3, 6, 2)]).picks == [0, 1, 2]
}

test "the most extreme numbers don't overflow" {
  items = [span(lowest, lowest, highest), span(-1, 0, highest), span(highest, highest, highest)]
  choice = choose(items, gap: highest)
  expect choice.picks == [0, 1, 2] and choice.total == 3 * i128(highest)
}

test "a negative gap or a backward span is refused" {
  items = [span(0, 1, 1), span(5, 4, 1), span(3, 2, 1)]
  expect choose(items, gap: -1) fails :negative_gap
  expect choose(items) fails :ends_before_start(1)
}

test "a bad gap or span is reported before required items that clash" {
  items = [required(0, 2, 1), required(1, 3, 1), span(5, 4, 1)]
  expect choose(items, gap: -1) fails :negative_gap
  expect choose(items) fails :ends_before_start(2)
}
