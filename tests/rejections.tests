import bestspans { choose }
import ./helpers { losers, required, span }

test "a rejection names the picks in its way, in time order" {
  items = [span(5, 9, 4), span(2, 7, 6), span(0, 4, 3), span(9, 10, 1)]
  expect losers(choose(items)) == [(1, [2, 0], 1)]
}

test "a pick within the gap is in the way" {
  items = [span(0, 2, 5), span(3, 4, 1), span(5, 7, 5), span(9, 10, 5)]
  expect losers(choose(items, gap: 2)) == [(1, [0, 2], 9)]
}

test "the loss counts the items that could come back once the blockers are gone" {
  items = [span(0, 10, 10), span(0, 5, 3), span(5, 10, 6)]
  expect losers(choose(items)) == [(1, [0], 1), (2, [0], 1)]
}

test "the loser of a tie has a loss of 0" {
  expect losers(choose([span(0, 1, 5), span(0, 1, 5)])) == [(1, [0], 0)]
}

test "an item that clashes with a required one can't win at any value, whichever starts first" {
  items = [span(0, 5, 90), required(4, 6, 1), span(5, 9, 90), span(7, 8, 1)]
  expect losers(choose(items)) == [(0, [1], none), (2, [1, 3], none)]
}

test "a costly item can be rejected with nothing in its way" {
  expect losers(choose([span(0, 1, -7)])) == [(0, [], 7)]
}

test "a loss can be too large for an Int" {
  items = [span(0, 1, Int.max_value()), span(0, 1, Int.min_value())]
  expect losers(choose(items)) == [(1, [0], i128(Int.max_value()) - Int.min_value())]
}
