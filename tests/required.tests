import bestspans { Problem, choose }
import ./helpers { required, span }

test "a required item displaces better ones on both sides" {
  choice = choose([span(0, 5, 90), required(4, 6, 1), span(5, 9, 90), span(0, 4, 2), span(6, 9, 3)])
  expect choice.picks == [3, 1, 4] and choice.total == 6
}

test "a required item is picked even at a cost" {
  choice = choose([required(0, 1, Int.min_value()), required(1, 2, Int.min_value())])
  expect choice.picks == [0, 1] and choice.total == 2 * i128(Int.min_value())
}

test "every clash between required items is reported at once, and nothing else is" {
  items = [
    required(21, 23, 1),
    required(0, 2, 1),
    span(0, 30, 1),
    required(10, 12, 1),
    required(1, 3, 1),
    required(20, 22, 1),
  ]
  expect choose(items) fails :required_clash([[1, 4], [5, 0]])
}

test "a long item links the short ones inside it into one group" {
  items = [required(0, 10, 1), required(1, 2, 1), required(5, 6, 1), required(10, 11, 1)]
  expect choose(items) fails :required_clash([[0, 1, 2]])
}

test "groups that only touch are kept apart, and equal spans come in the order they were listed" {
  items = [required(2, 4, 1), required(0, 2, 1), required(2, 4, 9), required(0, 2, 9)]
  expect choose(items) fails :required_clash([[1, 3], [0, 2]])
  expect choose(items, gap: 1) fails :required_clash([[1, 3, 0, 2]])
}

test "the gap alone can make required items clash" {
  items = [required(0, 2, 1), required(3, 5, 1)]
  expect choose(items, gap: 1).picks == [0, 1]
  expect choose(items, gap: 2) fails :required_clash([[0, 1]])
}

test "a problem reads as a sentence" {
  expect "{Problem.negative_gap}" == "the gap is negative"
  expect "{Problem.ends_before_start(3)}" == "item 3 ends before it starts"
  expect "{Problem.required_clash([[1, 4], [5, 0]])}" == "required items clash: 1, 4; 5, 0"
}

test "a clash's message has every group and every item, however many" (drawn: List<List<Size>>) {
  // A real report has a group, and each group has at least two items.
  groups = drawn.filter(group => group.size >= 2)
  if groups.is_empty() { return }

  message = "{Problem.required_clash(groups)}"
  lists = message.trim_prefix("required items clash: ").split_text("; ")
  expect lists.map(list => "[{list}]") == groups.map(group => "{group}")
}
