test "it agrees with a search from the start" (first: List<Int>, changes: List<(u8, Int)>) {
  var numbers = copy first, peaks = Peaks(first)
  for (place, number) in changes {
    if not numbers.is_empty() {
      numbers[place % numbers.size] = number
      peaks.set(place % numbers.size, number)
    }

    for least in numbers + [number, Int.max_value()] {
      expect peaks.first_at_least(least)
        == (numbers.find_where(each => each >= least) else numbers.size)
    }
  }
}
