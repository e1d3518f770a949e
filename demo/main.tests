import system { FakeLog, FakeStdout }

test "the demo prints the day's bookings, and why the others lost" {
  var stdout = FakeStdout.new()
  code = with Console = edit stdout, Log = FakeLog.new() { main() }
  expect code == 0
  expect stdout.out.utf8_lossy().lines() == [
    "09:00-10:30 Yoga",
    "11:00-13:00 Choir",
    "18:00-20:00 Council",
    "Total: $115",
    "Craft fair clashes with Yoga and Choir: $15 more would tie",
    "Toddlers clashes with Yoga and Choir: $85 more would tie",
    "Wedding clashes with Council: no fee would help",
  ]
}

test "a loser gets a whole sentence, however many picks are in its way" {
  reasons = ["would lose money", "clashes with Craft fair", "clashes with Craft fair and Toddlers"]
  count = each(0..reasons.size)
  rivals = List.filled_by(count, i => Item { start: i, end: i + 1, value: 0 })
  choice = bestspans.choose([Item { start: 0, end: 9, value: -7 }] + rivals)
  expect explain(choice.rejected[0]) == "Yoga {reasons[count]}: $7 more would tie"
}
