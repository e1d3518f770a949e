import system { FakeLog, FakeStdout }

test "the demo prints the day's bookings, and why the others lost" {
  var stdout = FakeStdout.new()
  code = with Console = edit stdout, Log = FakeLog.new() { main() }
  expect code == 0
  expect stdout.out.utf8_lossy().lines() == [
    "09:00-10:30 Yoga",
    "11:00-13:00 Choir",
    "18:00-20:00 Council",
    "Total: $115",
    "Craft fair clashes with Yoga and Choir: $15 more would tie",
    "Toddlers clashes with Yoga and Choir: $85 more would tie",
    "Wedding clashes with Council: no fee would help",
  ]
}

test "a request that costs money, with nothing in its way, isn't said to clash" {
  choice = bestspans.choose([Item { start: 0, end: 1, value: -7 }])
  expect explain(choice.rejected[0]) == "Yoga would lose money: $7 more would tie"
}
