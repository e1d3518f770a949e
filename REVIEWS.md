# Reviews

## 2027-01-07, at e073598

No wrong answer or panic was found. There's one bug, of speed.

### Bug: a year of days that have nothing to do with one another takes minutes
- **Input.** A campus with 30 rooms, closed at night, gets 200 requests a day for a year, which is 73,000 in all. Times are in minutes. For day `d` in `0..365` and `k` in `0..200`, a request starts at `1440*d + 480 + 30*((7*k + d) % 24)`, lasts `30*(1 + (5*k + 3*d) % 8)` and is worth `1 + (37*k + 11*d) % 100`. Call `choose(items, gap: 15, rooms: 30)`.
- **Right answer.** A total of 3,046,588 with 26,253 losers, in seconds. No request clashes with one on another day, and 365 calls, one for each day, gave the very same picks, rooms, losses and blockers in 0.7 s altogether.
- **What it did.** It gave that answer after 152 s. Likewise, ten years of 14 drawn requests a day for 3 rooms took 97 s, against 0.1 s day by day.

README.md does warn that time grows with the square of the items, and the 5,000 requests that the owner asked for take a few seconds at most. It's listed as a bug since it's minutes of work where a second would do, for an ordinary venue.

### For the owner to decide
README.md or NOTES.md names each of these gaps, and each could hurt a user.
1. **A cancellation can still move bookings that prefer their rooms, when nobody had to move.** With two rooms, 3..7 worth 2 and 2..3 worth 1 are in room 0, 2..6 worth 3 is in room 1, and 1..5 worth 2 loses. Cancel 2..6, and have the first two prefer room 0. Then 1..5 gets room 0 and both are moved to room 1, though it could have had room 1 itself. In 200 drawn weeks of 100 requests for three rooms, one cancellation moved someone in 49. In 15 of those, the same picks fitted with nobody moved. Being required doesn't protect a booking's room.
2. **One moved pick can move many, with rooms to spare.** With ten rooms, 0..4, 1..5, 2..6 and 3..7 prefer rooms 0, 0, 1, 2, and get 0, 1, 2, 3. Three are moved where one would do.
3. **A caller that gives no preference can stop compiling.** One that passes `choice.rooms` to `fn show(rooms: [Size])` ran at 0872c0c, and now gets a type error. Passing a single room as a `Size` still works.
4. **Long losers can take gigabytes.** With two rooms, 10,000 copies of 0..10,000 worth 1 lose to 10,000 short picks, `i/2..i/2 + 1` worth 5. That took 2 GB, even without reading the lists of blockers.
5. **Many items at once are slow, even if none loses.** With `Int.max_value()` rooms, 20,000 copies of 0..1 worth 1 took 22 s, and 40,000 took 100 s.

### What was tried
All of it went through callers that added the package by `stet add`.
- 40,000 drawn lists of up to 9 items, against a new model that tries every subset and every way to give out rooms. They had ties, empty spans, required items, bad input, preferences that clash or don't exist, and the extremes of Int for times, values, gaps and rooms. Every answer and message agreed.
- The same lists with no preferences gave the same answers as at 0872c0c, before preferences. A million items for one room, and 5,000 for ten, were as fast. Items saved then as JSON or bytes still load.
- 13 shapes of 5,000 and 10,000 items, for 2, 10 and 1,000 rooms. The slowest took 3.3 s and 14 s. README.md's 20,000 and 40,000 requests took 17 s and 77 s here.
- A million picks that prefer low rooms, rooms near 10^17, or multiples of 2^32 or 2^43. Each took 0.5 to 0.7 s, as with no preferences.
- In the 200 weeks above, nobody was moved unless a loser was let in.
