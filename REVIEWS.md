# Reviews

## 2027-01-07, at e073598

No wrong answer or panic was found. There's one bug, of speed.

### Bug: a year of days that have nothing to do with one another takes minutes
- **Input.** A campus with 30 rooms, closed at night, gets 200 requests a day for a year, which is 73,000 in all. Times are in minutes. For day `d` in `0..365` and `k` in `0..200`, a request starts at `1440*d + 480 + 30*((7*k + d) % 24)`, lasts `30*(1 + (5*k + 3*d) % 8)` and is worth `1 + (37*k + 11*d) % 100`. Call `choose(items, gap: 15, rooms: 30)`.
- **Right answer.** A total of 3,046,588 with 26,253 losers, in seconds. No request clashes with one on another day, and 365 calls, one for each day, gave the very same picks, rooms, losses and blockers in 0.7 s altogether.
- **What it did.** It gave that answer after 152 s. Likewise, ten years of 14 drawn requests a day for 3 rooms took 97 s, against 0.1 s day by day.

README.md does warn that time grows with the square of the items, and the 5,000 requests that the owner asked for take a few seconds at most. It's listed as a bug since it's minutes of work where a second would do, for an ordinary venue.

### For the owner to decide
README.md or NOTES.md names each of these gaps, and each could hurt a user.
1. **A cancellation can still move bookings that prefer their rooms, when nobody had to move.** With two rooms, 3..7 worth 2 and 2..3 worth 1 are in room 0, 2..6 worth 3 is in room 1, and 1..5 worth 2 loses. Cancel 2..6, and have the first two prefer room 0. Then 1..5 gets room 0 and both are moved to room 1, though it could have had room 1 itself. In 200 drawn weeks of 100 requests for three rooms, one cancellation moved someone in 49. In 15 of those, the same picks fitted with nobody moved. Being required doesn't protect a booking's room.
2. **One moved pick can move many, with rooms to spare.** With ten rooms, 0..4, 1..5, 2..6 and 3..7 prefer rooms 0, 0, 1, 2, and get 0, 1, 2, 3. Three are moved where one would do.
3. **A caller that gives no preference can stop compiling.** One that passes `choice.rooms` to `fn show(rooms: [Size])` ran at 0872c0c, and now gets a type error. Passing a single room as a `Size` still works.
4. **Long losers can take gigabytes.** With two rooms, 10,000 copies of 0..10,000 worth 1 lose to 10,000 short picks, `i/2..i/2 + 1` worth 5. That took 2 GB, even without reading the lists of blockers.
5. **Many items at once are slow, even if none loses.** With `Int.max_value()` rooms, 20,000 copies of 0..1 worth 1 took 22 s, and 40,000 took 100 s.

### What was tried
All of it went through callers that added the package by `stet add`.
- 40,000 drawn lists of up to 9 items, against a new model that tries every subset and every way to give out rooms. They had ties, empty spans, required items, bad input, preferences that clash or don't exist, and the extremes of Int for times, values, gaps and rooms. Every answer and message agreed.
- The same lists with no preferences gave the same answers as at 0872c0c, before preferences. A million items for one room, and 5,000 for ten, were as fast. Items saved then as JSON or bytes still load.
- 13 shapes of 5,000 and 10,000 items, for 2, 10 and 1,000 rooms. The slowest took 3.3 s and 14 s. README.md's 20,000 and 40,000 requests took 17 s and 77 s here.
- A million picks that prefer low rooms, rooms near 10^17, or multiples of 2^32 or 2^43. Each took 0.5 to 0.7 s, as with no preferences.
- In the 200 weeks above, nobody was moved unless a loser was let in.

## 2027-01-07, a second review, at 7f3e0ab

This one looked where the first didn't, and found no new bug. The code is the same, so the first one's bug and gaps are still open.

### For the owner to decide
Each of these follows the rules in README.md, and could still hurt a user. A *week* here is 100 drawn requests of 1 to 4 hours for three rooms, chosen once, and then again with each pick preferring the room that it got.
1. **A cancellation can cost someone else their booking, even for no gain.** With one room, 9..11 and 11..13 are picked and 10..12 loses, each worth 20. Cancel 9..11, and have 11..13 prefer room 0. Then 10..12 wins the tie, and 11..13 is rejected. With fees by the hour, one cancellation turned another booking away in 256 of 1,000 weeks, and in 42 of those the total was no higher for it. README.md's advice on how "to keep bookings in place" warns that they may be moved, but not that they may be dropped. Making them required too prevents it.
2. **Listing the same requests in another order changes who is booked.** Of two copies of 9..11 worth 20 for one room, the first in the list wins, even if the second won last time and prefers its room. With fees by the hour, shuffling the list turned a booking away in 950 of 1,000 weeks, and with drawn fees in 18. A caller that reads its requests in no fixed order would meet this.
3. **Opening another room moves those who have one.** With one room, 2..6 worth 5 is picked and 0..4 worth 1 loses. With two, 0..4 takes room 0, and 2..6 is moved to the new room, though it prefers room 0. A fourth room moved someone in all 1,000 weeks. This bears on the first open question in NOTES.md.
4. **A venue that's fully taken needs minutes to say so.** With two rooms, two copies of 0..40,000 worth 0 are required, and there's a request `i..i + 1` worth 5 for each `i` in `0..40,000`. None can win. That took 253 s, where README.md's 40,000 requests take a minute, and the same with one room and one required item took 5 ms. With 5,000 requests it took 3 s, which meets the target. Unlike the first review's year, this list doesn't fall into separate days, so try it on any fix for that.

### What was tried
All of it went through callers that added the package by `stet add`.
- 2,000 drawn lists of 20 to 300 items for 1 to 20 rooms, against a new minimum-cost flow solver that solves again for each loser. They had many ties, empty spans, required items, preferences and values near the largest Int. Every pick, room, total and list of blockers agreed, as did 91,409 losses and 464 reports of a clash.
- 300 of those lists gave the same output from a plain build, a release and `stet run --js`.
- Choosing again with nothing changed, a loser removed, a pick's value raised or every pick required. In 2,000 weeks, nobody was moved or dropped.
- Calls on several cores at once, and a rejection that's kept after its result is edited and dropped. Both gave the right answers.
- A caller that `must not panic` can prove that picks, rooms, losers and blockers are safe indexes into its own lists.
- Items, picks, rooms, totals and losses come back from JSON unchanged, as fields of a caller's record. A bare list of items, or a `Problem`, is refused at compile time.
- 8 shapes of about 5,000 items, such as rising and falling fees, nested spans and every phrase of a text, for 2, 10 and 2,500 rooms. The slowest took 2.6 s. A million items for ten rooms took under 0.5 s if all fit, or if all are required and clash.
