# bestspans

This Stet package chooses the most valuable set of spans that don't clash, such as phrases marked in a text or bookings for a hall. You can require some items, ask for a gap between them, fill several rooms at once, and say which room an item prefers. For every item that loses, it lists the chosen items in its way, and says how much more it would need to be worth.

## Getting started

Run this in your project, where DIR is the folder that holds this package. If you have no project yet, `stet new . tool empty` makes one in an empty folder.

    stet add DIR local/bestspans

This program chooses among three phrases that overlap. Save it as src/main.stet, and run `stet run src/main.stet`:

```stet
import local/bestspans { Item, choose }

fn main() {
  text = "New York Times Square"
  items = [
    Item { start: 0, end: 14, value: 9 },
    Item { start: 0, end: 8, value: 5 },
    Item { start: 9, end: 21, value: 6 },
  ]

  phrases = items.map(item => text[item.start..item.end])
  choice = choose(items, gap: 1)
  for pick in choice.picks { Console.print("keep {phrases[pick]}") }
  for rejection in choice.rejected {
    blockers = rejection.blockers().map(pick => phrases[pick]).join(" and ")
    against = if blockers.is_empty() { "" } else { " against {blockers}" }

    // The loss is what it takes to tie, so one more is sure to win.
    need = if rejection.loss is some(loss) { "would win with {loss + 1} more" } else { "can't win" }
    Console.print("{phrases[rejection.item]} {need}{against}")
  }
}
```

That prints:

    keep New York
    keep Times Square
    New York Times would win with 3 more against New York and Times Square

For a longer example, run `stet run demo/main.stet` in this folder. [That program](demo/main.stet) books a hall, with a turnaround time and a required booking.

## What you pass in

The call is `choose(items, gap: 0, rooms: 1)`, and each item is an `Item { start, end, value, is_required: false, preferred_room: none }`. You can leave out anything that's shown with a default. Starts, ends, values and preferred rooms can be any Int.

An item's *span* runs from its start up to, but not including, its end. Two items *clash* unless one ends at least `gap` before the other starts, so with no gap they may touch. A span may be empty, and still clashes with one that it's strictly inside.

Rooms are alike, and are numbered from 0. A set of items *fits* if each can be given one room for its whole span, with no clash inside any room. With one room, a set fits if none of its items clash.

## What you get back

The *picks* are the most valuable set that fits and has every required item. Each other item is a *loser*. The result names an item by its index in your list, and lists items in *time order*, which is by start, then by end, and then by index.

A loser's *blockers* are the picks in its way. With one room, those are the picks that clash with it. In general, they're the picks that are in some crowd made of it and picks. A *crowd* is a set of items that all clash with one another, and that has one item more than there are rooms.

| In the result | What it is |
|-|-|
| `choice.picks` | It lists the picks, in time order. |
| `choice.rooms` | It has the room of each pick, so `picks[at]` is in `rooms[at]`. They're given out by the rule under [Preferred rooms](#preferred-rooms). A `Room` is an Int from 0 up, and can be too large for a `Size`. |
| `choice.total` | It's what the picks are worth. Totals and losses are i128s, so they can't overflow. |
| `choice.rejected` | It has a `Rejection` for each loser, in time order. |
| `rejection.item` | It's the loser's index. |
| `rejection.blockers()` | It lists the loser's blockers, in time order. |
| `rejection.loss` | It's how far the total would fall if the loser were required, with every pick free to change room. With that much more value the loser would tie, and with any more it would win, if no other item changed. It's `none` if the loser and the required items don't fit together. |

An item worth less than 0 is only picked if it's required, and may be rejected with no blockers.

If two sets tie, the one with the earliest item that they don't share wins, going by time order. So an item worth 0 is picked if it fits.

**Listing the same requests in another order can change who wins a tie,** since of two with the same start and end, the one that's listed first counts as the earlier. So list them in a fixed order, such as by when they were made.

## When it fails

`choose` fails with a `Problem` if its input has one of these faults. You can match on a problem, or print it as a message.

| It fails with | When |
|-|-|
| `:negative_gap` | The gap is less than 0. |
| `:no_rooms` | There's less than 1 room. |
| `:ends_before_start(index)` | That item's end is less than its start. |
| `:required_clash(groups)` | The required items don't fit. It names each one that's in a crowd of required items. Those that share such a crowd, directly or through others, share a group, as in `[[1, 4], [5, 0]]`. |

If there are several faults, the first in this table is reported. Of several backward spans, it's the first in your list.

## Several rooms

Say how many rooms there are, and each pick is given one. Unless items prefer rooms, it's the lowest in which the pick clashes with no earlier one:

```stet
import local/bestspans { Item, choose }

fn main() {
  names = ["Fair", "Yoga", "Choir", "Chess"]
  items = [
    Item { start: 9, end: 19, value: 30 },
    Item { start: 9, end: 11, value: 90 },
    Item { start: 13, end: 15, value: 50 },
    Item { start: 14, end: 17, value: 70 },
  ]

  choice = choose(items, rooms: 2)
  for at, pick in choice.picks { Console.print("{names[pick]} gets room {choice.rooms[at]}") }
  for rejection in choice.rejected {
    blockers = rejection.blockers().map(pick => names[pick]).join(" and ")
    against = if blockers.is_empty() { "" } else { " against {blockers}" }
    need = if rejection.loss is some(loss) { "would win with {loss + 1} more" } else { "can't win" }
    Console.print("{names[rejection.item]} {need}{against}")
  }
}
```

That prints:

    Yoga gets room 0
    Choir gets room 0
    Chess gets room 1
    Fair would win with 21 more against Choir and Chess

Yoga isn't blamed, since it only meets the fair while a room stands free.

## Preferred rooms

Any item may prefer a room, by its number:

```stet
import local/bestspans { Item, choose }

fn main() {
  names = ["Choir", "Yoga", "Chess"]
  items = [
    Item { start: 9, end: 15, value: 50, preferred_room: 2 },
    Item { start: 10, end: 12, value: 90 },
    Item { start: 11, end: 17, value: 70, preferred_room: 2 },
  ]

  choice = choose(items, rooms: 3)
  for at, pick in choice.picks {
    room = choice.rooms[at]
    is_moved = items[pick].preferred_room is some(preferred) and preferred != room
    Console.print("{names[pick]} {if is_moved { "is moved to" } else { "gets" }} room {room}")
  }
}
```

That prints:

    Choir gets room 2
    Yoga gets room 0
    Chess is moved to room 1

The picks are given their rooms in time order. A room is *free* for a pick if it exists and the pick clashes with no earlier pick there. Each pick gets:

1. the room that it prefers, if that's free, even if lower ones stand empty;
2. otherwise the lowest free room that isn't preferred by any later pick that clashes with it;
3. otherwise the lowest free room.

A later pick's preference counts whether or not it's met in the end. An earlier pick keeps its room, even if a later one that prefers it is required.

This rule won't always move the fewest bookings. With two rooms, say that 0..2 and 1..4 prefer none, and 3..5 prefers room 1. They get rooms 0, 1 and 0, though with 1, 0 and 1 nobody would be moved.

A preference for a room that doesn't exist counts as none, so you can try the same list with fewer rooms. A loser's preference has no effect. Preferences never change the picks, the total, a loss, a list of blockers or a failure.

## Choosing again

**A preference doesn't keep a booking.** It only says which room an item would like if it's picked. When you choose again, a cancellation may let a loser in, and that may push out a booking that you'd promised. So make each promised booking required too:

```stet
import local/bestspans { Item, choose }

fn main() {
  names = ["Yoga", "Choir", "Chess"]
  var items = [
    Item { start: 9, end: 11, value: 20 },
    Item { start: 11, end: 13, value: 20 },
    Item { start: 10, end: 12, value: 20 },
  ]

  promised = choose(items)
  for at, pick in promised.picks {
    items[pick].is_required = true
    items[pick].preferred_room = promised.rooms[at]
  }

  // Yoga is cancelled.
  choice = choose(items[1..])
  for at, pick in choice.picks {
    Console.print("{names[1..][pick]} keeps room {choice.rooms[at]}")
  }
}
```

That prints:

    Choir keeps room 0

If the choir only preferred its room, chess would win the tie, and the choir would be rejected.

Being required keeps a booking, but not always its room. If each prefers the room that it was given, then with the same times, gap and rooms, nobody is moved unless something is picked that wasn't before. A new pick can take a room that a later booking prefers, if it prefers that room too, or if every free room is wanted. Moving that booking may then move others.

Keep the requests in the same order each time, since their order can settle a tie.

## Time and memory

With one room, a call takes O(n log n) time and O(n) memory for n items, however many overlap. A million items take about a second, and 130 to 160 MB, counting the list itself.

With several rooms, the list is split into *parts* that don't clash with one another, counting the gap, such as the days of a venue that closes at night. A call takes O(n log n) time, plus the time to list the blockers, plus O(m² log m) for each part whose m items don't all fit. A request that doesn't fit with the required items is left out first, so it doesn't add to a part or join two.

These times include every loss and every list of blockers:

| The list | How time grows | For example |
|-|-|-|
| Nothing loses | O(n log n) | 40,000 items at once take 10 ms, and a million take under a second. |
| The required items leave no room | O(n log n), plus the blockers | Refusing 40,000 requests for 2 rooms takes 10 ms, and a million take under a second. |
| Many small parts | As a call for each part would | A year of 200 requests a day for 30 rooms takes half a second. |
| One large part, with losers | O(n² log n) | For 10 rooms with half the requests losing, 5,000 take about a second, 20,000 take about 20 seconds and 40,000 take over a minute. |

It takes little to make a list of that last kind. One loser among many items at once does, and so does one item that spans all the days, even if it's required.

With several rooms, memory is O(n) plus the lists of blockers, which are all kept. It's about 16 MB for the 40,000 requests in the table's last row, and 200 MB for a million items at once. The lists can grow to O(n²) if long items lose: 2,500 losers with 2,500 blockers each take about 100 MB.

The bounds hold with preferences or without. None grows with the number of rooms or a preferred room's number, and rooms beyond the number of items cost nothing.

## What's proved

These are proved for every input and every number of rooms, given that the standard library keeps its own claims. The claims are on `choose` in [bestspans.stet](bestspans.stet), and in [proved.stet](proved.stet). They're written in the terms of [definitions.stet](definitions.stet), which your own claims can use too.

- The picks include every required item, and are in time order.
- Every pick has one of the rooms, and no room is ever double-booked, counting the gap.
- Each pick has the room that it prefers, if that's free. Otherwise it has the lowest free room that no later pick that clashes with it prefers, and failing that the lowest free room. With no preferences, each has the lowest free room.
- A pick only takes a room that it didn't ask for from a later pick that did, if every free room is preferred by some later pick that clashes with it.
- If every pick prefers a room that exists, and no two that clash prefer the same, they all get their rooms.
- Preferences never change the picks, the total, a loss, a list of blockers or a failure.
- A loser's preference has no effect on anyone's room. Nor does a preference for a room that doesn't exist.
- The total is what the picks are worth, and no set that fits and has the required items is worth more.
- If another such set ties with the picks, the earliest item that's in just one of the two is a pick.
- Every item that isn't picked is rejected once, in time order.
- A loser's blockers are exactly the picks that it would be in a crowd with, if it were added to the picks. They're in time order too.
- An item worth 0 or more is only rejected if a pick is in its way, and one worth less is only picked if it's required.
- A rejected item's loss is what solving again with it required, in the same rooms, would show, and is `none` exactly when that would fail.
- If a loser's value rises by less than its loss, it still loses, and its loss falls by that much. With just its loss it ties, and with any more it's picked. If its loss is `none`, no rise helps. This is about raising one item at a time, to a value that fits in an Int.
- A call fails exactly when its input has one of the four faults above, and the fault that it names is real. If there are several, it names the first in that table.
- A `:required_clash` names each item that's in a crowd of required items, once, and no other item. Two items share a group exactly when one such crowd has both, or a chain of those crowds links them. The groups and their items are in time order.
- A call always ends, and never panics or overflows, though it could run out of memory. Nothing else that you can call in the package panics or hangs either.

The proofs stop at what `choose` returns. They say nothing of time or memory, or of the demo. No rule depends on a check at run time: the bounds and overflow checks that remain in the code are proved never to fail.

## What's only tested

- The failures' messages are tested, both for their wording and to see that the one for a clash leaves out no item.
- Speed is tested by [test/large.stet](test/large.stet). It runs a million items for one room in five shapes, and 5,000 for several rooms in four, and fails if one takes over 30 seconds. It allows 10 seconds for the year of separate days, the 40,000 refusals and the 40,000 items at once.
- How time grows is tested by [test/growth.stet](test/growth.stet). It draws lists for the first three rows of the table of times, and fails if one takes over five times as long as easier work of the same size.
- Every example on this page is run in a new project by [test/newcomer.sh](test/newcomer.sh). It also checks that `stet add` has no guard or loop to warn of, and that a program that `must not panic` can call `choose`.

The times and the amounts of memory on this page were measured by hand.

The tests also compare `choose` with a model that tries every subset and every way to give out up to three rooms, and shares no code with it or its claims.

## Working on it

To check a change, run `stet prove --thorough` and then `stet test --thorough --scripts`. [AGENTS.md](AGENTS.md) says where things are, and [NOTES.md](NOTES.md) has the rules that must always hold.
