# Notes

## Open questions about the spec
- **Who gets a preferred room that an earlier pick is still using?** The ticket says that a pick gets the room it prefers, but here that would double-book it, against rule 1. Taken as: the earlier pick keeps it, whether or not it preferred it, and the later one has the lowest free room, which may move another in turn. So if 0..4 prefers none and 1..5 prefers room 0, they're in rooms 0 and 1. This happens when a cancellation lets a loser in: in 200 drawn weeks like the ticket's, bookings that preferred their old rooms were still moved in 47, against 101 with no preferences. Holding rooms back for later picks would move fewer, but would change the ticket's rule for picks that prefer none.
- **Does "programs that give no preference work unchanged" cover one that declares the rooms as `List<Size>` or `[Size]`?** Taken as no, since a Size stops at 2^56, and the ticket's room 999,999,999,999,999,999 is above that. `choice.rooms` is now a `List<Room>`, so such a program has to write `Room` or `Int` there.

## Rules that must always hold
1. Every pick has one of the rooms, and no room is ever double-booked, counting the gap. The picks come in time order. Each has the room it prefers, if that exists and it clashes with no earlier pick there, and otherwise the lowest room in which it clashes with none.
2. Every required item is picked.
3. The total is what the picks are worth, and no set that fits and has the required items is worth more. Of two that tie, the one with the earliest item that they don't share wins.
4. Every item that isn't picked is rejected once, with exactly the picks that are in a crowd made of it and picks.
5. A rejected item's loss is what solving again with it required, in the same rooms, would show. With that much more value it ties, with less it still loses, and with more it wins.
6. Required items that don't fit are reported in one failure. It names each item that's in a crowd of them once, grouped with just those that such crowds link it to, and no other item is blamed.
7. Sound input is never refused, and no input causes a panic or an overflow.
8. Preferences never change the picks, the total, a loss, a list of blockers or a failure. A loser's preference, or one for a room that doesn't exist, changes no room either.

## Other rules
- Callers are Stet programs. Nothing is exported to other languages.
- A whole result can't be printed, compared or saved as JSON. Callers use its parts.
- A new failure or field may be added. A caller that lists every failure or every field may then need an edit.
