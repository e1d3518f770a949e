# Notes

## Rules that must always hold
README.md defines the words that these use.

1. The picks have every required item, and come in time order. The total is what they're worth, and no set that fits and has the required items is worth more. Of two that tie, the one with the earliest item that they don't share wins.
2. Every pick has one of the rooms, and no room is ever double-booked, counting the gap.
3. Each pick has the room that it prefers if that's free, or else the lowest free room that no later pick that clashes with it prefers, or else the lowest free room. That's all that preferences do. They never change the picks, the total, a loss, a list of blockers or a failure, and a loser's preference, or one for a room that doesn't exist, changes no room either.
4. Every item that isn't picked is rejected once, with exactly the picks that are in a crowd made of it and picks.
5. A rejected item's loss is what solving again with it required, in the same rooms, would show. With that much more value it ties, with less it still loses, and with more it wins.
6. Required items that don't fit are reported in one failure. It names each item that's in a crowd of them once, grouped with just those that such crowds link it to, and no other item is blamed.
7. Sound input is never refused, and no input causes a panic or an overflow.

## Other rules
- Nothing is exported to languages other than Stet.
- A whole result can't be printed, compared or saved as JSON. Callers use its parts.
- A new failure or field may be added. A caller that lists every failure or every field may then need an edit.
