# Notes

## Open questions about the spec
- **Does a span include its end?** Taken as no, as with text offsets and bookings: 9 to 11 and 11 to 12 don't clash unless there's a gap.
- **Does an empty span clash with one around it?** Taken as yes, as an insertion would split a phrase: 2 to 2 can push out 0 to 4. It covers no position, though, so it could instead clash with nothing, or be refused.
- **May a "whole number" be negative?** Taken as yes, since a required item can be a cost.
- **What's the loss of an item that clashes with a required one?** Solving again would fail, and no value would make it win, so its loss is `none`.
- **Is "how much more it would need to be worth" to tie, or to win?** Taken as to tie, which makes it the same number as the loss. So an item that's given just that much may still lose, and a loser's loss can be 0. One more wins outright.
- **What does "reported together" mean?** Taken both ways: one failure names every required item that clashes, and within it those that clash share a group.
- **Are the "other programs" all in Stet?** Taken as yes, so nothing is exported. Other languages would need `export` on `choose` and `blockers`.
- **Should a caller be able to print, compare or save a whole result?** Taken as no: `"{choice}"`, `==` and JSON don't compile, and callers use its parts. Allowing them would list every loser's blockers, which can take quadratic time and space.

## Rules that must always hold
1. No two picks clash, counting the gap, and they come in time order.
2. Every required item is picked.
3. The total is what the picks are worth, and no clash-free set with the required items is worth more. Of two that tie, the one with the earliest item that they don't share wins.
4. Every item that isn't picked is rejected once, with exactly the picks that are in its way.
5. A rejected item's loss is what solving again with it required would show. With that much more value it ties, with less it still loses, and with more it wins.
6. Required items that clash are all reported in one failure, each once and grouped with just those that it's linked to, and no other item is blamed.
7. Sound input is never refused, and no input causes a panic or an overflow.
