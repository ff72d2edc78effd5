# Notes

## Open questions
- **What does a berth cost if I'm dismissed before its boat leaves?** The quote is for the whole stay. A week that ends early charges only the nights that were played, and the crews that are still there never give thanks, so the berth may have cost less than its quote's least.

## Rules that must always hold
1. A boat never lies outside a lighter one.
2. A boat never lies in water too shallow for it.
3. When a boat leaves, the others close up in the same order, and no other boat moves or goes missing.
4. Every complaint names the crossing or departure that caused it, and comes from a crew that it really woke.
5. A crew crosses every deck between its own and the dock, and an early departure wakes everyone farther out.
6. I'm never misled: a boat leaves within the hours that it gave, a berth costs what the forecast said, and the advice about it comes true. If no more boats come, a berth costs goodwill within its quote, thanks included.
7. I'm never stuck: a boat that fits is always accepted, and the week can always be played to its end.
8. No key that closes a page or a report also places a boat or sends one away.
9. At any size, q asks before it ends a week that's under way.

## Other rules
- An arrival ties to the outside of a raft, never into the middle. Up to three boats wait at once, and the player takes them in any order.
- Each raft has one depth, which doesn't change along it or with the tide.
- Only a crew that has gone to bed complains of a crossing.
- Early means before 8am, for every crew.
- A boat that's sent away doesn't complain. It pays no fee, and gives no thanks.
- Every early departure costs each crew that it wakes the hours until 8, even a crew that leaves sooner or was woken before.
- Boats of equal weight may lie in either order, and a boat may draw exactly the depth that there is.
- A quote compares a berth with a raft that the boat would have to itself, even if no raft is empty.
- Both ends of a forecast's range can happen, though a number between them may not.
- Boats that leave in the same hour go outermost first, so they don't wake each other.
- A crew complains of every crossing or departure that wakes it, even if another already has that night.
- Night falls as soon as the evening's last boat is dealt with. Every boat that's tied up then pays for that night.
- A boat stays for one to three nights, and all have gone by the second Monday. Once it's tied up, it can't be moved.
- Goodwill has no ceiling, and may dip below zero in the night. It's judged only in the morning, including the last one.
- A week's visitors, and the hours when they really leave, are fixed by its number before any is placed. Heavy boats and anglers tend to leave early.
- A week is under way from when its first boat is dealt with until its final accounts.
- While the terminal is smaller than 80 by 24, the game is paused. The question before quitting can still be asked and answered, even where its words don't fit, and it stays up through a change of size.
