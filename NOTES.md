# Notes

## Rules that must always hold
1. A boat never lies outside a lighter one.
2. A boat never lies in water too shallow for it, on any night of its stay.
3. When a boat leaves, the others close up in the same order, and no other boat moves or goes missing.
4. Every complaint names the crossing or departure that caused it, and comes from a crew that it really woke.
5. A crew crosses every deck between its own and the dock, and an early departure wakes everyone farther out.
6. I'm never misled: a boat leaves within the hours that it gave, a berth costs what the forecast said, and the advice about it comes true. At any place, if no more boats come and her stay is played out, a berth costs goodwill within its quote, thanks included.
7. I'm never stuck: a boat that fits is always accepted, and the week can always be played to its end.
8. No key that closes a page or a report also places a boat or sends one away.
9. At any size, q asks before it ends a week that's under way.
10. Slipping a boat in never changes the order of the others.
11. A night's discounts are exactly the dollars that I was shown for that evening's moves, and no boat gets more than $10 off a night.
12. A raft's sign gives the depth that it has that night.
13. The tide wakes nobody, and changes no week's boats, fees, bedtimes or hours of leaving.
14. No play of a week scores above its ceiling, and the final accounts never set me a goal above it.
15. What the help says a crossing or a departure costs is what a night charges.

## Other rules
- Up to three boats wait at once, and the player takes them in any order.
- An arrival may take any place with no lighter boat inside her and no heavier one outside. A raft refuses her only as too shallow or full.
- She's first offered the outermost such place. The offer starts afresh when another boat or raft is selected, but not when a key selects the same one again, a page is opened or the terminal is resized.
- A shifted boat gets $10 off that night's fee, once however often she's shifted that evening. Shifting wakes nobody, and costs no thanks.
- Discounts come off at nightfall, and aren't in the logbook until then. They open the night's log in the order that the boats were first shifted, each with the arrival that she was first shifted for.
- A raft's depth doesn't change along it. On Saturday night of every week it's 0.3m less, from that evening until Sunday morning's report is closed. A boat that leaves on Saturday morning is gone before then.
- A raft refuses a boat as too shallow on the evening that she comes if Saturday's tide would leave her aground there, even though its sign shows enough water for that night.
- The heading says "low tide" while the water is low, but not over the final accounts, which have no signs. The night's number then reads "night 6/7", so that the heading's parts are two spaces or more apart and the whole meter shows at 80 columns.
- The advice for "too shallow" gives her draft and tonight's depth, and on Saturday says that it's low tide. If there's enough water tonight, it gives the depth at Saturday's low tide instead.
- Only a crew that has gone to bed complains of a crossing.
- Early means before 8am, for every crew.
- A boat that's sent away doesn't complain. It pays no fee, and gives no thanks.
- Boats of equal weight may lie in either order, and a boat may draw exactly the depth that there is.
- A quote compares a berth with a raft that the boat would have to itself, even if no raft is empty.
- A quote is for the whole stay, and a week that's cut short may charge less.
- Both ends of a forecast's range can happen, though a number between them may not. With boats on both sides of her, the advice's figures may add up to a wider range of sleep than can happen, since she leaves at just one hour.
- Boats that leave in the same hour go outermost first, so they don't wake each other.
- A crew complains of every crossing or departure that wakes it, even if another already has that night.
- Night falls as soon as the evening's last boat is dealt with. Every boat that's tied up then pays for that night.
- A boat stays for one to three nights, and all have gone by the second Monday. Once it's tied up, it only moves to close up or to let an arrival in.
- Goodwill has no upper limit, and may dip below zero in the night. It's judged only in the morning, including the last one.
- A week's visitors, and the hours when they really leave, are fixed by its number before any is placed. Heavy boats and anglers tend to leave early.
- Dockhand starts at 1,400, Berthing Master at 2,000, Harbormaster at 2,500 and Harbor Legend at 2,800.
- The verdict names the next rank as a goal unless its score is above the week's ceiling, and ends with the lowest rank whose score is. A score that equals the ceiling isn't above it. A dismissal has neither line.
- A week is under way from when its first boat is dealt with until its final accounts.
- While the terminal is smaller than 80 by 24, the game is paused. The question before quitting can still be asked and answered, even where its words don't fit, and it stays up through a change of size.
