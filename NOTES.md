# Notes

## Rules that must always hold
1. A boat never lies outside a lighter one.
2. A boat never lies in water too shallow for it, on any night of its stay, and a raft's sign gives the depth that it has that night. The tide wakes nobody.
3. The boats in a raft keep their order. They close up when one leaves, and shift out when one slips in. No boat moves for any other reason, or goes missing.
4. A crew crosses every deck between its own and the dock, and an early departure wakes everyone farther out. What the help says that each costs is what a night charges.
5. Every complaint names the crossing or departure that caused it, and comes from a crew that it really woke.
6. I'm never misled: a boat leaves within the hours that it gave, a berth costs what the forecast said, and the advice about it comes true. At any place, if no more boats come and her stay is played out, a berth costs goodwill within its quote, thanks included.
7. A night's discounts are exactly the dollars that I was shown for that evening's moves, and no boat gets more than $10 off a night.
8. No play of a week scores above its ceiling, and the final accounts never set me a goal above it.
9. I'm never stuck: a boat that fits is always accepted, and the week can always be played to its end.
10. No key that closes a page or a report also places a boat or sends one away.
11. At any size, q asks before it ends a week that's under way.

## Other rules
- A week's visitors, and the hours when they really leave, are fixed by its number before any is placed. Heavy boats and anglers tend to leave early. A boat stays for one to three nights, and all have gone by the second Monday.
- A boat that's sent away doesn't complain. It pays no fee, and gives no thanks.
- An arrival is first offered the outermost place that her weight allows. The offer starts afresh when another boat or raft is selected, but not when a key selects the same one again, a page is opened or the terminal is resized.
- A raft's depth doesn't change along it, and a boat may draw exactly the depth that there is.
- A raft that's both full and too shallow says "too shallow". The advice for that gives her draft and tonight's depth, and on Saturday says that it's low tide. If there's enough water tonight, it gives the depth at Saturday's low tide instead.
- The tide stays low until Sunday morning's report is closed, and a boat that leaves on Saturday morning is gone before it falls. The heading says "low tide" meanwhile, but not over the final accounts. The night's number then reads "night 6/7", so that the heading's parts are two spaces or more apart and the whole meter shows at 80 columns.
- Shifting wakes nobody, and costs no thanks. Its discounts come off at nightfall, and aren't in the logbook until then. They open the night's log in the order that the boats were first shifted, each with the arrival that she was first shifted for.
- A quote compares a berth with a raft to herself even if no raft is empty, and a week that's cut short may charge less. A number between the two ends of a quote, or of a range in the advice, may be impossible.
- Goodwill has no upper limit, and may dip below zero in the night. It's judged only in the morning, including the last one.
- The committee's verdict names the next rank as a goal unless its score is above the week's ceiling, and ends with the lowest rank whose score is. A score that equals the ceiling isn't above it. A dismissal has neither line.
- A week is under way from when its first boat is dealt with until its final accounts.
- While the terminal is smaller than 80 by 24, the game is paused. The question before quitting can still be asked and answered, even where its words don't fit, and it stays up through a change of size.
