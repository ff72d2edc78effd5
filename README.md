# Rafted for the Night

A harbor game for the terminal. The marina is full, so visitors tie up side by side in rafts, and whoever is nearest the dock always seems to want to leave first. Place each boat, earn its fee, and try to reach the end of the holiday week with some of your guests' goodwill.

```text
 3 Fuel dock 2.5m    4 Pierhead 3.2m
  Overdraft    20t◣ ┌ Vesper       20t╮
  ☾1am  Thu 5-7   ◤ └ ☾1am  Tue 4-6   ╯
        ~             Harriet      5t◣
 ~                    ☾10pm Wed 5-7  ◤
              ~       ~
     all quiet       ▲ costs 3-5, $10 ▲
```

## Running it
It needs a UTF-8 terminal of at least 80 by 24, and it saves nothing.

    stet build
    tmp/main       # a random week
    tmp/main 11    # week 11, which always has the same boats

| Key | What it does |
|-|-|
| ↑ ↓ | Chooses one of the waiting boats, or scrolls the log |
| ← → or 1 to 4 | Chooses a raft |
| i, o | Moves the boat one place in or out, if her weight allows it |
| Space | Ties the boat up where her outline is |
| x | Sends the boat away |
| Space, at night | Skips to the morning |
| Enter | Closes a page, or carries on from the morning. It never places a boat |
| l, ?, q | Logbook, help, quit. If a week is under way, q asks first |
| Ctrl-C | Ends the game at once, without asking |

## How to play
- A boat can't lie outside a lighter one, or in water too shallow for it. A raft holds five.
- On Saturday night a low tide takes 0.3m from every raft. The signs show that from Saturday evening through Sunday morning. A boat that will be there that night has to float in the lower depth, even if she comes on Thursday or Friday.
- An arrival can slip inside any boats that are no heavier, and they each shift one place out. A shifted boat gets $10 off that night's fee, once a night.
- Each crew comes home at its bedtime (☾), over every deck between its own and the dock. A crew that's already in bed loses the hours since its own bedtime.
- A boat leaves at some hour in the window that it gave. If that's before 8am, every crew that's still farther out loses the hours until 8, even one that leaves before 8 or was woken before. Boats that leave in the same hour don't wake each other. Then the raft closes up.
- Each hour lost costs 1 goodwill. A crew that was never woken gives you 1 as it leaves. You start with 30, and you're dismissed if a morning finds you with none.
- Under each raft is the least and the most goodwill that the selected boat would cost at the place that's offered there, compared with a raft to itself, if no more boats came. That's the sleep lost between it and the boats on either side over its whole stay, and 1 for each crew, its own included, that would have given thanks and now wouldn't. A crew that's been woken already, or would be woken anyway, has no thanks to lose. Any dollars after that are what it would add to tonight's discounts.
- The advice for the selected raft gives the sleep boat by boat, says who wakes whom, and names each crew whose thanks are at stake. It may add up to more than the quote, which is the whole cost, since not all of it can happen together.
- Your score is the fees after discounts, and 5 for each goodwill that's left. 2,500 makes you Harbormaster.
- Some weeks can't give every rank, and the final accounts say so. A week's ceiling is 150 for the starting goodwill, and all the fees and 5 for the thanks of each boat that some raft has the water for throughout her stay. It ignores full rafts, discounts and complaints, so a rank within it may still be out of reach.

## What's proved
These rules are proved for every week and every way of playing it. The proofs are about the game underneath the screen, and [where they stop](#where-the-proofs-stop) is listed after them.

- **Rafts.** No boat ever lies outside a lighter one. If a raft has the water and the room for an arrival, she's accepted at any place that keeps this order, and there's always one. The others keep their order as she slips in. A refusal changes nothing, and its reason (too shallow or full) is true.
- **Depth and the tide.** Every raft has 0.3m less water on Saturday night, and its usual depth on the other six. No boat is ever aground. A boat is refused as too shallow only if she'd be aground there on some night of her stay. The change of water moves no boat, and adds no complaint or fee.
- **Closing up.** When a boat leaves, the others close up in the same order. No boat goes missing, and none moves except to close up or to let an arrival in.
- **Fees and discounts.** At nightfall, each boat that's tied up pays once. A boat gets $10 off if she was shifted that evening, and never more. The discount names the first arrival that shifted her. A move adds exactly its price to the night's discounts.
- **The night.** Each crew with a deck to cross comes home once, in order of bedtime. Then the boats leave in order of time, the outermost first in a tie. Each leaves on the morning that it gave, within its window. Skipping the night loses no boat, fee or entry of the log.
- **Complaints.** A crossing or departure draws one complaint from each crew that it woke, and from no other, for the hours that "How to play" gives. The complaint is signed by that crew, and names the boat that woke it, what that boat did, and when.
- **Thanks.** A crew gives thanks as it leaves if it has never complained, and otherwise doesn't.
- **The quote under a raft.** If no more boats come and she stays her full time, the goodwill that a berth costs is within its quote, whenever the boats really leave. Both ends of the range can happen. "All quiet" means that she fits, and can't wake the boats on either side or be woken by them. The thanks at stake are exactly those that she could cost you.
- **The sleep behind the advice.** The sleep that she and another boat will cost each other is within the range that's worked out for that pair, and both ends can happen. The same goes for all the boats on one side of her, added up.
- **No peeking.** Neither the quote nor those ranges depend on the hour when a boat will really leave.
- **The ceiling.** A week's ceiling is just what "How to play" says, and no move changes it. No play of the week scores above it. The goal is the next rank above your score, if that's within the ceiling, and otherwise there's none. The rank that's ruled out is the lowest above the ceiling.
- **Never stuck.** Every evening has a boat to place, and each one that you deal with shortens the queue. Every night comes to its morning. The week ends after Sunday night or on a morning with no goodwill, and no sooner.

### Where the proofs stop
These parts of the rules above are only tested.
- **What you see.** That's the signs, the heading, the picture, the advice, the log and the final accounts, and the printing of every hour, price and range, even in a quote or a complaint. It includes choosing which raft a quote stands under, which boats the advice is about, and that the accounts give this week's goal and the rank that it rules out.
- **What you press.** That's which boats and which place you're offered, and that a key makes the move that you chose.
- **That a forecast matches real play.** The quote and the sleep are proved against a formula for what a berth costs. That a played week charges the same is tested.
- **The totals.** That's adding up the goodwill, the week's discounts and the score, apart from the score's staying within the ceiling.
- **That no two boats share a name.** Discounts and thanks tell boats apart by name.
- **The night's clock.** It keeps running, and a skipped night is the very same as a watched one.

## What's only tested
- **Whole weeks.** Random weeks are compared with a separate hour-by-hour model, for their complaints, fees, discounts and goodwill. It also checks that each boat has enough water every night.
- **That a berth costs what the forecast said.** Random rafts are played out at every hour that their boats could leave, with the newcomer at each place in the raft and alone. The least and the most goodwill that's lost have to be just the quote's, and the advice has to name just the crews whose thanks went missing. The quotes of random weeks, and each line of advice about sleep, are held up to real play too. A stay that's cut short by a dismissal is only checked for its sleep.
- **That the dollars you're shown are the dollars you lose.** In random weeks, the prices on the screen are added up and compared with each night's fees.
- **That the help gives the real charges.** In random rafts, what each pair of boats is charged is compared with the help's sentences about crossings and departures, as the test reads them. The advice is added up too, and its worst is never less than the quote's.
- **That a stray key can't spoil the week.** Each key that closes a page or a report is pressed again, and mustn't deal with a boat. Under random keys and sizes of terminal, q has to ask just when a week is under way.
- **That the screens tell the truth.** Random weeks are played, and the heading, the signs, the picture, the verdicts and their reasons, the waiting list, the log and the final accounts are read back against the game. Each rank is checked on both sides of its score, and the goal and the ceiling also in made-up weeks with fewer boats. The animation and the verdicts' colors have only examples, and the other colors have no test.
- **That no screen gives away a boat's real hour.** Two weeks that differ only in those hours have to look the same, colors included, until the morning when the first such boat is due to leave.
- **That a night is the same watched or skipped,** at any point in it, and that no event goes by unseen while you watch.
- **That the week's number decides the week,** from the command line and on a replay.
- The keys, the arrivals and the game's balance. A script also plays a whole week in the built program.

## What's checked as it runs
The screens aren't proved free of crashes. That a move is made in the right phase of the game, names a waiting boat and takes a place that her weight allows is checked on every call, as is any index or sum that the compiler couldn't prove safe.
