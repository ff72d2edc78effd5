# Rafted for the Night

This is a harbor game for the terminal. The marina is full, so visitors tie up side by side in rows called rafts, and whoever is nearest the dock always seems to want to leave first. You place each boat, earn its fee, and try to reach the end of the holiday week with some of your guests' goodwill.

## Running it
The game needs a UTF-8 terminal of at least 80 by 24, and it saves nothing.

    stet build
    tmp/main       # a random week
    tmp/main 70    # week 70, which always has the same boats

To try it, start week 70. Press Enter to close the help, 4 to choose the Pierhead, and Space to tie Harriet up there. You then see this:

```text
 Monday evening       night 1 of 7    Fees $0        Goodwill  30 ██████░░░░░░
 1 Slipway 1.4m      2 Chandlery 2.0m    3 Fuel dock 2.5m    4 Pierhead 3.2m
       ~                          ~       ~                 ┌ Vesper       20t╮
 ~                          ~                          ~    └ ☾1am  Tue 4-6   ╯
 ~                          ~                          ~      Harriet      5t◣
       ~                          ~       ~                   ☾10pm Wed 5-7  ◤
~                          ~                          ~       ~
                  ~       ~                          ~       ~
    ~                          ~                          ~       ~
               ~       ~                          ~                          ~
             ~       ~                          ~                          ~
                 ~       ~                          ~       ~
     all quiet           all quiet           all quiet       ▲ costs 3-5, $10 ▲
   Waiting      Size            Draft  Crew       Bedtime  Leaves       Pays
 ► Vesper       20t barge       1.1m   revelers   1am      Tue 4-6am    $45 ×1
   Merganser     8t racer       1.9m   students   11pm     Tue 5-7am    $35 ×1
   Limpet        8t racer       2.5m   anglers    9pm      Wed 5-7am    $35 ×2
   and 1 more on the way in

 Vesper leaves Tue 4-6am and wakes Harriet (costs 2-4).
 Thanks at stake: Harriet.


 ↑↓ boat  ←→ raft  i in  o out  Space tie up  x send away  l log  ? help  q quit
```

Vesper is heavier than Harriet, so her outline is next to the dock. Putting her there would cost from 3 to 5 goodwill and $10, and the advice at the bottom says whom she would wake. Press Space to tie her up anyway, x three times to send the others away, and Space to skip the night. Tuesday morning shows $55 in fees, 29 goodwill, and Harriet's complaint: "Vesper left at 6am, diesel thumping!"

| Key | What it does |
|-|-|
| ↑ ↓ | Chooses one of the waiting boats, or scrolls the log. |
| ← → or 1 to 4 | Chooses a raft. |
| i, o | Moves the boat one place in or out, if her weight allows it. |
| Space | Ties the boat up where her outline is. At night, it skips to the morning. |
| x | Sends the boat away. |
| Enter | Closes a page, or carries on from the morning. It never places a boat. |
| l, ? | Opens the logbook or the help. |
| r, n | Plays the same week again or a new one, from the final accounts. |
| q | Quits. If a week is under way, it asks first. |
| Ctrl-C | Ends the game at once, without asking. |

## How to play
**In the evening,** up to three boats wait at once. You take them in any order, and tie each one up or send her away. Night falls when you've dealt with the last, and every boat that's tied up then pays for that night.
- A raft holds five boats. A boat can't lie outside a lighter one, or in water too shallow for her.
- On Saturday night, a low tide takes 0.3m from every raft. The signs show that from Saturday evening through Sunday morning. A boat that will be there that night has to float in the lower depth, even if she comes on Thursday or Friday.
- An arrival can slip inside any boats that are no heavier, and they each shift one place out. A shifted boat gets $10 off that night's fee, however often she's shifted.

**At night,** the crews come home, and then the boats that are due to go leave.
- Each crew comes home at its bedtime (☾), over every deck between its own and the dock. A crew that's already in bed loses the hours since its own bedtime, each time that it's crossed.
- A boat leaves at some hour in the window that she gave, and her raft closes up. If that's before 8am, every crew that's still farther out loses the hours until 8, even one that leaves before 8 or was woken before. Boats that leave in the same hour go outermost first, so they don't wake each other.
- Each hour lost costs 1 goodwill. A crew that was never woken gives you 1 in thanks as it leaves. You start with 30, and you're dismissed if a morning finds you with none.

**The caption under each raft** quotes the least and the most goodwill that the selected boat would cost at the place that's offered there, compared with a raft to herself, if no more boats came. Any dollars after that are what she would add to tonight's discounts.
- The quote counts the sleep that's lost between her and the raft's other boats over her whole stay. It adds 1 for each crew, her own included, that would have given thanks and now wouldn't. A crew that's been woken already, or would be woken anyway, has no thanks to lose.
- The advice for the selected raft says who wakes whom, and names each crew whose thanks are at stake. It may add up to more than the quote, since not all of it can happen together. The quote is the whole cost.

**After Sunday night,** your score is the fees after discounts, and 5 for each goodwill that's left. You rise from Deckhand to Dockhand at 1,400, Berthing Master at 2,000, Harbormaster at 2,500 and Harbor Legend at 2,800.

Some weeks can't give every rank, and the final accounts say so. A week's ceiling is 150 for the starting goodwill, and all the fees and 5 for the thanks of each boat that some raft has the water for throughout her stay. The ceiling ignores full rafts, discounts and complaints, so a rank within it may still be out of reach.

## What's proved
These rules are proved for every week and every way of playing it. The proofs are about the game underneath the screen, and the next section says where they stop.

- **Rafts.** No boat lies outside a lighter one. The boats keep their order as one slips in or leaves, and none goes missing.
- **Refusals.** A raft takes any boat that it has the water and the room for, at any place that her weight allows, and there's always such a place. A refusal changes nothing, and its reason is true.
- **Depth.** No boat is ever aground. Every raft has 0.3m less water on Saturday night, and its usual depth on the other six.
- **Fees.** Each boat that's tied up pays once a night, with $10 off if she was shifted that evening. A move adds exactly its price to the discounts.
- **The night.** Crews come home in order of bedtime, and then boats leave in order of time. Each boat leaves on the morning that she gave, within her window.
- **Complaints and thanks.** Just the crews that were woken complain, for the hours given above. Each complaint names the crossing or departure that caused it. A crew gives thanks as it leaves if it never complained, and otherwise doesn't.
- **The forecast.** If no more boats come and she stays her full time, a berth's cost is within its quote, and the sleep that two boats cost each other is within the advice's range. Both ends of each range can happen, and the thanks at stake are just those that she could cost you. "All quiet" means that she fits, and can't wake the crews that are there now or be woken by them.
- **The secret hours.** Neither the quote nor the advice's ranges depend on the hour when a boat will really leave.
- **The ceiling.** A week's ceiling is as given above, and no play scores more. Your goal is the next rank if that's within the ceiling, and otherwise there's none.
- **Getting to the end.** Every evening has a boat to deal with, and every night comes to its morning. The week ends after Sunday night or on a morning with no goodwill, and no sooner.

## What's only tested
- **What you see.** The wording and layout of the screens are only tested, along with every number that's printed, which raft a quote stands under and which boats the advice is about. Random weeks are played, and their screens are read back against the game. The animation and the colors of the captions and the meter have only examples, and the other colors have no test.
- **What you press.** Tests check which boat and place you're offered, and that a key makes the move that you chose. They also check that a stray key can't deal with a boat, and that q asks just when a week is under way.
- **That the forecast matches real play.** It's proved against a formula for what a berth costs. Tests play random rafts out at every hour that their boats could leave, and compare what happens with the quote and the advice. A stay that's cut short by a dismissal is only checked for its sleep.
- **The totals.** Adding up the goodwill, the week's discounts and the score is only tested, apart from the score's staying within the ceiling. Random weeks are compared with a separate hour-by-hour model, and each night's fees with the prices that were shown.
- **That the help gives the real charges.** Its sentences, as a test reads them, are compared with what random rafts are charged.
- **That no screen gives away a boat's real hour.** Two weeks that differ only in those hours have to look the same until such a boat is due to leave.
- **The night's clock.** Tests check that it keeps running, that no event goes by unseen, and that a night is the same whether it's watched or skipped.
- **The visitors.** Tests check that a week's number decides its boats, and that no two of them share a name. Discounts and thanks rely on that to tell boats apart.
- **The game's balance.** Simple players are run through twenty weeks. A script also plays a whole week in the built program.

The screens aren't proved free of crashes. That a move is made in the right phase of the game, names a waiting boat and takes a place that her weight allows is checked on every call, as is any index or sum that the compiler couldn't prove safe.
