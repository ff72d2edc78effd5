# Rafted for the Night

A harbor game for the terminal. The marina is full, so visitors tie up side by side in rafts, and whoever is nearest the dock always seems to want to leave first. Place each boat, earn its fee, and try to reach the end of the holiday week with some of your guests' goodwill.

```text
 3 Fuel dock 2.5m    4 Pierhead 3.2m
  Tuppence     5t◣    Overdraft    20t◣
  ☾1am  Tue 9-11 ◤    ☾10pm Thu 5-7   ◤
        ~             Kittiwake    12t◣
 ~                    ☾10pm Tue 5-7   ◤
              ~     ┌ Driftwood    8t╮
    ~               └ ☾10pm Tue 8-10 ╯
     too heavy         ▲ costs 1-3 ▲
```

## Running it
It needs a UTF-8 terminal of at least 80 by 24, and it saves nothing.

    stet build
    tmp/main       # a random week
    tmp/main 11    # week 11, which always has the same boats

| Key | What it does |
|-|-|
| ↑ ↓ | Chooses one of the waiting boats, or scrolls the log |
| ← → or 1 to 4 | Chooses a raft |
| Enter or Space | Ties the boat to the outside of that raft |
| x | Sends the boat away |
| Space, at night | Skips to the morning, where Enter carries on |
| l, ?, q | Logbook, help, quit |

## How to play
- A boat can't lie outside a lighter one, or in water too shallow for it. A raft holds five.
- Each crew comes home at its bedtime (☾), over every deck between its own and the dock. A crew that's already in bed loses the hours since its own bedtime.
- A boat leaves at some hour in the window that it gave. If that's before 8am, everyone farther out loses the hours until 8. Then the raft closes up.
- Each hour lost costs 1 goodwill. A crew that was never woken gives you 1 as it leaves. You start with 30, and you're dismissed if a morning finds you with none.
- Under each raft is the goodwill that the selected boat would cost there, over its whole stay.
- Your score is the fees, and 5 for each goodwill that's left. 2,000 makes you Harbormaster.

## What's proved
- No boat ever lies outside a lighter one, or in water too shallow for it.
- A boat that fits a raft is always accepted there, on the outside. A refusal changes nothing.
- When a boat leaves, the others close up in the same order. No other boat moves or goes missing, by day or night.
- Every complaint belongs to one crossing or departure, in the raft as it lay at that moment. It comes from a crew that this woke, and is for just the hours that it lost. Every crew that it woke complains, once.
- A boat's hour of leaving is within the window that it gave.

## What's only tested
- That each crew comes home and each boat leaves on the right night and in the right order, the fees, the goodwill, and that the week ends. Random weeks are compared with a separate hour-by-hour model.
- That a berth costs what the forecast said, and that the screen doesn't give away a boat's real hour.
- The wording of complaints, the screens, the keys, the arrivals and the game's balance. A script also plays a whole week in the built program.
