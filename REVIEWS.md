# Reviews

## 2027-01-09, after the low tide (2e6a46a)
No bug found.

### What was tried
All of it was in the built program, on a terminal.
- Weeks 0 to 199 were played by key, with random boats, rafts and places, against a separate model that knew only what the screen showed. 174 were finished, and 26 ended in dismissal. The signs, the rafts, about 130,000 verdicts and prices, the thanks at stake, 2,890 complaints, the discounts, the fees, the goodwill and the scores all agreed. The advice's boat-by-boat figures were only read by eye, on a few screens.
- The tide's six cases, and boats that come before Saturday and stay for it.
- Doing things twice: Space and Enter held down, q from the logbook, and a replay. Also pasted text, Alt and Ctrl keys, invalid bytes, and 36,000 random keys.
- Scrolling the log and coming back to it, sizes from 0 by 0 to 300 by 100, Ctrl-Z and `fg` during a watched night, no terminal at all, and week numbers that are 0, the largest, too large or malformed.

### For the owner to decide
These look deliberate, but each can cost a player something.
1. **The tide refuses boats before Saturday.** This is the open question in NOTES.md. In week 3 on Friday, Albatross draws 2.0m and stays two nights. The Chandlery's sign says 2.0m, and it refuses her, with advice that explains why. In week 27 on Friday, Tuppence (3.0m, $70 for each of two nights) fits nowhere, though the Pierhead's sign says 3.2m. The ticket only refuses Saturday's arrivals, but taking either boat there would leave her aground, which SPEC.md rules out.
2. **One hour of sleep can be charged twice.** In week 11, tie all of Monday's boats at the Pierhead (Enter, 4, and Space five times). Eider and Dunlin both leave at 7am, and Idler complains of each, so the one hour from 7 to 8 costs 2 goodwill. NOTES.md allows this and the quotes count it, but the help says that each hour of lost sleep costs 1.
3. **Ctrl-C ends a week that's under way without asking,** and nothing is saved. Only q asks first.

## 2027-01-09, a second look (bbbb1ab)
No bug found.

### What was tried
This went where the review above didn't, in the built program, on a terminal.
- **The advice.** Weeks 1000 to 1299 and 5000 to 5015 were played by key, many of them taking the dearest berths on purpose. On about 58,000 screens, 1,800 of them with the shortened wording, each line about sleep matched a separate model, and none was cut off. For 14,000 pairs of boats, the complaints that followed were within the advice.
- **The logbook and the final accounts.** Each week's logbook was scrolled from top to bottom. The tallies, the score, the rank and the event that's "still talked about" agreed with it. 186 of the 316 weeks ended in dismissal, and none reached Harbor Legend.
- **Watched nights.** 97 nights ran in real time, with 232 pauses for the help, the logbook or q. Every week was then replayed with r, a whole evening's keys at once and the nights skipped, and each morning's screen was the same. One night's animation was followed step by step.
- **The terminal.** SIGTERM, SIGHUP, SIGINT and SIGQUIT at night each put it back as it was. Also closing it, stalling its output, shrinking it at night and typing, other values of TERM, NO_COLOR, and Tab, Home, End and the page keys in the log. After 300 weeks in one run, the program used about 3 MB.

### For the owner to decide
The three above still stand. These look deliberate too.
1. **Some weeks can't reach the top ranks.** In week 41570, every fee and every crew's thanks come to a score of 2,430, short of Harbormaster's 2,500. In week 331 they come to 2,660, short of Harbor Legend's 2,800. Of the 100,000 weeks that are dealt at random, at least 493 can't make a Legend, and at least 2 can't make a Harbormaster. Those counts ignore full rafts, discounts and complaints, so the real ones are probably higher. Nothing tells a player who replays such a week for the next rank.
2. **A crew is charged for sleep after it has left.** In week 136, press Enter, 4, Space twice and x three times. Tern Again leaves at 4am, and Clementine's complaint costs 4, though she leaves at 6am herself. README.md and NOTES.md give this rule and the quotes count it, but she lost only two hours.
3. **The advice can add up to more than the quote.** In week 172, press Enter, 4 and Space twice. Doris's two lines say 0-2 and 0-3, and two crews' thanks are at stake, but the quote says 0-4. The quote is right, since she can't leave both late and early. NOTES.md says so, but the screen doesn't, so a player who adds up the lines may pass over a berth.

## 2027-01-09, the owner's answers
All six points above are settled, and their rules are in README.md and NOTES.md. The tide's early refusal, Ctrl-C, the charges and the quotes stay as they are. The final accounts name a rank that the week can't give, and the help explains the charges and the advice.
