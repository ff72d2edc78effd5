# Reviews

## 2027-01-09, after the low tide (2e6a46a)
No bug found.

### What was tried
All of it was in the built program, on a terminal.
- Weeks 0 to 199 were played by key, with random boats, rafts and places, against a separate model that knew only what the screen showed. 174 were finished, and 26 ended in dismissal. The signs, the rafts, about 130,000 verdicts and prices, the thanks at stake, 2,890 complaints, the discounts, the fees, the goodwill and the scores all agreed. The advice's boat-by-boat figures were only read by eye, on a few screens.
- The tide's six cases, and boats that come before Saturday and stay for it.
- Doing things twice: Space and Enter held down, q from the logbook, and a replay. Also pasted text, Alt and Ctrl keys, invalid bytes, and 36,000 random keys.
- Scrolling the log and coming back to it, sizes from 0 by 0 to 300 by 100, Ctrl-Z and `fg` during a watched night, no terminal at all, and week numbers that are 0, the largest, too large or malformed.

### For the owner to decide
These look deliberate, but each can cost a player something.
1. **The tide refuses boats before Saturday.** This is the open question in NOTES.md. In week 3 on Friday, Albatross draws 2.0m and stays two nights. The Chandlery's sign says 2.0m, and it refuses her, with advice that explains why. In week 27 on Friday, Tuppence (3.0m, $70 for each of two nights) fits nowhere, though the Pierhead's sign says 3.2m. The ticket only refuses Saturday's arrivals, but taking either boat there would leave her aground, which SPEC.md rules out.
2. **One hour of sleep can be charged twice.** In week 11, tie all of Monday's boats at the Pierhead (Enter, 4, and Space five times). Eider and Dunlin both leave at 7am, and Idler complains of each, so the one hour from 7 to 8 costs 2 goodwill. NOTES.md allows this and the quotes count it, but the help says that each hour of lost sleep costs 1.
3. **Ctrl-C ends a week that's under way without asking,** and nothing is saved. Only q asks first.
