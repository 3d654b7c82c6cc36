# Reviews

## 2027-01-09, at "Say in README what's proved and tested about copying the cat"

Two small bugs, both on rare paths. No odds, tally, score or cost was wrong.

**Tried,** on the built site in Chromium, by mouse, keys and emulated touch:

- 150 random breakfasts beside a separate model: their odds, tallies, scores, verdicts, move costs, best moves and accounts, the charts' averages at each level, and the copied bet for 60 of them. All agreed.
- The ticket's cases 1, 2, 3 and 6, dragging each slider at four touch widths, and 130 random rounds at 390 by 750.
- Double presses, a held Enter, Escape and Back with a question open, odd addresses, and two tabs.
- A save that's cut short, one with a bad bet, full storage, and 15,000 breakfasts, whose charts opened in two seconds.

### Bugs

**1. A copied bet reaches the round that a change of luck deals.**

- Input: in a fresh browser, press "Stop and bet", "Copy the cat", "Ask and copy" and "Faint". Then "Keep dropping", drop Cyril, "Stop and bet", and move Cyril to 50%.
- Right: 10, 10, 50, 10, 10, 10. README says that choosing the luck deals afresh, and that a copy never reaches another round. The help says that slices you haven't set split what's left.
- Seen: 0, 1, 50, 17, 16, 16. The old round's copy is still set, though the sliders looked just like an even start. "Even it out" clears it.

**2. A yes to the cat makes practice of a later round, if another tab has bet and then forgotten the breakfasts.**

- Input: in a fresh browser, press "Ask the cat" in one tab, and leave the question open. In a second tab, place a bet, forget every breakfast, and drop Bea and Dot in the new round. Back in the first, press "Show the odds".
- Right: nothing changes. README says that a yes "does nothing if another tab has meanwhile bet, changed the luck or forgotten the breakfasts".
- Seen: the new round becomes "Breakfast 1, for practice", and its bet stays off the charts.

### For the owner to decide

README names each of the first four. All five were seen.

- **One damaged breakfast costs them all.** With nine good breakfasts and one whose bet adds up to 99, the page warns, and the first drop starts again from none. The old text stays in the browser, but no screen can bring it back.
- **A tie can hide a wild share.** At sneaky luck, Bea lands down three times and Dot up twice. Half on each is "Too cautious", and is charted that way, although Dot's chance is under 1%. With 49% on Bea and 51% on Dot, it's "Overconfident".
- **With storage full, a reload undoes what couldn't be saved.** The page does warn. But a round in which the cat was asked comes back unasked, and one whose slice was revealed comes back to be bet on, so either can reach the charts.
- **A bet that isn't placed is lost without a word,** on a reload, or when another tab only asks the cat.
- **On a touch screen of 390 by 750, the table scrolls by 2 px after the bet.** README says that it fits without scrolling. Only the bottom margin is out of view, so this isn't counted as a bug.
