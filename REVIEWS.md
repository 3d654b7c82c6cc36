# Reviews

## 2027-01-09, at "Say in README what's proved and tested about copying the cat"

Two small bugs, both on rare paths. No odds, tally, score or cost was wrong.

**Tried,** on the built site in Chromium, by mouse, keys and emulated touch:

- 150 random breakfasts beside a separate model: their odds, tallies, scores, verdicts, move costs, best moves and accounts, the charts' averages at each level, and the copied bet for 60 of them. All agreed.
- The ticket's cases 1, 2, 3 and 6, dragging each slider at four touch widths, and 130 random rounds at 390 by 750.
- Double presses, a held Enter, Escape and Back with a question open, odd addresses, and two tabs.
- A save that's cut short, one with a bad bet, full storage, and 15,000 breakfasts, whose charts opened in two seconds.

### Bugs

**1. A copied bet reaches the round that a change of luck deals.**

- Input: in a fresh browser, press "Stop and bet", "Copy the cat", "Ask and copy" and "Faint". Then "Keep dropping", drop Cyril, "Stop and bet", and move Cyril to 50%.
- Right: 10, 10, 50, 10, 10, 10. README says that choosing the luck deals afresh, and that a copy never reaches another round. The help says that slices you haven't set split what's left.
- Seen: 0, 1, 50, 17, 16, 16. The old round's copy is still set, though the sliders looked just like an even start. "Even it out" clears it.

**2. A yes to the cat makes practice of a later round, if another tab has bet and then forgotten the breakfasts.**

- Input: in a fresh browser, press "Ask the cat" in one tab, and leave the question open. In a second tab, place a bet, forget every breakfast, and drop Bea and Dot in the new round. Back in the first, press "Show the odds".
- Right: nothing changes. README says that a yes "does nothing if another tab has meanwhile bet, changed the luck or forgotten the breakfasts".
- Seen: the new round becomes "Breakfast 1, for practice", and its bet stays off the charts.

### For the owner to decide

README names each of the first four. All five were seen.

- **One damaged breakfast costs them all.** With nine good breakfasts and one whose bet adds up to 99, the page warns, and the first drop starts again from none. The old text stays in the browser, but no screen can bring it back.
- **A tie can hide a wild share.** At sneaky luck, Bea lands down three times and Dot up twice. Half on each is "Too cautious", and is charted that way, although Dot's chance is under 1%. With 49% on Bea and 51% on Dot, it's "Overconfident".
- **With storage full, a reload undoes what couldn't be saved.** The page does warn. But a round in which the cat was asked comes back unasked, and one whose slice was revealed comes back to be bet on, so either can reach the charts.
- **A bet that isn't placed is lost without a word,** on a reload, or when another tab only asks the cat.
- **On a touch screen of 390 by 750, the table scrolls by 2 px after the bet.** README says that it fits without scrolling. Only the bottom margin is out of view, so this isn't counted as a bug.

## 2027-01-09, a second look, at "Say more plainly what's proved, and where a rule says more than its claims"

Three more small bugs, and again no wrong figure. The code is the same as in the first review, so its two bugs stand, and these are numbered after them.

**Tried,** on the built site in Chromium, where the first review hadn't looked. Touch was emulated.

- All 801 steps of 60 random replays beside a separate model: their chances, tallies, captions' percents and dots. Also 606 settings of "Why honesty pays", and the edges of the bands and of the 10-point gap. All agreed.
- Sorting 130 breakfasts both ways by every column, through all six pages. Pausing a replay, and leaving one that's playing.
- Double presses on buttons that have another control beneath them, fast drops, the number pad, and the sliders' keys.
- Leaving the site and coming Back after another tab has played on.
- Storage that's blocked, or full and then freed. A save that's damaged twice, damaged while open, put back, or given an unknown field.
- A phone 320 wide, one on its side, a tablet, dark mode and forced colors.

### Bugs

**3. A double tap on "Ask and copy" goes through the dialog, and changes the copied bet.**

- Input: on a touch screen of 390 by 750, at sneaky luck and with the cat unasked, Bea lands down twice. Press "Stop and bet" and "Copy the cat". Tap "Ask and copy" twice, 120 or 250 ms apart, at (274, 460), which is 10 px left of its middle.
- Right: 7, 65, 7, 7, 7, 7, as in the ticket's case 1, since the player pressed only the dialog's button. If it was Bea, both scores are 10,365.
- Seen: 7, 25, 7, 7, 47, 7. The sliders do show it, but placed as it is, it scores 7,085 to the cat's 10,365, and is "Overconfident".
- Four of nine spots along the button did this, on Edie or Fred. A double tap in the middle of "Cancel" turns an even bet into 11, 11, 47, 11, 10, 10, though README says that "a no changes nothing". Both buttons also do it at 768 by 1024. I didn't see it with a mouse.

**4. "Forget every breakfast" leaves breakfasts in the browser, if the save has been damaged twice.**

- Input: finish a breakfast, cut the last two characters off "game" in local storage, and reload. Do all of that again. Then finish a third breakfast, and forget every breakfast.
- Right: no breakfast is left in storage, as happens after one damaged save. The dialog says that they "will be erased from this browser", and README that "forgetting leaves no copy in the browser".
- Seen: "game.unread.2" still has the second breakfast, with its falls, its bet and who it was. Forgetting again leaves it there.

**5. On a phone, the warning about a failed save covers the table's buttons.**

- Input: at 390 by 750, with storage full, drop a slice.
- Right: the table fits, with every button's label whole. The ticket and README excuse only the other warning, about an unreadable save.
- Seen: "Your changes couldn't be saved on this device" hides all of "Ask the cat" and "Stop and bet", and the page is 838 px tall. "Dismiss" uncovers them.

**Bug 2 has a second way in, with no bet and no forgetting.** Leave "Ask the cat?" open in a fresh browser. In another tab, choose Faint and then Sneaky, and drop Dot. A yes in the first tab makes that new round practice, where README says that it does nothing.

### For the owner to decide

All were seen.

- **Opposite mistakes cancel in the charts' headline.** Bet 100% on Alfie with no drops, and next bet evenly after Bea lands down seven times. Each is 83 points off, and the headline is "On average, you're as sure as the evidence".
- **The warning about an unreadable save can be wrong.** If the save is damaged while the page is open, it says that playing on starts again without the earlier breakfasts. The next drop kept all 20, and saved them again.
- **On a phone on its side, a swipe to scroll can change the bet.** At 750 by 390, "Place bet" is below the screen, and the sliders take up much of what's showing. A swipe up from Dot's turned a copy into 0, 0, 0, 86, 7, 7.
- **Back from a replay loses the list's sorting and level.** README says that the level starts at All, but someone going through their worst replays has to choose both again each time.
