# Butter Side Down

Six slices of toast look alike, but one lands butter side down more often than the rest. Find it on a budget of crumbs while a cat watches, and learn how overconfident you are.

1. **Drop** a slice by picking it, or with the keys 1 to 6. Each drop costs a crumb.
2. **Stop and bet** whenever you like, by spreading 100% across the slices. A bet pays up to 10,000 points by Brier's rule, and each crumb that you kept adds 50.
3. **See the replay** of what the evidence supported after each drop, what each move cost beside best play, and how much of your score was luck. **Your charts** show your overconfidence and those costs over all your breakfasts.

The cat sees the same falls, bets just what they support, and is scored beside you. You can ask it for the odds and the best moves during a round, and copy its bet. Asking makes that breakfast practice, and keeps it off the charts.

It's written in Stet, whose pages are experimental, and it has been tried only in Chromium.

    stet run --watch    # serves it at http://127.0.0.1:8080, with Node 22.15 or later
    stet test           # runs the tests, some of which need Chromium
    stet test --scripts # also times the built site in Chromium, with 2,000 breakfasts
    stet prove          # proves the claims
    stet release        # writes the site to site/dist

A host has to serve it at the top of a site, and answer addresses such as /charts with index.html.

## The rules that it keeps

The proofs are about the game's rules and sums. **For every rule below, it's only tested that the controls make the right move, that the screens show the right result, and that the game is saved and read back.** The last column has what else is only tested.

| Rule | Proved | Only tested |
|-|-|-|
| Each slice keeps its odds throughout a round. | After the first drop, nothing changes the unlucky slice or the stated odds, and only a bet ends the round. Drops are rolled on a die whose faces match those odds exactly. The slice that's revealed is the one that was dealt. | That the slices land as often as stated, over many drops. |
| Each round starts even. | Every round's unlucky slice comes from a throw of a six-sided die. | That deals come out even, and that clearing the browser's data brings back no slice that was revealed. |
| Each drop and each deal is settled by one fair throw. | Each throw is one of the browser's random numbers, unchanged. Nothing else on the page is random. | That a drop or a deal throws just once, and goes by that throw. See "What catches a second throw". |
| Tallies exactly match the drops. | A drop adds one fall to its slice, or does nothing if the crumbs are gone. No move changes or takes back a fall. A slice's tally and its list of marks count its falls. | That a reload or a second tab takes back no fall. |
| Probabilities use only the stated setup and the falls that were seen. | For any round, the odds are exactly what Bayes' rule gives from an even start, and a slice's percent is the nearest whole one. Each step of a replay uses just the falls up to it. | That no chance is shown as 0% or 100%, and that the odds come true in simulated rounds. |
| Nothing gives the unlucky slice away before the bet. | Given the same falls, the game tells the screens the same things whichever slice is unlucky. No screen can read the browser's storage, or try a drop or a bet on a copy of the round. | That the screens are told nothing more, that the six slices look alike, and that the odds and the best moves are hidden unless you ask the cat. |
| Honest bets give the best expected result. | If your belief is in whole percents, every other bet does worse on average. If it's finer, no bet beats rounding it, as the cat does. A bet adds up to 100%, pays from 0 to 10,000, and is scored once. The crumb bonus doesn't depend on the bet, and the cat is scored as you are. | |
| You bet the shares that you set. | The share that you set last is always the share in the bet. Up to five shares are remembered. None gets more than you asked, and each gets just that if together they come to 100% or less. | That the oldest share gives way first, that the slices you haven't set split the rest evenly, and that every new round starts with no share set. |
| A copied bet is the one that the cat is scored on. | The copy is the cat's bet on the falls so far, share for share. Placed with no more falls, it scores what the cat scores. There's a bet to copy exactly when the cat has been asked. | That the button asks an unasked cat first, that the sliders then give way as if set by hand, and that a copy neither follows later falls nor reaches another round. |
| Practice stays off the charts. | Asking the cat makes that breakfast practice, and no move undoes it, not even a change of luck. Nothing else makes a breakfast practice. The charts' data has every other breakfast at the chosen level once, under its own number. Practice moves neither total against the cat. | That those totals are right, and that choosing a level narrows the other figures and the list of replays. |
| A move is for the round that you were shown, even with two tabs open. | A drop or a yes to the cat has to pass a check first. The check fails once another round has been dealt in that game, however alike the two look, and a tab that's up to date passes it. | That the check is given the round that you were shown, that a yes still counts after mere drops, and that a deal and a bet are checked too. |
| Luck doesn't sway how a bet is judged. | A bet's overconfidence, its verdict and its cost beside the cat's are the same whichever slice turns out to be unlucky. | That those figures and verdicts are right. |
| The charts' averages don't depend on the order of your breakfasts. | What you said, what the evidence said and what came true each average to the whole percent that's nearest to the exact average, with halves going up. That holds for any group of breakfasts, so for the figures and the bands alike. | That each breakfast's own three figures are right, and that it's put in the right band. |
| A move is judged only by what you had seen before it. | A move's cost, and the best moves at that point, don't depend on how it landed, what came later or which slice was unlucky. | |
| Par and the costs are those of best play. | Only that no cost is below zero, and that the best moves are exactly those that cost 0. There's always one, and it's never a drop once the crumbs are gone. | That the figures are right, and that working them out never fails. Every position that a round can reach is compared with an exact, slow model. |
| The account adds up to your score. | Par, less the four costs, plus luck, is exactly the score. Luck is just the remainder, so this doesn't show that the other figures are right. Each move's cost is counted once, under the right one of the four. The biggest cost, the average costs and the last ten against the ten before are worked out correctly from those costs. | How the luck is split, and which breakfasts are averaged. |
| If your biggest shares tie, the likeliest of those slices is your favorite. | Among the slices within a percent of the biggest share, the favorites are exactly those with the best odds. There's always at least one. | That the verdict, the charts and the list use those favorites, picked by that breakfast's own odds. |
| Betting what the evidence supports is "Well judged". | The cat's bet gets that verdict after any falls. | That worse bets get the other verdicts. |
| Breakfasts are kept until you forget them. | No move but a bet adds a breakfast, and none but forgetting removes one. Forgetting, like asking the cat, needs a yes in a dialog. A save that fails or is damaged can still lose breakfasts: see "Limits". | That the dialog asks the right question, and that forgetting leaves no copy in the browser, however many were set aside, and touches nothing that isn't this game's. |

**What the proofs assume.** They take the browser's random numbers to be fair. Most say nothing about code that stops with an internal error, and those about what a press may do rest on Stet's experimental model of a page.

**How the screens are tested.** They're compared with figures worked out by hand, and with a plain model of the game that's played in two tabs.

**What catches a second throw.** The prover can't count the throws in a function that saves, so tests do, with a die that they control. site/src/die.tests lists every throw that a move makes, for each roll, slice and level of luck, and for each face at each kind of deal: the first round, the one after the browser's data is cleared, the next breakfast, a change of luck and forgetting. Nothing in it is left to chance. Each of these edits was tried, and fails on every run.

| The edit | What catches it |
|-|-|
| `drop` throws again on a roll of 0. | The tests "rolls of 0 and 59 land butter down and then butter up…" and "a drop is settled by one throw…". |
| `deal` throws again for Fred, one time in ten. So does the first round, or forgetting. | The test "every deal is settled by one throw…", whether the die or a count of the deals picks the one in ten. |
| Either goes around the die, to `Random` or the clock. | The page doesn't build, because of a claim in app.stet and the limits in package.stet. |
| The fair die itself throws again. | Its claims in app.stet. |

Each move also makes one spare throw, which deals the round to start from if the browser's data is cleared. A second throw that's made only in some state that these tests don't reach, such as the hundredth breakfast, would still get past them.

**Checked as it runs.** A saved game is checked whenever it's read. If a bet doesn't add up, or there are more falls than crumbs, the player gets a fresh table, under a warning that lasts until the first move. That move sets the old text aside in the browser, as "game.unread", or as "game.unread.2" and so on if that's taken.

## Best play, par and the costs

**Best play** is the way of dropping and stopping with the highest average score, crumbs included, ending in the cat's bet. It knows only the stated luck, the falls so far and the crumbs left, and looks ahead to the last crumb. **Par** is its average from a round's start.

A move is a drop or the final stop. Its **cost** is best play's average from just before it, less the average from making that move and then playing best. Par and each cost are rounded to the nearest point, with halves going up, and every move that then costs 0 is a best move. A breakfast has four costs, which are worked out afresh for saved breakfasts too.

1. **Your choice of slices:** the drops made when stopping wasn't a best move.
2. **Going on too long:** the other drops.
3. **Stopping too soon:** the final stop.
4. **Your bet:** its cost beside the cat's.

- **After the bet,** the table and the replay name the biggest, and a tie goes to the earliest in that list. If it's under 50, they say "That was close to best play."
- **The replay** gives each move's cost and the best moves at that point, and marks the drops that cost something. Its account is par, less the four costs, plus luck, which is your score. Luck is the remainder, in two parts: which slice it was, and the falls. So the falls' part also takes up any rounding.
- **Once asked, the cat names every best move,** until the bet is placed. Unasked, nothing hints at best play before the bet.
- **The charts** average each cost, with halves going up, and name the biggest of those rounded averages in the same way. They draw the costs of the last 30 breakfasts. With twenty or more, they compare the average total cost of the last ten with the ten before. Practice stays out.
- **A choice of All, Blatant, Sneaky or Faint** narrows every figure and chart there, and the list. It starts at All each time that the charts are opened. Breakfasts keep their numbers, and "Forget every breakfast" forgets those of every level.

Nothing about best play is saved. The page works out a level's plan when it first needs it, which at faint luck takes about a quarter of a second on a desktop. That happens as a screen opens, a bet is placed, the cat is asked or the luck is chosen in practice, and never on a drop. With 2,000 breakfasts at faint luck, every screen has to open within two seconds, and test/two_thousand.mjs times that, along with a drop, a copy, and charts whose average is exactly a half.

## Copying the cat

While a bet is being spread, **Copy the cat** sets the six sliders to the cat's bet on the falls so far. That's the bet that the cat is scored on, so it adds up to 100% even when the odds that are shown don't. It spends no crumb and places nothing.

- **The sliders then behave as if they'd been set by hand,** from the biggest share to the smallest, and from Alfie to Fred among equal shares. So the biggest share is the first to give way, and "Even it out" clears the copy. A copy doesn't follow later falls.
- **Copying counts as asking the cat.** The cat's bet gives the odds away, and on the charts it would pass for the player's own judgment. So if the cat hasn't been asked, the button asks first. A yes makes the breakfast practice and then copies, and a no changes nothing.

## On a phone

At 390 by 750, the whole table fits without scrolling, with every button's label whole, apart from the cases in "Limits". A slider's figure stands clear of the cat's odds. A slice with more than ten drops gets smaller marks. Each breakfast in the list takes two lines, under a header that's folded the same way.

**A double tap on a question's button counts once,** and so does a double click. For 400 ms after an answer, that spot takes no press. The keys and the rest of the screen work at once. This is only tested, in Chromium with emulated touch.

## What the brief left open

- **The odds.** There are three levels of luck, in which the unlucky slice lands butter down 4 in 5, 3 in 4 or 2 in 3 times, and the rest the reverse. They have 18, 24 and 36 crumbs.
- **The probabilities are hidden** until the bet is placed, unless you ask the cat. Otherwise there'd be no overconfidence to measure. Once asked, the cat stays asked until that breakfast's bet: choosing the luck deals afresh, but the breakfast is still practice, with its odds in view. The next breakfast starts unasked.
- **Choosing the luck deals a new round,** even if that luck was already chosen. So it clears the bet, copied or set by hand, as "Even it out" does. The sliders stay in view.
- **Overconfidence** is the share on your favorite slice, less the chance that the evidence gave that slice, so luck doesn't sway it. Your favorite is the slice with your biggest share. The gap is between those two as they're shown, in whole percents. One bet is called overconfident or too cautious at a gap of 10 points, and an average at 3.
- **A tie goes to the likeliest slice.** Shares within a percent of the biggest count as tied. Of those slices, the favorite is the one that the falls made likeliest, by the exact odds, and if several are equally likely, just those are averaged. So a tie gets the benefit of the doubt, and the measure misses too much put on the other tied slices. Saved breakfasts are judged by this rule too, whenever they were played.
- **A chance is never shown as 0% or 100%,** but as <1% or >99%. Each is rounded by itself, so six may not add up to 100.
- **The game is saved in your browser** after each move. If the browser can't save, the game goes on with a warning, and a reload loses the moves since, even a yes to the cat. Forgetting erases the old save even then, so a reload may lose the round on the table too.
- **A move in another tab** clears a bet that hasn't been placed. If this tab missed that move, "Place bet" places nothing, and shows the game as it now stands. A drop, a deal or a yes to the cat also does nothing if another tab has meanwhile dealt, bet or forgotten any breakfasts. Rounds are told apart by a count of the deals, which forgetting doesn't reset, and which starts at 0 in a game that was saved without one. If the other tab has only dropped slices, a yes still counts.

## Limits

- **A bet that isn't placed may be lost.** It isn't saved, so a reload loses it, and so does any move in another tab.
- **A damaged save costs all of its breakfasts,** after the warning, and not just the damaged one. But a page that's open when the save is damaged may keep its breakfasts, despite the warning.
- **The count of deals goes with the save.** If that's cleared or damaged while a tab sleeps or has a question open, and the new game reaches a round with the same count, luck and falls and as many breakfasts, that tab takes it for its own.
- **Nothing stops cheating.** The unlucky slice can be looked up in the browser's storage. And if a bet couldn't be saved, a reload offers the same round again with its answer known.
- **A crash or two tabs may cost the last moves.** A browser that's killed may lose its last minute, and two tabs that save within a few milliseconds may lose one move.
- **The table needn't fit a phone** under either warning about the save, or on its side, where a swipe on a slider moves it. A bottom margin may scroll.
- **Opposite mistakes cancel in the charts' headline.** They show in the charts below it.
- **Back from a replay resets the list's sorting and level.**

## The code

site/src/rules has the rules and their proofs, with no state or views. Of those, fraction has the exact averages, position, best_play and costs judge the moves, and judge.stet keeps their plans for the screens. saved.stet keeps the game and throws the die, whose port is in die.stet. app.stet has the fair die, and the claims that cover every handler. questions.stet draws every question, with its shield against a second tap. The screens are in table, replay, diary and help, and the drawings that they share are in art.

It uses Stet's look, dialog, shortcuts, icons and data table. The look is kept light, since the kitchen is drawn for morning. It leaves out tabs, because each screen has its own address for Back to return to, and the choice of luck narrows one screen. It leaves out tooltips, because the only hints, on the charts' dots and bars, are SVG titles whose figures are also in the list or the replays. It leaves out the data table's cards on a phone, because they take a line for each column.
