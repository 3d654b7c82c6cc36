# Butter Side Down

Six slices of toast look alike, but one lands butter side down more often than the rest. Find it on a budget of crumbs while a cat watches, and learn how overconfident you are.

1. **Drop** a slice by picking it, or with the keys 1 to 6. Each drop costs a crumb.
2. **Stop and bet** whenever you like, by spreading 100% across the slices. A bet pays up to 10,000 points by Brier's rule, and each crumb that you kept adds 50.
3. **See the replay** of what the evidence supported after each drop, what each move cost beside best play, and how much of your score was luck. **Your charts** show your overconfidence and those costs over all your breakfasts.

The cat sees the same falls, bets just what they support, and is scored beside you. You can ask it for the odds and the best moves during a round, and copy its bet. Asking makes that breakfast practice, and keeps it off the charts.

It's written in Stet, whose pages are experimental, and it has been tried only in Chromium.

    stet run --watch    # serves it at http://127.0.0.1:8080, with Node 22.15 or later
    stet test           # runs the tests, some of which need Chromium
    stet test --scripts # also times the built site in Chromium, with 2,000 breakfasts
    stet prove          # proves the claims
    stet release        # writes the site to site/dist

A host has to serve it at the top of a site, and answer addresses such as /charts with index.html.

## The rules that it keeps

| Rule | Proved | Only tested |
|-|-|-|
| Each slice keeps its odds throughout a round. | Once a slice has been dropped, no move changes the unlucky slice or the stated odds, and only a bet ends the round. Every drop on the page uses a roll of the whole, fair die that's made for that move. The die has exactly the stated share of faces for each landing. The slice that's revealed is the one that was dealt. | That the slices land as often as the notice says, at each level of luck. |
| Each round starts even. | Every round's unlucky slice is a fresh throw of a six-sided die. That covers the first round, the next one, a change of luck and forgetting. | That each of those deals comes out even, and that clearing the browser's data brings back no slice that was revealed. |
| Each drop and each deal is settled by one fair throw. | Each throw of the page's die is one of the browser's random numbers, just as it came, and nothing else on the page draws any. No file but saved.stet can use its port. | That a drop or a deal throws just once, and goes by that throw. See "What catches a second throw". |
| Tallies exactly match the drops. | While there are crumbs, a drop adds exactly one fall, for that slice, and with none it does nothing. No move changes or takes back a fall of the round. A slice's tally is the count of its falls, and the list that its marks are drawn from has the same counts. | That a press drops the right slice once, that the numbers, marks, stains and tumbling toast show those falls, and that a reload or a second tab takes back none. |
| Probabilities use only the stated setup and the falls that were seen. | The odds are exactly what Bayes' rule gives from an even start, for the setup and the falls, and can be worked out for any round. A finished breakfast's odds use all of its falls, and each step of a replay just those up to it. A slice's percent is the nearest whole one. | That the screens show those odds, that none rules a slice in or out, and that they come true in simulated rounds. |
| Nothing gives the unlucky slice away before the bet. | What saved.stet tells the screens about a round is the same whichever slice is unlucky, given the same falls. No other file can read the browser's storage, and none can settle a copy of the round or drop from one. | That the table's words, elements and styles are the same for all six slices, from the deal to the last crumb, and that the odds and the best moves are hidden unless you ask the cat. |
| Honest bets give the best expected result. | For a belief in whole percents, every other bet is strictly worse on average. For a finer belief, no bet beats that belief rounded to whole percents, which is how the cat bets the evidence. A score is the payout plus a crumb bonus that doesn't depend on the bet, and the cat's is worked out in the same way. A bet always adds up to 100% and pays from 0 to 10,000, and a round is scored once. | That the payouts and scores that are shown are those of the bet, and that a replay quotes the shares that were bet. |
| You bet the shares that you set. | The share that was just set is the share in the bet. Setting one forgets no other until five are set, and then at most one. No share that's remembered gets more than was asked, and each gets exactly that if they add up to 100% or less. | That each slider sets its own share, that the other slices split the rest evenly, and that the bet on the sliders is the one that's placed. |
| A copied bet is the one that the cat is scored on. | After any falls, the bet that's offered for copying is the cat's, and spreading it over the six shares changes none of them. Placed with no more falls, it scores what the cat scores. It's offered exactly when the cat has been asked, so that breakfast is practice. | That the button puts that bet on the sliders and does nothing else, that it asks an unasked cat first, that the sliders then give way as if set by hand, and that a copy neither follows later falls nor reaches another round. |
| Practice stays off the charts. | Asking the cat marks the round as practice, and the mark lasts through every move until the bet, including a change of luck, and then stays on that breakfast. No other move turns a breakfast into practice, so the next one starts unasked. The list that the charts are drawn from has each of the other breakfasts at the chosen level once, under its own number, and no practice. Practice moves neither total against the cat. | That the odds and the advice stay in view, that the charts are drawn from that list, and that a level narrows the other figures and the list of replays. |
| A move is for the round that you were shown. | A drop or a yes to the cat is made only after a check that the round is the same, and a tab that's up to date passes it. | That the check turns away any other round, and that a deal and a bet are checked too. |
| Luck doesn't sway how a bet is judged. | A bet's overconfidence, its verdict and its cost beside the cat's are the same whichever slice turns out to be unlucky. That cost is never below zero. | The figures and verdicts themselves, the charts' averages, and that each screen shows them whichever slice it was. |
| A move is judged only by what you had seen before it. | Two rounds that are alike up to a move give it the same cost and the same best moves, however it landed and whatever came later. The four costs are the same whichever slice was unlucky. | That the screens show each move's own cost, from the plan for that breakfast's luck. |
| No cost is below zero, and there's always a best move. | That holds of every move and of the four costs. The best moves are exactly those that cost 0, and none is a drop once the crumbs are gone. | That par and the costs are those of best play, and that working them out never fails. Every position that a round can reach is compared with an exact, slow model. |
| The account adds up to your score. | Par, less the four costs, plus both parts of the luck, is exactly the score. Each move's cost is counted once, under the cause that the list below gives it. The biggest cost, each average and the last ten against the ten before follow the rules below. | How the luck is split, which breakfasts are averaged, and that the screens show those figures. |
| A tie is read from its likeliest slices. | The favorites are exactly those slices, within a percent of the biggest share, that no other such slice beats by the odds. There's always at least one. | That they're picked by that breakfast's own odds, and that the verdict, the charts and the list all follow them. |
| Betting what the evidence supports is well judged. | The cat's bet, which is the evidence rounded to whole percents, gets that verdict after any falls. | That the verdict is shown as "Well judged", and that other bets get the others. |
| Breakfasts are kept until you forget them. | Only a bet adds a breakfast, and only forgetting loses one. Forgetting, like asking the cat, happens only after a yes in a dialog. | That they outlast a reload, that the dialog asks the right question, and that forgetting leaves no copy in the browser. |

**Where the proofs stop.**

- No claim says what a view draws. That's tested against figures worked out by hand, and against a plain model of the game that's played in two tabs.
- They take the browser's random numbers to be fair. The prover can't count the throws in a function that saves, so it's tests that do.
- They cover the moves, and not the saving of them. saved.stet holds the whole game, so only tests stop it from replacing that game, or from telling the screens something new.
- Most are about calls that don't panic. Those about the page's handlers rest on Stet's experimental model of a page.

**What catches a second throw.** The page throws through a port, `Die`, which only a test can load. site/src/die.tests lists every throw that a move makes, for each roll, slice and level of luck, and for each face at each kind of deal: the first round, the one after the browser's data is cleared, the next breakfast, a change of luck and forgetting. Nothing in it is left to chance. Each of these edits was tried, and fails on every run.

| The edit | What catches it |
|-|-|
| `drop` throws again on a roll of 0. | The tests "rolls of 0 and 59 land butter down and then butter up…" and "a drop is settled by one throw…". |
| `deal` throws again for Fred, one time in ten. So does the first round, or forgetting. | The test "every deal is settled by one throw…", whether the die or a count of the deals picks the one in ten. |
| Either goes around the die, to `Random` or the clock. | The page doesn't build, because of a claim in app.stet and the limits in package.stet. |
| The fair die itself throws again. | Its claims in app.stet. |

Each move also makes one spare throw, which deals the round to start from if the browser's data is cleared. A second throw that's made only in some state that these tests don't reach, such as the hundredth breakfast, would still get past them.

**Checked as it runs.** A saved game is checked whenever it's read. If a bet doesn't add up, or there are more falls than crumbs, the player gets a fresh table, under a warning that lasts until the first move. That move sets the old text aside in the browser, as "game.unread".

## Best play, par and the costs

**Best play** is the way of dropping and stopping with the highest average score, crumbs included, ending in the cat's bet. It knows only the stated luck, the falls so far and the crumbs left, and looks ahead to the last crumb. **Par** is its average from a round's start.

A move is a drop or the final stop. Its **cost** is best play's average from just before it, less the average from making that move and then playing best. Par and each cost are rounded to the nearest point, with halves going up, and every move that then costs 0 is a best move. A breakfast has four costs, which are worked out afresh for saved breakfasts too.

1. **Your choice of slices:** the drops made when stopping wasn't a best move.
2. **Going on too long:** the other drops.
3. **Stopping too soon:** the final stop.
4. **Your bet:** its cost beside the cat's.

- **After the bet,** the table and the replay name the biggest, and a tie goes to the earliest in that list. If it's under 50, they say "That was close to best play."
- **The replay** gives each move's cost and the best moves at that point, and marks the drops that cost something. Its account is par, less the four costs, plus luck, which is your score. Luck is the remainder, in two parts: which slice it was, and the falls. So the falls' part also takes up any rounding.
- **Once asked, the cat names every best move,** until the bet is placed. Unasked, nothing hints at best play before the bet.
- **The charts** average each cost, with halves going up, and name the biggest of those rounded averages in the same way. They draw the costs of the last 30 breakfasts. With twenty or more, they compare the average total cost of the last ten with the ten before. Practice stays out.
- **A choice of All, Blatant, Sneaky or Faint** narrows every figure and chart there, and the list. It starts at All each time that the charts are opened. Breakfasts keep their numbers, and "Forget every breakfast" forgets those of every level.

Nothing about best play is saved. The page works out a level's plan when it first needs it, which at faint luck takes about a quarter of a second on a desktop. That happens as a screen opens, a bet is placed, the cat is asked or the luck is chosen in practice, and never on a drop. With 2,000 breakfasts at faint luck, every screen has to open within two seconds, and test/two_thousand.mjs times that, along with a drop and a copy.

## Copying the cat

While a bet is being spread, **Copy the cat** sets the six sliders to the cat's bet on the falls so far. That's the bet that the cat is scored on, so it adds up to 100% even when the odds that are shown don't. It spends no crumb and places nothing.

- **The sliders then behave as if they'd been set by hand,** from the biggest share to the smallest, and from Alfie to Fred among equal shares. So the biggest share is the first to give way, and "Even it out" clears the copy. A copy doesn't follow later falls.
- **Copying counts as asking the cat.** The cat's bet gives the odds away, and on the charts it would pass for the player's own judgment. So if the cat hasn't been asked, the button asks first. A yes makes the breakfast practice and then copies, and a no changes nothing. The ticket didn't say what an unasked cat should do, so this is the owner's to confirm.

## On a phone

At 390 by 750, the whole table fits without scrolling, with every button's label whole, unless the warning about an unreadable save is showing. A slider's figure stands clear of the cat's odds. A slice with more than ten drops gets smaller marks. Each breakfast in the list takes two lines, under a header that's folded the same way.

## What the brief left open

- **The odds.** There are three levels of luck, in which the unlucky slice lands butter down 4 in 5, 3 in 4 or 2 in 3 times, and the rest the reverse. They have 18, 24 and 36 crumbs.
- **The probabilities are hidden** until the bet is placed, unless you ask the cat. Otherwise there'd be no overconfidence to measure. Once asked, the cat stays asked until that breakfast's bet: choosing the luck deals afresh, but the breakfast is still practice, with its odds in view. The next breakfast starts unasked.
- **Overconfidence** is the share on your favorite slice, less the chance that the evidence gave that slice, so luck doesn't sway it. Your favorite is the slice with your biggest share. One bet is called overconfident or too cautious at a gap of 10 points, and an average at 3.
- **A tie goes to the likeliest slice.** Shares within a percent of the biggest count as tied. Of those slices, the favorite is the one that the falls made likeliest, by the exact odds, and if several are equally likely, just those are averaged. So a tie gets the benefit of the doubt, and the measure misses too much put on the other tied slices. Saved breakfasts are judged by this rule too, whenever they were played.
- **A chance is never shown as 0% or 100%,** but as <1% or >99%. Each is rounded by itself, so six may not add up to 100.
- **The game is saved in your browser** after each move. If the browser can't save, the game goes on with a warning, and a reload loses the moves since, even a yes to the cat.
- **A move in another tab** clears a bet that hasn't been placed. If this tab missed that move, "Place bet" places nothing, and shows the game as it now stands. A drop, a deal or a yes to the cat also does nothing if another tab has meanwhile bet, changed the luck or forgotten the breakfasts.

## Limits

- **A bet that isn't placed may be lost.** It isn't saved, so a reload loses it, and so does any move in another tab.
- **A damaged save costs all of its breakfasts,** after the warning, and not just the damaged one.
- **Nothing stops cheating.** The unlucky slice can be looked up in the browser's storage. And if a bet couldn't be saved, a reload offers the same round again with its answer known.
- **A crash or two tabs may cost the last moves.** A browser that's killed may lose its last minute, and two tabs that save within a few milliseconds may lose one move.

## The code

site/src/rules has the rules and their proofs, with no state or views. Of those, position, best_play and costs judge the moves, and judge.stet keeps their plans for the screens. saved.stet keeps the game and throws the die, whose port is in die.stet. app.stet has the fair die, and the claims that cover every handler. The screens are in table, replay, diary and help, and the drawings that they share are in art.

It uses Stet's look, dialog, shortcuts, icons and data table. The look is kept light, since the kitchen is drawn for morning. It leaves out tabs, because each screen has its own address for Back to return to, and the choice of luck narrows one screen. It leaves out tooltips, because the only hints, on the charts' dots and bars, are SVG titles whose figures are also in the list or the replays. It leaves out the data table's cards on a phone, because they take a line for each column.
