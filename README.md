# Butter Side Down

This is a game for finding out whether you're more sure of things than the evidence allows. Six slices of toast look alike, but one lands butter side down more often than the rest. You pay crumbs to drop them, and then bet on which one is unlucky. A cat sees the same falls, bets just what they support, and is scored beside you. Each round is called a breakfast, and over many breakfasts the charts show how overconfident you are.

## Start it and play a breakfast

You need Stet, and Node 22.15 or later. Run `stet run --watch` in this folder, and open http://127.0.0.1:8080. In a browser that hasn't played before, your first breakfast goes like this, however the toast falls.

1. The table says "Breakfast 1" and "24 crumbs left".
2. Pick Bea's slice to drop it. The cat tells you how it landed, and the table says "23 crumbs left".
3. Press "Stop and bet", and move Bea's stick of butter to 50%. The other five go to 10% each. Bea's stick says "would pay 8,500", and the others say "would pay 4,500".
4. Press "Place bet". The cat names the unlucky slice and calls your bet "Overconfident", because one fall can't support 50%. Your crumbs add 1,150 points, so you score 9,650 if it was Bea, and 5,650 if it wasn't.
5. Press "See the replay" to see what the evidence supported after each drop, what each move cost, and how much of your score was luck.
6. Open "Your charts", where "You said" is 50%. Then press "Back to the table" and "Next breakfast" to play again.

## What is proved, and what is only tested

The proofs are about the game's moves and sums. **It's only tested that the controls make the right move, that the screens show the right result, and that the game is saved and read back.** The tests compare the screens with figures that were worked out independently, and with a plain model of the game that's played in two tabs.

In this list, each promise is proved, apart from what it says is only tested. The terms are explained under [The other rules](#the-other-rules).

**The toast is fair.**

- Every round's unlucky slice comes from a throw of a six-sided die, and drops are rolled on a die whose faces match the stated odds exactly. Each throw is one of the browser's random numbers, unchanged, and nothing else is random. It's only tested that each deal and each drop goes by just one throw, and that they come out as often as stated.
- After the first drop, nothing changes the unlucky slice or its odds, and only a bet ends the round. The slice that's revealed is the one that was dealt.
- A drop adds one fall to its slice, or does nothing if the crumbs are gone. No move changes or takes back a fall, and each slice's tally and marks count its falls. It's only tested that a reload or a second tab takes back no fall.
- The odds are exactly what Bayes' rule gives from an even start and the falls that were seen, and each step of a replay uses just the falls up to it. It's only tested that they come true in simulated rounds.
- Until the bet, the same moves and falls tell the screens the same things, whichever slice is unlucky. No screen can read the browser's storage, or try a drop or a bet on a copy of the round. It's only tested that the screens are told nothing more, and that the slices look alike.

**Honest bets pay best.**

- If your belief is in whole percents, every other bet does worse on average. If it's finer, no bet beats rounding it, as the cat does.
- A bet adds up to 100%, pays from 0 to 10,000 points, and is scored once. The bonus for crumbs doesn't depend on the bet, and the cat is scored as you are.
- The share that you set last is always the share in the bet. Up to five shares are remembered. None gets more than you asked for, and each gets just that if together they come to 100% or less.
- There's a bet to copy exactly when the cat has been asked, and it's the cat's bet on the falls so far. Placed with no more falls, it scores what the cat scores.

**You're judged by what you had seen.**

- A bet's overconfidence, verdict and cost are the same whichever slice turns out to be unlucky, and the cat's bet is always "Well judged". It's only tested that other bets get the right figures and verdicts.
- Your favorite is the slice with your biggest share. Shares within a percent of that count as tied, and the favorites are then the tied slices with the best exact odds. There's always at least one. It's only tested that every screen uses those favorites.
- A move's cost and the best moves at that point don't depend on how it landed, what came later or which slice was unlucky.
- No cost is below zero, and the best moves are exactly those that cost 0. There's always one, and it's never a drop once the crumbs are gone. It's only tested that par and the costs are really those of best play, and that working them out never fails. That test compares every position with an exact, slow model.
- Each move's cost is counted once, under the right one of the four costs. Par, less those four, plus luck, is exactly your score. Luck is just the remainder, so that doesn't show that the other figures are right.

**The charts are exact.**

- What you said, what the evidence said and what came true are each averaged exactly, overall and in each band, so the order of your breakfasts doesn't matter. It's only tested that each breakfast's own three figures are right, and that it's put in the right band.
- Those averages, the average costs, a slice's chance and a bet's average payout are rounded to the nearest percent or point, with halves going up. The biggest cost and the comparison of ten breakfasts with the ten before follow correctly from the costs. It's only tested that they're given the right breakfasts.
- Asking the cat makes that breakfast practice. Nothing else does, and no move undoes it, not even choosing the luck. The charts' data leaves practice out, and has every other breakfast at the chosen level once, under its own number. Practice moves neither total against the cat, though it's only tested that those totals are right.

**Your game is kept.**

- Only a bet adds a breakfast, and only forgetting removes one. Forgetting and asking the cat each need a yes in a dialog. It's only tested that the dialog asks the right question.
- A drop or a yes to the cat must first pass a check that it's for the round on the table. A tab that's up to date passes, and the check fails once another round has been dealt in that game, however alike the two look. It's only tested that the check is given the round that you were shown.

The proofs take the browser's random numbers to be fair. Most say nothing about code that stops with an internal error, and those about what a press may do rest on Stet's experimental model of a page. The prover can't count throws in a function that saves, so tests count them with a loaded die. A second throw that's made only in a state which they don't reach, such as the hundredth breakfast, would get past them.

## The other rules

Where these go beyond the promises above, they're only tested.

### Dropping and betting

- There are three levels of luck. At Blatant, Sneaky and Faint, the unlucky slice lands butter down 4 in 5, 3 in 4 and 2 in 3 times, and the rest do the reverse. They have 18, 24 and 36 crumbs.
- Choosing the luck deals a new round, even if that luck was already chosen. The sliders stay in view.
- You drop a slice by picking it or with the keys 1 to 6, and you can stop and bet whenever you like.
- A bet pays by Brier's rule, and each crumb that you kept adds 50 points.
- The slices that you haven't set split the rest evenly. If you ask for more than 100%, the oldest share gives way first.
- "Even it out" clears every share, whether it was copied or set by hand, and so does every new round.
- A chance is never shown as 0% or 100%, but as <1% or >99%. Each is rounded by itself, so six may not add up to 100.

### Asking and copying the cat

- Until you bet, the odds are hidden and nothing hints at best play, since otherwise there'd be no overconfidence to measure. If you ask the cat, it shows the odds and names every best move until the bet. The next breakfast starts unasked.
- "Copy the cat" sets the sliders to the cat's bet. It spends no crumb and places nothing, and the copy doesn't follow later falls.
- That bet gives the odds away, so if the cat hasn't been asked, the button asks first. A yes copies the bet, and a no changes nothing.
- Copied shares behave as if you'd set them from the biggest to the smallest, and from Alfie to Fred among equals. So the biggest is the first to give way.

### Verdicts

- Overconfidence is the share on your favorite, less the chance that the evidence gave that slice, both in whole percents as they're shown. If there are several favorites, they're averaged.
- A bet is "Overconfident" at a gap of 10 points or more, and "Too cautious" at 10 or more the other way.
- With a smaller gap, it's "Wide of the mark" if the cost of "Your bet" is over 200 points, and the cat then quotes the share that's furthest from its chance. Otherwise it's "Well judged".
- The charts' headline calls you overconfident or too cautious at an average gap of 3 points or more.

### Best play, par and the costs

Best play is the way of dropping and stopping with the highest average score, crumbs included, ending in the cat's bet. It knows only the stated luck, the falls so far and the crumbs left, and looks ahead to the last crumb. Par is its average from a round's start.

A move is a drop or the final stop. Its cost is best play's average from just before it, less the average from making that move and then playing best. Par and each cost are rounded to the nearest point, with halves going up. A breakfast has four costs.

1. "Your choice of slices" is the cost of the drops that were made when stopping wasn't a best move.
2. "Going on too long" is the cost of the other drops.
3. "Stopping too soon" is the cost of the final stop.
4. "Your bet" is what the bet gave up on average, beside the cat's.

After the bet, the table and the replay name the biggest, and a tie goes to the earliest in that list. If it's under 50, they say "That was close to best play."

The replay gives each move's cost and the best moves at that point, and marks the drops that cost something. It splits the luck into which slice it was and the falls, and the falls' part takes up any rounding.

### The charts

- The charts average each of the four costs, and name the biggest of those rounded averages in the same way. With twenty breakfasts or more, they compare the average total cost of the last ten with the ten before.
- They draw the bets and the costs of the last 30 breakfasts, one by one.
- A choice of All, Blatant, Sneaky or Faint narrows every figure, every chart and the list of replays. It starts at All each time that the charts are opened.

### Saving and forgetting

- The game is saved in your browser after each move. Verdicts and costs aren't saved, so old breakfasts are always judged by today's rules.
- If the browser can't save, the game goes on with a warning.
- A save is checked whenever it's read. If it's damaged, as when a bet doesn't add up or there are more falls than crumbs, you get a fresh table under a warning. Your first move ends the warning, and sets the old text aside as "game.unread", or as "game.unread.2" and so on if that's taken.
- A save with fields that this version doesn't know still opens. The next move drops those fields, and sets the old text aside as "game.replaced".
- "Forget every breakfast" forgets those of every level. It erases every copy that was set aside, and the old save even if the new one can't be written. It touches nothing that isn't this game's.
- Clearing the browser's data brings back no slice that was revealed, because each move makes a spare throw to deal the round that would follow.

### Two tabs

- A drop, a deal or a yes to the cat does nothing if another tab has meanwhile dealt, bet or forgotten any breakfasts. A yes still counts if the other tab has only dropped slices.
- If this tab has missed any move at all, "Place bet" places nothing, and shows the game as it now stands.
- Rounds are told apart by a count of the deals. Forgetting doesn't reset it, and it starts at 0 in a game that was saved without one.

### Phones and speed

- At 390 by 750, the whole table fits without scrolling, and every button's label is whole. A slider's figure stands clear of the cat's odds, and a slice with more than ten drops gets smaller marks. Each breakfast in the list takes two lines, under a header that's folded the same way.
- A double tap or double click on a question's button counts once, because that spot takes no press for 400 ms after an answer. The keys and the rest of the screen work at once.
- With 2,000 breakfasts at faint luck, every screen opens within two seconds.
- Best play is worked out when a level first needs it, which at faint luck takes about a quarter of a second on a desktop. That happens as a screen opens, a bet is placed, the cat is asked or the luck is chosen in practice, and never on a drop.

## Limits

- **It has been tried only in Chromium,** with touch emulated. Stet's pages are experimental.
- **A bet that isn't placed isn't saved.** A reload loses it, and so does any move in another tab.
- **If the browser can't save, a reload loses the moves since,** even a yes to the cat.
- **A reload after forgetting with full storage may lose the round on the table.**
- **A damaged save costs all of its breakfasts,** and not just the damaged one. But a page that's open when the save is damaged may keep its breakfasts, despite the warning.
- **A damaged save's copy can't be forgotten until there's a finished breakfast again,** since the button shows only then.
- **The count of deals goes with the save.** Suppose that the save is cleared or damaged while a tab sleeps or has a question open. If the new game reaches a round with the same count, luck and falls, and as many breakfasts, that tab takes it for its own.
- **A crash or two tabs may cost the last moves.** A browser that's killed may lose its last minute, and two tabs that save within a few milliseconds may lose one move.
- **Nothing stops cheating.** The unlucky slice can be looked up in the browser's storage. And if a bet couldn't be saved, a reload offers the same round again with its answer known.
- **A tie gets the benefit of the doubt,** so overconfidence misses too much put on the less likely of the tied slices.
- **Opposite mistakes cancel in the charts' headline.** They show in the charts below it.
- **Back from a replay resets the list's sorting and level.**
- **The table needn't fit a phone** under either warning about the save, or on its side, where a swipe on a slider moves it. A bottom margin may scroll.

## The code

    stet test           # runs the tests, some of which need Chromium
    stet test --scripts # also runs test/two_thousand.mjs, which times the built site
    stet prove          # proves the claims
    stet release        # writes the site to site/dist

A host has to serve that at the top of a site, and answer addresses such as /charts with index.html.

The code is in site/src.

| Where | What it has |
|-|-|
| rules/ | The rules and their proofs, with no state or views. game has the moves, confidence the verdicts and their thresholds, and diary the charts' data. fraction has the rounding and the exact averages. position, best_play and costs judge the moves. |
| saved.stet | The saved game, every throw of the die, and how each move checks its round. Its part old_saves.stet erases the copies. |
| app.stet, die.stet | The frame and the fair die, with the claims that cover every handler, and the die's port. |
| judge.stet | Each level's plan of best play, kept for the screens. |
| table/, replay/, diary/, help/ | The four screens. diary/ is "Your charts". |
| art/, words.stet, questions.stet | The drawings, wording and dialogs that the screens share. |

A .tests file is named for the module or the rule that it checks, and helpers.tests has what they share.

| For | See these .tests files |
|-|-|
| The sums behind every screen | those in rules/ |
| Fair throws, and the secret | die, fair_die and table/secrecy |
| Dropping and betting | table/table, table/dealing, table/controls and chances |
| Asking and copying the cat | table/asking and table/copying |
| Verdicts | verdicts and ties |
| Best play and the replay | judge, and those in replay/ |
| The charts | those in diary/ |
| Saving, forgetting and two tabs | saved, forgetting and two_tabs |
| Phones and double taps | layout and questions |
| Whole games, and the example above | model and app |

The page uses Stet's look, dialog, shortcuts, icons and data table. The look is kept light, since the kitchen is drawn for morning. It leaves out tabs, because each screen has its own address for Back to return to, and the choice of luck narrows one screen. It leaves out tooltips, because the only hints are SVG titles on the charts, whose figures are also in the list or the replays. It leaves out the data table's cards on a phone, because they take a line for each column.
