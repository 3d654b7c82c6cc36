# Butter Side Down

Six slices of toast look alike, but one lands butter side down more often than the rest. Find it on a budget of crumbs while a cat watches, and learn how overconfident you are.

1. **Drop** a slice by picking it, or with the keys 1 to 6. Each drop costs a crumb.
2. **Stop and bet** whenever you like, by spreading 100% across the slices. A bet pays up to 10,000 points by Brier's rule, and each crumb that you kept adds 50.
3. **See the replay** of what the evidence supported after each drop, and how much of your score was luck. **Your charts** show your overconfidence over all your breakfasts.

The cat sees the same falls, bets just what they support, and is scored beside you. You can ask it for the odds during a round, which makes that breakfast practice and keeps it off the charts.

It's written in Stet, whose pages are experimental, and it has been tried only in Chromium.

    stet run --watch    # serves it at http://127.0.0.1:8080, with Node 22.15 or later
    stet test           # runs the tests, some of which need Chromium
    stet prove          # proves the claims
    stet release        # writes the site to site/dist

A host has to serve it at the top of a site, and answer addresses such as /charts with index.html.

## The rules that it keeps

| Rule | Proved | Only tested |
|-|-|-|
| Each slice keeps its odds throughout a round. | A drop changes neither the unlucky slice nor the stated odds, and a round can't be dealt again once a slice has been dropped. The die has exactly the stated share of faces for each landing. The slice that's revealed is the one that was dealt. | That the page rolls the die and picks the slice fairly, and that a reload or a second tab takes back no fall. |
| Tallies exactly match the drops. | While there are crumbs, a drop adds exactly one fall, for that slice, and with none it does nothing. A slice's tally is the count of its falls. | That the numbers, marks, stains and tumbling toast show those falls. |
| Probabilities use only the stated setup and the falls that were seen. | The odds are exactly what Bayes' rule gives from an even start, for the setup and the falls, and can be worked out for any round. Each step of a replay uses just the falls up to it. A slice's percent is the nearest whole one. | That the screens show those odds, that they come true in simulated rounds, and that the table reads the same whichever slice is unlucky. |
| Honest bets give the best expected result. | For a belief in whole percents, every other bet is strictly worse on average. For a finer belief, no bet beats that belief rounded to whole percents, as the cat rounds it. The crumb bonus doesn't depend on the bet. A bet always adds up to 100% and pays from 0 to 10,000, and a round is scored once. | That each slider sets its own share, and that the payouts shown are those of the bet. |

The verdicts, the charts' averages and everything that's drawn are only tested, against figures worked out by hand.

## What the brief left open

- **The odds.** There are three levels of luck, in which the unlucky slice lands butter down 4 in 5, 3 in 4 or 2 in 3 times, and the rest the reverse. They have 18, 24 and 36 crumbs.
- **The probabilities are hidden** until the bet is placed, unless you ask the cat. Otherwise there'd be no overconfidence to measure.
- **Overconfidence** is your biggest share, less the chance that the evidence gave that slice, so luck doesn't sway it. Shares within a percent of the biggest count as tied, and are averaged. One bet is called overconfident or too cautious at a gap of 10 points, and an average at 3.
- **A chance is never shown as 0% or 100%,** but as <1% or >99%. Each is rounded by itself, so six may not add up to 100.
- **The game is saved in your browser** after each move, apart from a bet that hasn't been placed. The unlucky slice is saved too, so someone who wants to cheat can look it up there.

## The code

site/src/rules has the rules and their proofs, with no state or views. saved.stet keeps the game and rolls the die. The screens are in table, replay, diary and help, and the drawings that they share are in art.

It uses Stet's look, dialog, shortcuts, icons and data table. The look is kept light, since the kitchen is drawn for morning. It leaves out tabs, because each screen has its own address for Back to return to. It leaves out tooltips, because the one hint, on a chart's dots, is an SVG title whose figures are also in the list below it.
