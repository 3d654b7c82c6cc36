// How the screens read a bet whose biggest shares are tied.
import test_tabs { BrowserTab, css }
import ./helpers { butter_down, open_with }
import ./rules/bet { Bet }
import ./rules/game { Game }
import ./rules/toast { Slice }

with test_tabs

const even = [17, 17, 17, 17, 16, 16]

// Opens a browser whose one saved breakfast had sneaky luck, and these falls, all butter down.
fn open_after(downs: [Slice], shares: [Int; 6], unlucky: Slice = :bea) -> BrowserTab {
  var game = Game(:sneaky, unlucky)
  for slice in downs { game.drop(slice, butter_down) }
  game.settle(Bet { shares })
  open_with(game)
}

// The cat and the replay give the same verdict.
fn expect_verdict(tab: BrowserTab, verdict: Str) {
  expect tab.texts(css(".bubble .aside")) == [verdict]
  tab.click("See the replay")
  expect tab.texts(css("hgroup .verdict")) == [verdict]
}

// `figures` are what was said, what the evidence said, and what came true.
fn expect_charts(tab: BrowserTab, headline: Str, favorite: Str, figures: [Str; 3]) {
  (said, evidence, came_true) = (figures[0], figures[1], figures[2])
  tab.click("Your charts")

  expect tab.texts(css("h1")) == [headline]
  expect tab.texts(css("dt + dd"))[..3] == ["{said}%", "{evidence}%", "{came_true}%"]
  expect tab.texts(css(".bands .value")) == [said, evidence, came_true]
  expect tab.texts(css("tbody td"))[3..6] == [favorite, "{said}%", "{evidence}%"]
}

test "an even bet on overwhelming evidence is too cautious" {
  tab = open_after(List.filled(7, Slice.bea), even)

  expect_verdict(tab, "Too cautious. You put 17% on Bea, and the evidence supported >99%.")
  expect_charts(tab, "You're too cautious by 83 percentage points", "Bea", ["17", ">99", "100"])
  expect tab.attribute(css(".gap line.under"), "y1") == "0.2%"
  expect tab.attribute(css(".gap line.under"), "y2") == "83.0%"
  expect tab.texts(css("tbody td"))[7] == "6,716"
}

test "the favorite may have a percent less than the biggest share" {
  tab = open_after(List.filled(7, Slice.fred), even)

  expect_verdict(tab, "Too cautious. You put 16% on Fred, and the evidence supported >99%.")
  expect tab.texts(css(".claimed-label")) == ["Your biggest share: 17%"]
  expect_charts(tab, "You're too cautious by 84 percentage points", "Fred", ["16", ">99", "0"])
}

test "favorites that all have less than the biggest share are quoted as they were bet" {
  tab = open_after([:edie, :edie, :fred, :fred], even)

  expect_verdict(
    tab,
    "Too cautious. You put 16% on each of 2 slices, and on average the evidence supported 41%.",
  )
}

test "half each on two slices is read from the likelier one" {
  tab = open_after(List.filled(4, Slice.bea), [50, 50, 0, 0, 0, 0])

  expect_verdict(tab, "Too cautious. You put 50% on Bea, and the evidence supported 94%.")
  expect_charts(tab, "You're too cautious by 44 percentage points", "Bea", ["50", "94", "100"])
}

test "shares that are two percent apart aren't tied" {
  tab = open_after(List.filled(4, Slice.bea), [51, 49, 0, 0, 0, 0])

  expect_verdict(tab, "Overconfident. You put 51% on Alfie, and the evidence supported 1%.")
  expect_charts(tab, "You're overconfident by 50 percentage points", "Alfie", ["51", "1", "0"])
}

test "a tie isn't settled by a likelier slice outside it, or by who it was" {
  (unlucky, came_true) = each((Slice.bea, "0"), (Slice.alfie, "100"))
  tab = open_after([:cyril, :cyril, :alfie], [50, 50, 0, 0, 0, 0], unlucky: unlucky)

  expect_verdict(tab, "Overconfident. You put 50% on Alfie, and the evidence supported 19%.")
  expect_charts(tab, "You're overconfident by 31 percentage points", "Alfie", [
    "50",
    "19",
    came_true,
  ])
}

test "of the tied slices, just the likeliest are averaged" {
  tab = open_after([:alfie, :alfie, :bea, :bea], [34, 33, 33, 0, 0, 0])

  expect_verdict(tab, "Wide of the mark. You put 33% on Cyril, and the evidence supported 5%.")
  expect_charts(tab, "You're too cautious by 7 percentage points", "2-way tie", ["34", "41", "50"])
}

test "an even bet on no evidence is well judged" {
  tab = open_after([], even)

  expect_verdict(
    tab,
    "Well judged. You put 16–17% on each of 6 slices, and on average the evidence supported 17%.",
  )
  expect_charts(tab, "On average, you're as sure as the evidence", "6-way tie", ["17", "17", "17"])
}

test "the charts say how a tie is read" {
  tab = open_after([], even)
  tab.click("Your charts")

  expect tab.is_visible(
    "When shares tie within a percent, your favorite is the tied slice that the falls made likeliest, and equally likely ones are averaged."
  )
}
