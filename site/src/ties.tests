// How the screens read a bet whose biggest shares are tied.
import test_tabs { BrowserTab, css, open_tab }
import ./helpers {
  bea_down, breakfast_of, down, even_bet, game_of, open_with, seven_drops, store_game,
}
import ./rules/bet { Bet }
import ./rules/toast { Slice }

with test_tabs

// The cat and the replay give the same verdict.
fn expect_verdict(tab: BrowserTab, verdict: Str) {
  expect tab.texts(css(".bubble .aside")) == [verdict]
  tab.click("See the replay")
  expect tab.texts(css("hgroup .verdict")) == [verdict]
}

// `figures` are what was said, what the evidence said, and what came true.
fn expect_charts(tab: BrowserTab, headline: Str, favorite: Str, figures: [Str; 3]) {
  (said, evidence, came_true) = (figures[0], figures[1], figures[2])
  tab.click("Your charts")

  expect tab.texts(css("h1")) == [headline]
  expect tab.texts(css("dt + dd"))[..3] == ["{said}%", "{evidence}%", "{came_true}%"]
  expect tab.texts(css(".bands .value")) == [said, evidence, came_true]
  expect tab.texts(css("tbody td"))[3..6] == [favorite, "{said}%", "{evidence}%"]
}

test "an even bet on overwhelming evidence is too cautious" {
  breakfast = breakfast_of(:sneaky, bea_down(7), even_bet)
  tab = open_with(game_of([breakfast]))

  expect_verdict(tab, "Too cautious. You put 17% on Bea, and the evidence supported >99%.")
  expect_charts(tab, "You're too cautious by 83 percentage points", "Bea", ["17", ">99", "100"])
  expect tab.attribute(css(".gap line.under"), "y1") == "0.2%"
  expect tab.attribute(css(".gap line.under"), "y2") == "83.0%"
  expect tab.texts(css("tbody td"))[7] == "6,716"
}

test "the favorite may have a percent less than the biggest share" {
  breakfast = breakfast_of(:sneaky, List.filled(7, down(:fred)), even_bet)
  tab = open_with(game_of([breakfast]))

  expect_verdict(tab, "Too cautious. You put 16% on Fred, and the evidence supported >99%.")
  expect tab.texts(css(".claimed-label")) == ["Your biggest share: 17%"]
  expect_charts(tab, "You're too cautious by 84 percentage points", "Fred", ["16", ">99", "0"])
}

test "favorites that all have less than the biggest share are quoted as they were bet" {
  breakfast = breakfast_of(:sneaky, [down(:edie), down(:edie), down(:fred), down(:fred)], even_bet)
  tab = open_with(game_of([breakfast]))

  expect_verdict(
    tab,
    "Too cautious. You put 16% on each of 2 slices, and on average the evidence supported 41%.",
  )
}

test "half each on two slices is read from the likelier one" {
  breakfast = breakfast_of(:sneaky, bea_down(4), [50, 50, 0, 0, 0, 0])
  tab = open_with(game_of([breakfast]))

  expect_verdict(tab, "Too cautious. You put 50% on Bea, and the evidence supported 94%.")
  expect_charts(tab, "You're too cautious by 44 percentage points", "Bea", ["50", "94", "100"])
}

test "shares that are two percent apart aren't tied" {
  breakfast = breakfast_of(:sneaky, bea_down(4), [51, 49, 0, 0, 0, 0])
  tab = open_with(game_of([breakfast]))

  expect_verdict(tab, "Overconfident. You put 51% on Alfie, and the evidence supported 1%.")
  expect_charts(tab, "You're overconfident by 50 percentage points", "Alfie", ["51", "1", "0"])
}

test "a tie isn't settled by a likelier slice outside it, or by who it was" {
  (unlucky, came_true) = each((Slice.bea, "0"), (Slice.alfie, "100"))
  breakfast = breakfast_of(
    :sneaky,
    [down(:cyril), down(:cyril), down(:alfie)],
    [50, 50, 0, 0, 0, 0],
    unlucky: unlucky,
  )
  tab = open_with(game_of([breakfast]))

  expect_verdict(tab, "Overconfident. You put 50% on Alfie, and the evidence supported 19%.")
  expect_charts(tab, "You're overconfident by 31 percentage points", "Alfie", [
    "50",
    "19",
    came_true,
  ])
}

test "of the tied slices, just the likeliest are averaged" {
  breakfast = breakfast_of(
    :sneaky,
    [down(:alfie), down(:alfie), down(:bea), down(:bea)],
    [34, 33, 33, 0, 0, 0],
  )
  tab = open_with(game_of([breakfast]))

  expect_verdict(tab, "Wide of the mark. You put 33% on Cyril, and the evidence supported 5%.")
  expect_charts(tab, "You're too cautious by 7 percentage points", "2-way tie", ["34", "41", "50"])
}

test "an even bet on no evidence is well judged" {
  breakfast = breakfast_of(:sneaky, [], even_bet)
  tab = open_with(game_of([breakfast]))

  expect_verdict(
    tab,
    "Well judged. You put 16–17% on each of 6 slices, and on average the evidence supported 17%.",
  )
  expect_charts(tab, "On average, you're as sure as the evidence", "6-way tie", ["17", "17", "17"])
}

test "the charts say how a tie is read" {
  breakfast = breakfast_of(:sneaky, [], even_bet)
  tab = open_with(game_of([breakfast]))
  tab.click("Your charts")

  expect tab.is_visible(
    "When shares tie within a percent, your favorite is the tied slice that the falls made likeliest, and equally likely ones are averaged."
  )
}

test "a bet with no single favorite is listed as a tie" {
  var game = seven_drops()
  game.settle(Bet { shares: [0, 50, 0, 50, 0, 0] })

  expect open_with(game, "/charts").texts(css("tbody td"))[3..6] == ["2-way tie", "50%", "7%"]
}

test "shares that are a percent apart are quoted as they were bet" {
  tab = open_with(game_of([breakfast_of(:sneaky, [], [34, 33, 33, 0, 0, 0])]), "/breakfasts/1")

  expect tab.texts(css("hgroup .verdict, .claimed-label")) == [
    "Overconfident. You put 33–34% on each of 3 slices, and on average the evidence supported 17%.",
    "Your biggest share: 34%",
  ]
}

// The lowest and highest share that a verdict says were put on a slice, and on how many slices.
fn quoted_in(verdict: Str) -> (Int, Int, Int)? {
  (figures, rest) = (try verdict.cut_text("You put ").1).cut_text("% on ")
  shares = figures.split_text("–").filter_map(figure => figure.to_int())
  count = if (try rest).strip_prefix("each of ") is some(slices) {
    try slices.cut(' ').0.to_int()
  } else {
    1
  }

  (try shares.first(), try shares.last(), count)
}

test "a replay quotes only what was bet, however the shares tie" {
  set_time_limit(2m)
  tab = open_tab("/breakfasts/1")
  for tied in 1..=6 {
    for spare in 0..6 {
      // The first slices split all but `spare` as evenly as they can, and Fred gets that.
      var shares = [0, 0, 0, 0, 0, spare]
      for turn in 0..100 - spare { shares[turn % tied] += 1 }

      var game = seven_drops()
      game.settle(Bet { shares })
      store_game(tab, game)

      (low, high, count) =
        quoted_in(tab.texts(css("hgroup .verdict"))[0]) else panic("nothing is quoted")
      expect shares.has(low) and shares.has(high)
      expect shares.count(share => low <= share <= high) >= count
      expect tab.texts(css(".claimed-label")) == ["Your biggest share: {shares.max() else 0}%"]
    }
  }
}
