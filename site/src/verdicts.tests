// The verdict on a bet, and the charts' headline on them all. ties.tests has the bets that tie.
import test_tabs { css }
import ./helpers { bea_down, breakfast_of, charts_of, game_of, open_with, played, seven_drops }
import ./rules/bet { Bet }
import ./rules/toast { Slice }

with test_tabs

test "the cat has words for a timid tie, a stray share and an honest bet" {
  for (cyril, edie, remark) in [
    ("30", "30", "Too cautious. You put 30% on Cyril, and the evidence supported 60%."),
    ("55", "45", "Wide of the mark. You put 45% on Edie, and the evidence supported 20%."),
    ("62", "18", "Well judged. You put 62% on Cyril, and the evidence supported 60%."),
  ] {
    tab = open_with(seven_drops())
    tab.click("Stop and bet")
    tab.type("Bet on Cyril", cyril)
    tab.type("Bet on Edie", edie)
    tab.click("Place bet")
    expect tab.texts(css(".bubble .aside")) == [remark]
  }
}

test "every screen judges a bet the same, whichever slice it was" {
  set_time_limit(2m)
  for unlucky in Slice.all {
    var game = seven_drops(unlucky)
    game.settle(Bet { shares: [2, 2, 80, 2, 12, 2] })
    verdict = "Overconfident. You put 80% on Cyril, and the evidence supported 60%."
    tab = open_with(game)
    expect tab.is_visible(verdict) and tab.count(css(".cat.smug")) == 1
    tab.click("See the replay")
    expect tab.is_visible(verdict)
      and tab.texts(css(".account .cost dd")) == ["−88", "0", "−1,823", "−272"]

    tab.click("Your charts")
    expect tab.texts(css("h1")) == ["You're overconfident by 20 percentage points"]
    expect tab.is_visible("Points in all. With the luck taken out, it would be −272.")
    expect tab.attribute(css(".gap .supported"), "cy") == "40.4%"
    expect tab.texts(css(".sure .value"))
      == ["80", "60", if unlucky == :cyril { "100" } else { "0" }]
  }
}

test "the headline finds no fault with an honest player" {
  expect open_with(played(12, boldness: 1), "/charts")
    .is_visible("On average, you're as sure as the evidence")
}

test "a bet that's fair to its favorite is wide of the mark once it costs over 200 points" {
  for (shares, cost, verdict) in [
    (
      [20, 60, 17, 3, 0, 0],
      "−200",
      "Well judged. You put 60% on Bea, and the evidence supported 64%.",
    ),
    (
      [20, 59, 17, 4, 0, 0],
      "−201",
      "Wide of the mark. You put 20% on Alfie, and the evidence supported 7%.",
    ),
  ] {
    tab = open_with(game_of([breakfast_of(:sneaky, bea_down(2), shares)]))
    expect tab.texts(css(".bubble .aside")) == [verdict]
    tab.click("See the replay")

    expect tab.texts(css("hgroup .verdict")) == [verdict]
    expect tab.texts(css(".account .cost dt"))[3] == "Your bet"
    expect tab.texts(css(".account .cost dd"))[3] == cost
  }
}

test "the headline finds fault from a gap of 3 points, either way" {
  // With no drops the evidence is 17%, and after one butter down it's 38%.
  for (downs, shares, title) in [
    (0, [19, 17, 16, 16, 16, 16], "On average, you're as sure as the evidence"),
    (0, [20, 16, 16, 16, 16, 16], "You're overconfident by 3 percentage points"),
    (1, [13, 36, 13, 13, 13, 12], "On average, you're as sure as the evidence"),
    (1, [13, 35, 13, 13, 13, 13], "You're too cautious by 3 percentage points"),
  ] {
    expect charts_of([breakfast_of(:sneaky, bea_down(downs), shares)]).texts(css("h1")) == [title]
  }
}
