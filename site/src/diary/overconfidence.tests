import test_tabs { css, open_tab }
import ../helpers { breakfast_of, down, even_bet, four_breakfasts, game_of, open_with, store_game }
import ../rules/breakfast { Breakfast }

with test_tabs

test "the summary averages the three breakfasts that count" {
  tab = open_with(four_breakfasts())
  tab.click("Your charts")

  expect tab.texts(css("h1")) == ["You're overconfident by 26 percentage points"]
  expect tab.has_text(
    css("hgroup"),
    "over 3 breakfasts. Breakfasts where you asked the cat are left out.",
  )
  expect tab.texts(css("dt + dd")) == ["77%", "51%", "67%", "+1,008"]

  // The bets were worth 6,764, 7,548 and 1,667, and the cat's 7,036, 7,959 and 5,833.
  expect tab.is_visible("Points in all. With the luck taken out, it would be −4,849.")
}

test "each breakfast is drawn from the evidence to the bet" {
  tab = open_with(four_breakfasts(), "/charts")

  expect tab.texts(css(".gap text")) == ["1", "3", "4"]
  for i, (kind, supported, claimed) in [
    ("over", "40.4%", "20.0%"), ("under", "23.8%", "50.0%"), ("over", "83.3%", "0.0%"),
  ] {
    gap = ".gap:nth-of-type({i + 1})"
    expect tab.attribute(css("{gap} line.{kind}"), "y1") == supported
    expect tab.attribute(css("{gap} .supported"), "cy") == supported
    expect tab.attribute(css("{gap} .claimed"), "cy") == claimed
  }
}

test "each band shows what was said, what was supported and what came true" {
  tab = open_with(four_breakfasts(), "/charts")

  expect tab.texts(css(".bands .count")) == ["0 bets", "1 bet", "0 bets", "2 bets"]
  expect tab.texts(css(".leaning .value")) == ["50", "76", "100"]
  expect tab.texts(css(".sure .value")) == ["90", "38", "50"]
  expect tab.attribute(css(".sure rect.supported"), "height") == "38.1%"
}

test "before any bet, the charts say how to begin" {
  tab = open_tab("/charts")

  expect tab.is_visible("Place a bet, and these charts will begin to tell you.")
  expect tab.count(css(".gap, .figures, .value")) == 0
}

// Each breakfast takes a turn at coming first, in both directions.
fn expect_in_any_order(breakfasts: [Breakfast], figures: [Text], title: Str) {
  tab = open_tab("/charts")
  for first in 0..breakfasts.size {
    turned = breakfasts[first..] + breakfasts[..first]
    for order in [turned, turned.reversed()] {
      store_game(tab, game_of(order))
      expect tab.texts(css("dt + dd"))[..3] == figures and tab.texts(css("h1")) == [title]
    }
  }
}

test "an average share of exactly 37.5% shows as 38%, in any order" {
  set_time_limit(2m)
  bets = [
    [100, 0, 0, 0, 0, 0],
    [50, 50, 0, 0, 0, 0],
    [25, 25, 25, 25, 0, 0],
    even_bet,
    even_bet,
    even_bet,
  ]
  expect_in_any_order(
    bets.map(shares => breakfast_of(:sneaky, [], shares, unlucky: :alfie)),
    ["38%", "17%", "38%"],
    "You're overconfident by 21 percentage points",
  )
}

test "average evidence of exactly 22.5% shows as 23%, in any order" {
  set_time_limit(2m)
  on_bea = breakfast_of(:sneaky, [down(:bea)], [10, 50, 10, 10, 10, 10])
  on_alfie = breakfast_of(:sneaky, [down(:bea)], [50, 10, 10, 10, 10, 10])
  even = breakfast_of(:sneaky, [], even_bet, unlucky: :alfie)
  expect_in_any_order(
    List.filled(3, on_bea) + [on_alfie] + List.filled(6, even),
    ["30%", "23%", "40%"],
    "You're overconfident by 7 percentage points",
  )
}
