// "Ask the cat", which shows the odds and the best moves, and makes the breakfast practice.
import test_tabs { BrowserTab, css, open_tab }
import ../die { Die }
import ../helpers {
  ButteredDie, bea_down, click_each, game_after, open_with, seven_drops, store_game, up,
}
import ../rules/toast { Luck }

with test_tabs

test "the odds show only once the cat has been asked, and then follow each drop" {
  tab = open_with(seven_drops())
  click_each(tab, "Ask the cat, Cancel")
  expect tab.count(css(".stick.evidence")) == 0
  click_each(tab, "Ask the cat, Show the odds")
  tab.reload()
  expect tab.texts(css("h1")) == ["Breakfast 1, for practice"]
  expect tab.texts(css(".stick.evidence")) == ["1%", "7%", "60%", "7%", "20%", "7%"]

  // Cyril's weight of 81 becomes 243 or 27, against 55 for the rest.
  tab.click("Drop Cyril")
  expected = if tab.is_visible("Cyril landed butter side down.") { "82%" } else { "33%" }
  expect tab.texts(css(".cyril .stick.evidence")) == [expected]

  click_each(tab, "Stop and bet, Place bet")
  expect tab.texts(css("h1")) == ["Breakfast 1, for practice"]
}

fn expect_even_odds_for_practice(tab: BrowserTab) {
  expect tab.texts(css("h1")) == ["Breakfast 1, for practice"]
  expect tab.texts(css(".stick.evidence")) == List.filled(6, "17%")
}

test "the cat stays asked when the luck is chosen, and until the bet" {
  tab = open_tab("/")
  tab.click("Ask the cat")
  for button in ["Show the odds", "Sneaky", "Faint"] {
    tab.click(button)
    expect_even_odds_for_practice(tab)
  }

  tab.reload()
  expect_even_odds_for_practice(tab)
  expect tab.texts(css(".crumbs")) == ["36 crumbs left"]

  click_each(tab, "Drop Dot, Stop and bet, Place bet, Your charts")
  expect tab.texts(css("tbody td"))[0] == "Replay 1 practice"
  expect tab.count(css(".gap, .figures, .value")) == 0

  tab.click("The table")
  for button in ["Next breakfast", "Blatant"] {
    tab.click(button)
    expect tab.texts(css("h1")) == ["Breakfast 2"] and tab.count(css(".stick.evidence")) == 0
  }
}

fn advice(tab: BrowserTab) -> List<Text> { tab.texts(css(".lesson")) }

const name_bea = "Best move: drop Bea."
const name_the_rest = "Best move: drop Alfie, Cyril, Dot, Edie or Fred."

test "once asked, the cat names the best moves after each drop" {
  tab = open_tab("/")
  expect advice(tab).is_empty()
  click_each(tab, "Ask the cat, Show the odds")
  expect advice(tab) == ["Best move: drop any slice."]

  tab.click("Drop Bea")
  is_down = tab.is_visible("Bea landed butter side down.")
  expect advice(tab) == [if is_down { name_bea } else { name_the_rest }]
}

test "the cat leaves a slice that lands up, and stays with one until it's down five times" {
  set_time_limit(2m)
  tab = open_with(game_after([up(:bea)], unlucky: :dot, is_asked: true))
  expect advice(tab) == [name_the_rest]

  for downs in 1..=5 {
    store_game(tab, game_after(bea_down(downs), unlucky: :dot, is_asked: true))
    expect advice(tab) == [if downs < 5 { name_bea } else { "Best move: stop." }]
  }

  // The advice lasts until the bet, and then the breakfast is judged like any other.
  tab.reload()
  tab.click("Stop and bet")
  expect advice(tab) == ["Best move: stop."]
  tab.type("Bet on Bea", "98")
  tab.click("Place bet")
  expect advice(tab) == ["That was close to best play."]
  tab.click("See the replay")
  expect tab.texts(css(".moves .cost")) == List.filled(6, "0")

  click_each(tab, "The table, Next breakfast")
  expect advice(tab).is_empty()
}

// Looks at the table while dropping and then while betting, where it's left.
fn expect_no_help(tab: BrowserTab) {
  for is_betting in [false, true] {
    if is_betting { tab.click("Stop and bet") }
    said = tab.screen().lower_ascii()

    expect advice(tab).is_empty() and tab.count(css(".stick.evidence")) == 0
    expect ["best move", "best play", "cost"].all(hint => not said.contains(hint))
    expect is_betting or not said.contains("%")
  }
}

test "unasked, the table shows no odds and says nothing of best play, before any butter down" {
  expect_no_help(open_with(game_after(List.filled(each(0, 1), up(:bea)), unlucky: :dot)))
}

test "unasked, it stays that way from the first crumb to the last" with Die = ButteredDie {} {
  set_time_limit(4m)
  luck = each(Luck.blatant, Luck.sneaky, Luck.faint)
  tab = open_with(game_after([], luck: luck, unlucky: :dot))
  for drops in 1..=luck.crumbs {
    if drops > 1 { tab.click("Keep dropping") }
    tab.click("Drop Bea")
    expect tab.texts(css(".bea .counts")) == ["{drops} down 0 up"]
    expect_no_help(tab)
  }
}
