// Choosing the luck, and what a new round starts with.
import test_tabs { css, open_tab }
import ../die { Die }
import ../helpers {
  ButteredDie, click_each, even_bet, game_after, sliders, spread_80_and_12, store_game,
}

with test_tabs

test "the notice states the odds, which can be chosen until the first drop" {
  tab = open_tab("/")
  expect tab.texts(css(".rate b")) == ["3 in 4", "1 in 4"]
  tab.click("Blatant")
  expect tab.texts(css(".rate b")) == ["4 in 5", "1 in 5"]
  expect tab.count(css(".rate:first-of-type .butter_down")) == 4
    and tab.count(css(".rate .butter_up")) == 5
  expect tab.texts(css(".crumbs")) == ["18 crumbs left"]
  tab.click("Faint")
  expect tab.texts(css(".rate b")) == ["2 in 3", "1 in 3"]
  expect tab.texts(css(".crumbs")) == ["36 crumbs left"]

  tab.click("Drop Edie")
  expect tab.is_disabled("Blatant") and tab.is_disabled("Faint")
}

test "the next breakfast starts clean, with the same luck" {
  tab = open_tab("/")
  click_each(tab, "Faint, Drop Dot")
  spread_80_and_12(tab)
  tab.click("Place bet")
  expect tab.texts(css("h1")) == ["Breakfast 1"]
  tab.click("Next breakfast")

  expect tab.texts(css("h1")) == ["Breakfast 2"]
  expect tab.texts(css(".crumbs")) == ["36 crumbs left"]
  expect tab.count(css(".tally .mark")) == 0 and tab.count(css(".rain-cloud")) == 0
  tab.click("Stop and bet")
  expect sliders(tab) == even_bet
}

// Each of these leads to a new round, in this tab or another, from one with no drops.
const deals: List<Text> = [
  "Blatant",
  "Sneaky",
  "Faint",
  "Keep dropping, Sneaky",
  "Place bet, Next breakfast",
  "Place bet, Your charts, Forget every breakfast, Forget them, The table",
]

test "however a round is dealt, it starts with no share set" {
  set_time_limit(4m)
  (is_copied, is_elsewhere) = (each(true, false), each(true, false))
  (tab, other) = (open_tab("/"), open_tab("/"))
  for presses in deals {
    store_game(tab, game_after([], is_asked: is_copied))
    for it in [tab, other] {
      it.reload()
      it.click("Stop and bet")
    }

    if is_copied { tab.click("Copy the cat") } else { tab.type("Bet on Bea", "80") }
    expect not tab.is_disabled("Even it out")
    click_each(if is_elsewhere { other } else { tab }, presses)
    if tab.is_visible("Stop and bet") { tab.click("Stop and bet") }
    tab.type("Bet on Cyril", "50")

    expect sliders(tab) == [10, 10, 50, 10, 10, 10]
  }
}

test "choosing the luck clears a copy, with the sliders still in view and the cat still asked"
    with Die = ButteredDie {} {
  tab = open_tab("/")
  click_each(tab, "Stop and bet, Copy the cat, Ask and copy, Faint")
  expect sliders(tab) == even_bet and tab.is_disabled("Even it out")
  expect tab.texts(css("h1")) == ["Breakfast 1, for practice"]

  click_each(tab, "Keep dropping, Drop Cyril, Stop and bet")
  tab.type("Bet on Cyril", "50")
  expect sliders(tab) == [10, 10, 50, 10, 10, 10]
}

test "choosing the luck that's already chosen clears a bet that was set by hand" {
  tab = open_tab("/")
  tab.click("Stop and bet")
  tab.type("Bet on Bea", "80")
  tab.click("Sneaky")

  expect sliders(tab) == even_bet and tab.texts(css("h1")) == ["Breakfast 1"]
}
