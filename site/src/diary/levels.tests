// How the choice of a level narrows the charts.
import test_tabs { BrowserTab, css, open_tab }
import ../helpers {
  bea_seven_times, charts_of, click_each, five_breakfasts, game_of, listed, nearly_best, no_drops,
  open_with, played, saved_game, store_game,
}
import ../rules/toast { Luck }

with test_tabs

fn averages(tab: BrowserTab) -> List<Text> { tab.texts(css(".shortfall li b")) }

test "the choice starts at All, and breakfasts keep their numbers under each level" {
  tab = open_with(five_breakfasts(), "/charts")
  expect tab.texts(css(".levels button")) == ["All", "Blatant", "Sneaky", "Faint"]
  expect tab.texts(css(".levels [aria-pressed=true]")) == ["All"] and listed(tab).size == 5

  tab.click("Sneaky")
  expect averages(tab) == ["23", "19", "1,417", "49"]
  expect listed(tab) == ["Replay 3", "Replay 2", "Replay 1"]
  expect tab.is_visible(
    "That goes by the biggest share of each bet, over 3 breakfasts at sneaky luck."
  )

  tab.click("Blatant")
  expect tab.texts(css(".levels [aria-pressed=true]")) == ["Blatant"]
  expect averages(tab) == ["43", "0", "2", "1"] and tab.is_visible("That was close to best play.")
  expect tab.texts(css(".figures dt + dd")) == ["100%", "98%", "100%", "+1"]
  expect listed(tab) == ["Replay 4"] and tab.texts(css(".gap text, .stack text")) == ["4", "4"]

  tab.click("All")
  expect averages(tab) == ["28", "14", "1,063", "37"] and listed(tab).size == 5
}

test "a level with only practice has nothing to chart, and forgetting from there forgets all" {
  tab = open_with(five_breakfasts(), "/charts")
  tab.click("Faint")
  expect tab.is_visible(
    "There are no breakfasts to chart at faint luck. Breakfasts where you asked the cat are left out."
  )
  expect tab.count(css(".gap, .figures, .value, .shortfall")) == 0
  expect listed(tab) == ["Replay 5 practice"]

  click_each(tab, "Forget every breakfast, Forget them")
  expect saved_game(tab).breakfasts.is_empty()
}

test "a level with no breakfasts says so, and can still forget the others" {
  tab = charts_of([no_drops()])
  tab.click("Blatant")
  expect tab.is_visible("There are no breakfasts to chart at blatant luck.")
  expect tab.is_visible("There are no breakfasts at this luck.")
    and tab.count(css(".row-link")) == 0

  click_each(tab, "Forget every breakfast, Forget them")
  expect saved_game(tab).breakfasts.is_empty()
}

test "the last ten and the ten before are those of the level" {
  sneaky = List.filled(10, no_drops()) + List.filled(10, bea_seven_times())
  tab = charts_of(sneaky + List.filled(10, nearly_best()))
  expect tab.has_text(css(".trend"), "cost 46 points each on average, against 56 for")
  tab.click("Sneaky")
  expect tab.has_text(css(".trend"), "cost 56 points each on average, against 2,656 for")
  tab.click("Blatant")
  expect tab.count(css(".trend")) == 0
}

// All that's shown, apart from the breakfasts' numbers and the level's name.
fn figures(tab: BrowserTab) -> List<Text> {
  tab.texts(css("h1, .figures, .bands, .lesson, .shortfall li, .trend, tbody td:not(:first-child)"))
    + ["{tab.count(css(".gap"))} {tab.count(css(".stack"))}"]
}

test "a level shows just what it would if no other had been played" {
  set_time_limit(3m)
  game = played(66, boldness: 2)
  tab = open_with(game, "/charts")
  for luck in Luck.all {
    tab.click(luck.label)
    alone = open_tab("/charts", browser: luck.name)
    store_game(alone, game_of(game.breakfasts.filter(it => it.seen.luck == luck)))

    expect figures(tab) == figures(alone) and listed(tab).size == 22
  }
}
