import test_tabs { BrowserTab, css, open_tab }
import ./helpers {
  all_butter_up, bea_down, bea_seven_times, click_each, game_after, game_of, nearly_best, no_drops,
  one_drop_each, open_with, store_game, up,
}
import ./rules/bet { Bet }

with test_tabs

test "an even bet on no drops is well judged, and stops too soon" {
  (luck, cost) = each(("Sneaky", "2,656"), ("Blatant", "3,024"), ("Faint", "1,418"))
  tab = open_tab("/")
  click_each(tab, "{luck}, Stop and bet, Place bet")

  expect tab.texts(css(".bubble p")) == [
    "Well judged. You put 16–17% on each of 6 slices, and on average the evidence supported 17%.",
    "Stopping too soon cost you {cost} points.",
  ]
  tab.click("Next breakfast")
  expect tab.count(css(".lesson")) == 0
}

test "the table and the replay name a saved breakfast's biggest cost" {
  set_time_limit(2m)
  var wandering = nearly_best()
  wandering.seen.falls.insert(0, up(:alfie))
  hedged = Breakfast { ..bea_seven_times(), bet: Bet { shares: [10, 90, 0, 0, 0, 0] } }
  for (breakfast, sentence) in [
    (no_drops(), "Stopping too soon cost you 2,656 points."),
    (one_drop_each(), "Stopping too soon cost you 1,594 points."),
    (one_drop_each(unlucky: :fred), "Stopping too soon cost you 1,594 points."),
    (bea_seven_times(), "Going on too long cost you 56 points."),
    (nearly_best(), "That was close to best play."),
    (all_butter_up(), "That was close to best play."),
    (hedged, "Your bet cost you 97 points."),
    (wandering, "Your choice of slices cost you 131 points."),
  ] {
    tab = open_with(game_of([breakfast]))
    expect tab.texts(css(".lesson")) == [sentence]
    tab.click("See the replay")
    expect tab.texts(css(".lesson")) == [sentence]
  }
}

fn advice(tab: BrowserTab) -> List<Text> { tab.texts(css(".lesson")) }

test "once asked, the cat names the best moves after each drop" {
  tab = open_tab("/")
  expect advice(tab).is_empty()
  click_each(tab, "Ask the cat, Show the odds")
  expect advice(tab) == ["Best move: drop any slice."]

  tab.click("Drop Bea")
  is_down = tab.is_visible("Bea landed butter side down.")
  expect advice(tab) == [if is_down { name_bea } else { name_the_rest }]
}

const name_bea = "Best move: drop Bea."
const name_the_rest = "Best move: drop Alfie, Cyril, Dot, Edie or Fred."

test "the cat leaves a slice that lands up, and stays with one until it's down five times" {
  set_time_limit(2m)
  tab = open_with(game_after([up(:bea)], unlucky: :dot, is_asked: true))
  expect advice(tab) == [name_the_rest]

  for downs in 1..=5 {
    store_game(tab, game_after(bea_down(downs), unlucky: :dot, is_asked: true))
    expect advice(tab) == [if downs < 5 { name_bea } else { "Best move: stop." }]
  }

  // The advice lasts until the bet, and then the breakfast is judged like any other.
  tab.reload()
  tab.click("Stop and bet")
  expect advice(tab) == ["Best move: stop."]
  tab.type("Bet on Bea", "98")
  tab.click("Place bet")
  expect advice(tab) == ["That was close to best play."]
  tab.click("See the replay")
  expect tab.texts(css(".moves .cost")) == List.filled(6, "0")

  click_each(tab, "The table, Next breakfast")
  expect advice(tab).is_empty()
}

test "unasked, the table says nothing of best play before the bet" {
  tab = open_tab("/")
  for falls in [List.filled(1, up(:bea))] + List.filled_by(7, bea_down) {
    store_game(tab, game_after(falls, unlucky: :dot))
    dropping = tab.screen()
    tab.click("Stop and bet")
    said = (dropping + tab.screen()).lower_ascii()

    expect advice(tab).is_empty()
    expect ["best move", "best play", "cost"].all(hint => not said.contains(hint))
  }
}
