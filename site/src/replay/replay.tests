import test_tabs { BrowserTab, css, open_tab, wait }
import ../helpers {
  all_butter_up, bea_seven_times, click_each, game_of, nearly_best, no_drops, one_drop_each,
  open_with, seven_drops,
}
import ../rules/bet { Bet }

with test_tabs

fn open_replay() -> BrowserTab {
  var game = seven_drops(unlucky: :edie)
  game.settle(Bet { shares: [2, 2, 80, 2, 12, 2] })
  tab = open_with(game)
  tab.click("See the replay")
  tab
}

fn account_on(tab: BrowserTab) -> Text { tab.texts(css(".account dd")).join(" ") }

test "a replay opens on the last drop, with the bet beside the evidence" {
  tab = open_replay()

  expect tab.texts(css("h1")) == ["Breakfast 1: it was Edie"]
  expect tab.is_visible("Sneaky luck: one slice lands butter down 3 in 4, and the rest 1 in 4.")
  expect tab.texts(css(".chance")) == ["1%", "7%", "60%", "7%", "20%", "7%"]
  expect tab.texts(css(".cyril .share, .edie .share")) == ["you bet 80%", "you bet 12%"]
  expect tab.texts(css(".edie .badge")) == ["unlucky"] and tab.count(css(".badge")) == 1
  expect tab.texts(css(".drop text")) == ["C", "C", "A", "C", "A", "E", "C"]
  expect tab.attribute(css(".claimed"), "y1") == "20.0%"

  // Cyril's chances are 1/6, 3/8, 9/14, 27/40, 9/22, 27/64, 27/82 and 81/136.
  expect tab.attribute(css(".cyril .so-far"), "points")
    == "0.0,83.3 14.3,62.5 28.6,35.7 42.9,32.5 57.1,59.1 71.4,57.8 85.7,67.1 100.0,40.4"
}

test "an earlier step shows only what had been seen by then" {
  tab = open_replay()
  tab.type("Drop", "3")

  expect tab.texts(css(".chance")) == ["3%", "8%", "68%", "8%", "8%", "8%"]
  expect tab.texts(css(".alfie .counts, .cyril .counts")) == ["0 down, 1 up", "2 down, 0 up"]
  expect tab.attribute(css(".now.cyril"), "cy") == "32.5%"
  expect tab.attribute(css(".cyril .so-far"), "points") == "0.0,83.3 14.3,62.5 28.6,35.7 42.9,32.5"
  expect tab.attribute(css(".cyril .fill"), "style") == "width: 68%;"
  expect tab.attribute(css(".cyril .notch"), "style") == "left: 80%;"
  expect tab.count(css(".drop.to-come")) == 4
  expect tab.is_visible(
    "Drop 3 of 7: Alfie landed butter side up, which divided its odds by 3. Its chance went from 7% to 3%."
  )

  tab.click("Previous drop")
  expect tab.is_visible(
    "Drop 2 of 7: Cyril landed butter side down, which multiplied its odds by 3. Its chance went from 38% to 64%."
  )
}

test "playing starts from the top, can be paused or overtaken, and stops at the end" {
  tab = open_replay()
  tab.click("Play")
  expect tab.is_visible("Before any drop, each slice has the same chance, 1 in 6.")
  wait(2s)
  tab.click("Pause")
  wait(5s)
  expect tab.value("Drop") == "2"

  tab.click("Play")
  tab.type("Drop", "7")
  wait(5s)
  expect tab.value("Drop") == "7"

  tab.click("Play")
  wait(10s)
  expect tab.value("Drop") == "7" and tab.is_visible("Play") and tab.is_disabled("Next drop")
}

test "par, less the four costs, plus luck, is the score" {
  tab = open_replay()

  // The bet's worth is (81 × 9,720 + 27 × 2,920 + 28 × 1,920) / 136. The cat's is
  // 2,992 + 100 × (1 + 9 × 20 + 81 × 59 + 27 × 20) / 136.
  // So the bet cost 7,036 less 6,764, and it paid 2,920.
  expect tab.texts(css(".account dt")) == [
    "Par", "Your choice of slices", "Going on too long", "Stopping too soon", "Your bet", "Luck",
    "from which slice it was", "from the falls", "Your score",
  ]
  expect account_on(tab) == "9,688 −88 0 −1,823 −272 −3,735 −3,844 +109 3,770"
  expect tab.is_visible("The cat scored 5,842.") and tab.count(css(".figures")) == 0
}

test "each sample breakfast has the account that was worked out for it" {
  set_time_limit(2m)
  cases = [
    (no_drops(), "9,688 0 0 −2,656 0 +34 +33 +1 7,066"),
    (no_drops(luck: :blatant), "9,757 0 0 −3,024 0 +33 +33 0 6,766"),
    (no_drops(luck: :faint), "9,051 0 0 −1,418 0 +33 +33 0 7,666"),
    (one_drop_each(), "9,688 −69 0 −1,594 −148 +2,783 +2,714 +69 10,660"),
    (one_drop_each(unlucky: :fred), "9,688 −69 0 −1,594 −148 −4,817 −4,886 +69 3,060"),
    (bea_seven_times(), "9,688 0 −56 0 0 +1,218 +23 +1,195 10,850"),
    (nearly_best(), "9,757 −43 0 −2 −1 +889 +156 +733 10,600"),
    (all_butter_up(), "9,051 0 0 0 0 −3,185 +33 −3,218 5,866"),
  ]
  tab = open_with(game_of(cases.map(it => it.0)))
  for i, (_, account) in cases {
    tab.visit("/breakfasts/{i + 1}")
    expect account_on(tab) == account
  }
}

test "a breakfast with no drops has a replay, and one that isn't finished has none" {
  tab = open_tab("/")
  click_each(tab, "Stop and bet, Place bet, Next breakfast")
  tab.visit("/breakfasts/1")
  expect tab.texts(css(".chance")) == List.filled(6, "17%") and tab.is_disabled("Play")

  for number in [0, 2] {
    tab.visit("/breakfasts/{number}")
    expect tab.is_visible("There's no replay of breakfast {number} in this browser.")
  }
}
