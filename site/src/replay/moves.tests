import test_tabs { BrowserTab, css }
import ../helpers {
  all_butter_up, bea_seven_times, down, game_of, nearly_best, no_drops, one_drop_each, open_with,
  up,
}
import ../rules/breakfast { Breakfast }

with test_tabs

fn replay_of(breakfast: Breakfast) -> BrowserTab {
  open_with(game_of([breakfast]), "/breakfasts/1")
}

fn rows(tab: BrowserTab) -> List<Text> {
  tab.texts(css(".moves tbody td")).chunks(3).map(cells => cells.join(" | "))
}

// Where the chart's arrowheads are, as the numbers of their drops.
fn marked(tab: BrowserTab) -> List<Int> {
  var numbers = List<Int>()
  for number in 1..=tab.count(css(".drop")) {
    if tab.count(css(".drops > :nth-child({number}) .costly")) == 1 { numbers.push(number) }
  }

  numbers
}

test "with no drops, the stop is the only move to judge" {
  tab = replay_of(no_drops())

  expect rows(tab) == ["Stop | 2,656 | drop any slice"]
  expect tab.texts(css(".judged"))
    == ["Stopping here cost 2,656 points. The best move was to drop any slice."]
}

test "each move has its cost and its best moves, whoever it was" {
  tab = replay_of(each(one_drop_each(), one_drop_each(unlucky: :fred)))

  expect rows(tab) == [
    "1. Alfie | 0 | drop any slice",
    "2. Bea | 11 | drop Alfie",
    "3. Cyril | 13 | drop Alfie",
    "4. Dot | 15 | drop Alfie",
    "5. Edie | 17 | drop Alfie",
    "6. Fred | 13 | drop Alfie",
    "Stop | 1,594 | drop Alfie",
  ]
  expect marked(tab) == [2, 3, 4, 5, 6]
}

test "a drop costs the same however it lands" {
  tab = replay_of(bea_seven_times())
  expect rows(tab)[4..]
    == ["5. Bea | 0 | drop Bea", "6. Bea | 6 | stop", "7. Bea | 50 | stop", "Stop | 0 | stop"]
  expect marked(tab) == [6, 7]

  expect rows(replay_of(bea_seven_times(ups: 1)))[6] == "7. Bea | 50 | stop"
  expect rows(replay_of(bea_seven_times(ups: 2)))[5..]
    == ["6. Bea | 6 | stop", "7. Bea | 0 | drop Bea", "Stop | 663 | drop Bea"]
}

test "the caption judges the drop that it's at, and at the end the stop too" {
  tab = replay_of(nearly_best())
  expect marked(tab) == [2]
  expect tab.texts(css(".judged")) == [
    "That drop cost 0 points. The best move was to drop Bea.",
    "Stopping here cost 2 points. The best move was to drop Bea.",
  ]

  tab.type("Drop", "2")
  expect tab.texts(css(".judged"))
    == ["That drop cost 43 points. The best move was to drop Bea, Cyril, Dot, Edie or Fred."]
  tab.type("Drop", "0")
  expect tab.count(css(".judged")) == 0
}

test "the longest round lists all of its moves, and ends with no choice but to stop" {
  set_time_limit(2m)
  tab = replay_of(all_butter_up())

  expect tab.texts(css(".moves .cost")) == List.filled(37, "0") and marked(tab).is_empty()
  expect rows(tab)[36] == "Stop | 0 | stop"
}

// The rules' own tests don't run in a browser, whose arithmetic could differ.
test "the one cost that's exactly a half goes up in the page too" {
  set_time_limit(2m)
  var breakfast = all_butter_up()
  breakfast.seen.falls = [up(:alfie), up(:bea), down(:fred), down(:fred), down(:fred)]
  for _ in 0..15 { breakfast.seen.falls.append([down(:dot), up(:dot)]) }

  expect rows(replay_of(breakfast))[35] == "Stop | 86 | drop Fred"
}
