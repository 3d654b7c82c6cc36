import test_tabs { css }
import ../helpers {
  bea_seven_times, breakfast_of, charts_of, click_each, four_breakfasts, listed, no_drops,
  open_with,
}

with test_tabs

test "the breakfasts are listed newest first, and each leads to its replay" {
  tab = open_with(four_breakfasts(), "/charts")

  expect tab.texts(css("tbody td")).chunks(9).map(cells => cells.join(" | ")) == [
    "Replay 4 | Sneaky | 0 | Fred | 100% | 17% | Fred | 11,200 | 6,966",
    "Replay 3 | Blatant | 2 | Dot | 50% | 76% | Dot | 9,300 | 10,454",
    "Replay 2 practice | Faint | 0 | Bea | 100% | 17% | Bea | 11,800 | 7,666",
    "Replay 1 | Sneaky | 7 | Cyril | 80% | 60% | Edie | 3,770 | 5,842",
  ]
  tab.click("Replay 3")
  expect tab.texts(css("h1")) == ["Breakfast 3: it was Dot"]
  expect tab.is_visible("Too cautious. You put 50% on Dot, and the evidence supported 76%.")
}

test "the list sorts by score, and Back from a replay resets its sorting and its level" {
  tab = charts_of([no_drops(), bea_seven_times(), breakfast_of(:sneaky, [], [100, 0, 0, 0, 0, 0])])
  tab.click("Score")
  expect listed(tab) == ["Replay 3", "Replay 1", "Replay 2"]
  expect tab.texts(css("tbody td:nth-child(8)")) == ["1,200", "7,066", "10,850"]

  click_each(tab, "Sneaky, Score")
  expect listed(tab) == ["Replay 3", "Replay 1", "Replay 2"]
  tab.click("Replay 1")
  tab.back()

  expect tab.texts(css(".levels [aria-pressed=true]")) == ["All"]
  expect listed(tab) == ["Replay 3", "Replay 2", "Replay 1"]
}
