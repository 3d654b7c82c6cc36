import test_tabs { css }
import ../helpers { four_breakfasts, open_with }

with test_tabs

test "the breakfasts are listed newest first, and each leads to its replay" {
  tab = open_with(four_breakfasts(), "/charts")

  expect tab.texts(css("tbody td")).chunks(9).map(cells => cells.join(" | ")) == [
    "Replay 4 | Sneaky | 0 | Fred | 100% | 17% | Fred | 11,200 | 6,966",
    "Replay 3 | Blatant | 2 | Dot | 50% | 76% | Dot | 9,300 | 10,454",
    "Replay 2 practice | Faint | 0 | Bea | 100% | 17% | Bea | 11,800 | 7,666",
    "Replay 1 | Sneaky | 7 | Cyril | 80% | 60% | Edie | 3,770 | 5,842",
  ]
  tab.click("Replay 3")
  expect tab.texts(css("h1")) == ["Breakfast 3: it was Dot"]
  expect tab.is_visible("Too cautious. You put 50% on Dot, and the evidence supported 76%.")
}
