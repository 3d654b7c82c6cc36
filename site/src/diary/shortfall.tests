import test_tabs { css, open_tab }
import ../helpers { bea_seven_times, charts_of, five_breakfasts, no_drops, open_with }
import ../rules/breakfast { Breakfast }

with test_tabs

test "the charts average each cost and name the biggest, without the practice" {
  tab = open_with(five_breakfasts(), "/charts")

  expect tab.texts(css(".shortfall li span"))
    == ["Your choice of slices", "Going on too long", "Stopping too soon", "Your bet"]
  expect tab.texts(css(".shortfall li b")) == ["28", "14", "1,063", "37"]
  expect tab.texts(css(".lesson")) == ["Stopping too soon cost you 1,063 points."]
  expect tab.texts(css(".stack text")) == ["1", "2", "3", "4"] and tab.count(css(".trend")) == 0
}

test "a breakfast's four costs are stacked in order" {
  tab = open_with(five_breakfasts(), "/charts")

  // The second cost 69, 0, 1,594 and 148, on an axis that goes up to 4,000.
  expect tab.texts(css(".shortfall .tick"))[..5] == ["0", "1,000", "2,000", "3,000", "4,000"]
  for (cause, y, height) in [
    ("slices", "98.3%", "1.7%"),
    ("going_on", "98.3%", "0.0%"),
    ("stopping", "58.4%", "39.9%"),
    ("bet", "54.7%", "3.7%"),
  ] {
    bar = css(".stack:nth-of-type(2) .{cause}")
    expect tab.attribute(bar, "y") == y and tab.attribute(bar, "height") == height
  }
}

fn ten_and_ten() -> List<Breakfast> {
  List.filled(10, no_drops()) + List.filled(10, bea_seven_times())
}

const improved =
  "Your last ten breakfasts cost 56 points each on average, against 2,656 for the ten before."

test "from twenty breakfasts on, the last ten are compared with the ten before" {
  expect charts_of(ten_and_ten()).texts(css(".trend")) == [improved]

  tab = charts_of(List.filled(15, bea_seven_times()) + ten_and_ten())
  expect tab.texts(css(".trend")) == [improved]
  expect tab.count(css(".stack")) == 30 and tab.texts(css(".stack text"))[0] == "6"

  // That's 25 × 56 and 10 × 2,656, over all 35.
  expect tab.texts(css(".shortfall li b")) == ["0", "40", "759", "0"]
}

test "practice is neither one of the twenty nor one of the ten" {
  var breakfasts = ten_and_ten()
  breakfasts[14].is_practice = true
  expect charts_of(breakfasts).count(css(".trend")) == 0

  breakfasts.push(bea_seven_times())
  expect charts_of(breakfasts).texts(css(".trend")) == [improved]
}

test "with no breakfasts, there are no costs to show" {
  expect open_tab("/charts").count(css(".shortfall")) == 0
}
