// The two charts that give each breakfast a column.
import test_tabs { BrowserTab, css }
import ../helpers { charts_of, no_drops, open_with, played }

with test_tabs

// Checks a chart's title, how many columns it has, and the numbers under them.
fn expect_chart(tab: BrowserTab, column: Str, title: Str, count: Int, numbers: Str) {
  expect tab.is_visible(title) and tab.count(css(column)) == count
  expect tab.texts(css("{column} text")).join(" ") == numbers
}

test "the bets are all numbered up to 12, and then every third of the last 30 is" {
  set_time_limit(2m)
  for (count, title, numbers) in [
    (12, "Bet by bet", "1 2 3 4 5 6 7 8 9 10 11 12"),
    (13, "Bet by bet", "1 4 7 10 13"),
    (30, "Bet by bet", "1 4 7 10 13 16 19 22 25 28"),
    (31, "Your last 30 bets", "2 5 8 11 14 17 20 23 26 29"),
  ] {
    expect_chart(charts_of(List.filled(count, no_drops())), ".gap", title, min(count, 30), numbers)
  }
}

test "the costs are all numbered up to 10, and then every fifth of the last 30 is" {
  set_time_limit(2m)
  for (count, title, numbers) in [
    (10, "What each one cost", "1 2 3 4 5 6 7 8 9 10"),
    (11, "What each one cost", "1 6 11"),
    (30, "What each one cost", "1 6 11 16 21 26"),
    (31, "What your last 30 cost", "2 7 12 17 22 27"),
  ] {
    expect_chart(
      charts_of(List.filled(count, no_drops())),
      ".stack",
      title,
      min(count, 30),
      numbers,
    )
  }
}

test "a few breakfasts keep to the left, and more than ten share the width" {
  for (count, dot, bar, width) in [(2, "15.0%", "11.5%", "7.0%"), (25, "6.0%", "4.6%", "2.8%")] {
    tab = charts_of(List.filled(count, no_drops()))

    expect tab.attribute(css(".gap:nth-of-type(2)"), "x") == dot
    expect tab.attribute(css(".stack:nth-of-type(2)"), "x") == bar
    expect tab.attribute(css(".stack:nth-of-type(2)"), "width") == width
    expect tab.count(css("svg > .tick", text: "Breakfast")) == 2
  }
}

test "a long record charts its last 30 bets, and averages them all" {
  tab = open_with(played(40, boldness: 2), "/charts")

  expect tab.count(css(".gap")) == 30 and tab.texts(css(".gap text"))[0] == "11"
  expect tab.has_text(css("hgroup"), "over 40 breakfasts.")
}
