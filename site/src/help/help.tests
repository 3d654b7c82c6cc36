import test_tabs { css, open_tab }

with test_tabs

test "the curve peaks at your belief" {
  tab = open_tab("/help")

  // That's 0.6 × 9,900 + 0.4 × 1,900, against 0.6 × 8,400 + 0.4 × 6,400.
  expect tab.is_visible("That pays 6,700 on average. Betting 60% would pay 7,600.")
  expect tab.attribute(css(".yours"), "cy") == "33.0%"
  tab.type("Your belief", "90")
  expect tab.is_visible("That pays 9,100 on average. No bet does better.")
  expect tab.attribute(css(".honest"), "cx") == "90.0%"
}

test "the help explains par and the four costs" {
  tab = open_tab("/help")

  expect tab.has_text(css(".par"), "Par is its average from the start of a breakfast.")
  expect tab.texts(css(".par li")) == [
    "Your choice of slices: the drops made when stopping wasn't a best move.",
    "Going on too long: the other drops.",
    "Stopping too soon: the final stop.",
    "Your bet: what it gave up on average, beside the cat's.",
  ]
}

test "the help says what copying the cat does, and that it's practice" {
  tab = open_tab("/help")

  expect tab.is_visible(
    "Copy the cat sets the sliders to the cat's bet on the falls so far, for you to adjust or place. That counts as asking the cat, so the breakfast is practice."
  )
}

test "the help states a level's odds and crumbs" {
  expect open_tab("/help").is_visible("Faint: 2 in 3 against 1 in 3, 36 crumbs")
}
