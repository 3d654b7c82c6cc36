// Dropping the slices, by pointer or by key, and what the table then shows.
import test_tabs { css, open_tab }
import ../helpers { add_falls, open_with, saved_game, seven_drops, up }

with test_tabs

test "the tallies, the marks and the stains show each slice's own falls" {
  tab = open_with(seven_drops())

  expect tab.texts(css(".counts"))
    == ["0 down 2 up", "0 down 0 up", "3 down 1 up", "0 down 0 up", "1 down 0 up", "0 down 0 up"]
  expect tab.count(css(".cyril .mark")) == 4
  expect tab.count(css(".cyril .mark.butter_up:nth-child(3)")) == 1
  expect tab.count(css(".cyril .stains path")) == 3 and tab.count(css(".stains path")) == 4
  expect tab.texts(css(".crumbs")) == ["17 crumbs left"] and tab.count(css(".saucer path")) == 17
}

test "each drop costs a crumb, and the slice tumbles the way that it's tallied" {
  tab = open_tab("/")
  var downs = 0
  for drops in 1..=24 {
    tab.click("Drop Bea")
    if tab.attribute(css(".bea .toast-slice"), "data-landing") == "butter_down" { downs += 1 }
    expect tab.texts(css(".bea .counts")) == ["{downs} down {drops - downs} up"]
  }

  expect 0 < downs < 24
  expect tab.texts(css(".crumbs")) == ["0 crumbs left"]
  expect tab.is_disabled("Drop Bea") and tab.is_disabled("Drop Fred")
  expect tab.is_visible("That was your last crumb. It's time to bet.")
}

test "the cat reports the last fall" {
  var game = seven_drops()
  expect open_with(game).is_visible("Cyril landed butter side down.")
  add_falls(edit game, [up(:fred)])
  expect open_with(game).is_visible("Fred landed butter side up.")
}

test "the keys 1 to 6 drop the slices, but not once the betting has begun" {
  tab = open_tab("/")
  for key in ["1", "6", "6", "7"] { tab.press(key) }
  tab.click("Stop and bet")
  tab.press("2")

  expect saved_game(tab).seen().falls.map(fall => fall.slice) == [:alfie, :fred, :fred]
}

test "a key that's held down drops its slice once" {
  tab = open_tab("/")
  tab.key_down("3")
  for _ in 0..5 { tab.key_repeat("3") }
  tab.key_up("3")

  expect tab.texts(css(".crumbs")) == ["23 crumbs left"]
}

test "the keys work after coming back by the link at the top" {
  tab = open_tab("/help")
  for _ in 0..2 {
    tab.click("The table")
    tab.press("4")
  }

  expect tab.count(css(".dot .mark")) == 2
}

test "no slice falls while another screen is showing, or on the way back from it" {
  tab = open_tab("/")
  tab.press("4")
  expect tab.count(css("[data-landing]")) == 1
  tab.click("How it works")
  tab.press("4")
  tab.click("The table")

  expect tab.count(css(".dot .mark")) == 1 and tab.count(css("[data-landing]")) == 0
}

test "no slice falls behind the cat's question" {
  tab = open_tab("/")
  tab.click("Ask the cat")
  tab.press("1")
  tab.click("Cancel")

  expect tab.texts(css(".crumbs")) == ["24 crumbs left"]
}
