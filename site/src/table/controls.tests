// Spreading a bet and placing it.
import test_tabs { css }
import ../helpers {
  click_each, even_bet, four_breakfasts, open_with, saved_game, scores, seven_drops, sliders,
  spread_80_and_12,
}

with test_tabs

test "the other slices split what's left, and each says what it would pay" {
  tab = open_with(seven_drops())
  spread_80_and_12(tab)

  expect sliders(tab) == [2, 2, 80, 2, 12, 2]
  expect tab.value("Bet on Fred") == "2"
  expect tab.attribute(css(".edie .butter"), "style") == "height: 12%;"
  expect tab.texts(css(".payout b")) == ["1,920", "1,920", "9,720", "1,920", "2,920", "1,920"]
  expect tab.is_disabled("Drop Cyril")

  tab.click("Even it out")
  expect sliders(tab) == even_bet
}

test "a placed bet pays what it said, and is set beside the evidence" {
  tab = open_with(seven_drops(unlucky: :edie))
  spread_80_and_12(tab)
  tab.click("Place bet")

  // The cat bets 1, 7, 59, 7, 20 and 6, whose squares add up to 4,016.
  for _ in 0..2 {
    expect tab.is_visible("It was Edie.") and tab.count(css(".edie .rain-cloud")) == 1
    expect tab.is_visible("Overconfident. You put 80% on Cyril, and the evidence supported 60%.")
    expect tab.texts(css(".stick.butter")) == ["2%", "2%", "80%", "2%", "12%", "2%"]
    expect tab.texts(css(".stick.evidence")) == ["1%", "7%", "60%", "7%", "20%", "7%"]
    expect scores(tab) == ["3,770 points", "5,842 points"]
    expect tab.texts(css(".sum")) == ["2,920 + 850 for crumbs", "4,992 + 850 for crumbs"]
    expect tab.attribute(css(".cyril .butter"), "style") == "height: 80%;"
    expect tab.attribute(css(".cyril .evidence"), "style") == "height: 60%;"
    tab.reload()
  }
}

test "going back for another drop keeps the bet" {
  tab = open_with(seven_drops())
  spread_80_and_12(tab)
  click_each(tab, "Keep dropping, Drop Bea, Stop and bet")

  expect sliders(tab) == [2, 2, 80, 2, 12, 2]
  expect tab.texts(css(".crumbs")) == ["16 crumbs left"]
}

test "a double click doesn't place a bet unseen, or skip the result" {
  tab = open_with(seven_drops())
  tab.resize(1280, 900)
  _ = tab.bounding_box("Stop and bet")  // This moves the test to a browser with a real layout.
  tab.double_click("Stop and bet")
  tab.double_click("Place bet")

  expect tab.is_visible("It was Cyril.") and saved_game(tab).breakfasts.size == 1
}

test "the replay that's offered is of the breakfast just played" {
  tab = open_with(four_breakfasts())
  tab.click("See the replay")

  expect tab.texts(css("h1")) == ["Breakfast 4: it was Fred"]
}

test "a stick of butter follows the pointer" {
  set_time_limit(2m)
  tab = open_with(seven_drops())
  tab.click("Stop and bet")
  track = css(".cyril .slider")
  box = tab.bounding_box(track)
  tab.point_at(track, box.width / 2, box.height * 5 / 6)
  tab.pointer_down()
  tab.point_at(track, box.width / 2, box.height / 4)
  tab.pointer_up()

  expect sliders(tab) == [5, 5, 75, 5, 5, 5]
}

test "a half-made bet is still there after a look at the help" {
  tab = open_with(seven_drops())
  tab.click("Stop and bet")
  tab.type("Bet on Cyril", "70")
  click_each(tab, "How it works, Back to the table")

  expect tab.value("Bet on Cyril") == "70"
}
