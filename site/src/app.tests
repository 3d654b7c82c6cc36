import test_tabs { css, open_tab }
import ./helpers { click_each, open_with, played, scores, sliders }
import ./rules/toast { Slice }

with test_tabs

test "an address that leads nowhere leads back to the table" {
  tab = open_tab("/pantry")
  tab.click("Back to the table")

  expect tab.is_visible("Drop Alfie")
}

test "clicking about at random breaks nothing" {
  set_time_limit(2m)
  tab = open_with(played(3, boldness: 2))
  tab.run_random_steps(120)
}

// Every deal gives `slice`, and every drop `roll`.
shared type StuckDie { slice: Slice = :alfie, roll: Int = 0 }

StuckDie is Die {
  fn throw(self, faces: Int) -> Int {
    if faces == 6 { Int(@slice) } else { @roll }
  }
}

test "README's first breakfast goes as shown, however the toast falls" with Die = StuckDie {} {
  set_time_limit(2m)
  (unlucky, roll) = (Slice.all[each(0..6)], each(0, 59))
  Die.slice = unlucky
  Die.roll = roll
  tab = open_tab("/")
  expect tab.texts(css("h1, .crumbs")) == ["Breakfast 1", "24 crumbs left"]

  tab.click("Drop Bea")
  expect tab.is_visible("Bea landed butter side {if roll == 0 { "down" } else { "up" }}.")
  expect tab.is_visible("23 crumbs left")

  tab.click("Stop and bet")
  tab.type("Bet on Bea", "50")
  expect sliders(tab) == [10, 50, 10, 10, 10, 10]
  expect tab.texts(css(".payout"))
    == Slice.all.map(slice => "would pay {if slice == :bea { "8,500" } else { "4,500" }}")

  tab.click("Place bet")
  expect tab.is_visible("It was {unlucky.label}.") and tab.has_text(css(".aside"), "Overconfident.")
  expect tab.texts(css(".sum"))[0].ends_with("+ 1,150 for crumbs")
  expect scores(tab)[0] == if unlucky == :bea { "9,650 points" } else { "5,650 points" }

  click_each(tab, "See the replay, Your charts")
  expect tab.texts(css(".figures dt, .figures dd"))[..2] == ["You said", "50%"]
  click_each(tab, "Back to the table, Next breakfast")
  expect tab.texts(css("h1")) == ["Breakfast 2"]
}
