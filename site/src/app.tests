import test_tabs { BrowserTab, css, open_blank_tab, open_tab }
import ./helpers { open_with, played, saved_game, seven_drops }

with test_tabs

fn fits(tab: BrowserTab) -> Bool { not tab.overflows_horizontally(css("html")) }

test "every screen fits a phone" {
  set_time_limit(2m)
  tab = open_with(played(40, boldness: 2))
  tab.resize(360, 740)
  for address in ["/charts", "/help", "/breakfasts/9", "/"] {
    tab.visit(address)
    expect fits(tab)
  }

  for button in ["Next breakfast", "Drop Fred", "Stop and bet"] {
    tab.click(button)
    expect fits(tab)
  }
}

test "a stick of butter follows the pointer" {
  set_time_limit(2m)
  tab = open_with(seven_drops())
  tab.click("Stop and bet")
  track = css(".cyril .slider")
  box = tab.bounding_box(track)
  tab.point_at(track, box.width / 2, box.height * 5 / 6)
  tab.pointer_down()
  tab.point_at(track, box.width / 2, box.height / 4)
  tab.pointer_up()

  expect tab.texts(css(".stick.butter")) == ["5%", "5%", "75%", "5%", "5%", "5%"]
}

test "a saved game that can't be read gives a fresh table" {
  tab = open_tab("/")
  tab.store(:local, "game", `{"breakfasts":[{"bet":"burnt"}]}`)
  tab.reload()
  tab.click("Drop Alfie")

  expect tab.texts(css(".crumbs")) == ["23 crumbs left"]
}

test "an address that leads nowhere leads back to the table" {
  tab = open_tab("/pantry")
  tab.click("Back to the table")

  expect tab.is_visible("Drop Alfie")
}

test "clicking about at random breaks nothing" {
  set_time_limit(2m)
  tab = open_with(played(3, boldness: 2))
  tab.run_random_steps(120)
}

test "the unlucky slice is dealt at random, and lands butter down about as often as stated" {
  set_time_limit(2m)
  tab = open_tab("/")
  for _ in 0..30 {
    for _ in 0..4 {
      for key in 1..=6 { tab.press("{key}") }
    }

    for button in ["Stop and bet", "Place bet", "Next breakfast"] { tab.click(button) }
  }

  breakfasts = saved_game(tab).breakfasts
  unlucky_downs = breakfasts.sum(it => it.seen.tally(it.unlucky).down)
  all_downs = breakfasts.sum(it => it.seen.falls.count(fall => fall.landing == :butter_down))

  // Of 120 and 600 drops, 90 and 150 are expected. The margins are three standard deviations.
  expect (unlucky_downs - 90).abs() <= 14 and (all_downs - unlucky_downs - 150).abs() <= 32
  expect Set.of(breakfasts.map(it => it.unlucky)).size == 6
}
