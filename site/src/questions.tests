// Double taps on the page's questions. They need a real layout, so these run in Chromium.
import test_tabs { BrowserTab, css, open_blank_tab, open_tab, wait }
import ./helpers {
  add_falls, bea_down, click_each, down, even_bet, four_breakfasts, game_after, saved_game,
  saved_text, scores, sliders, store_game,
}
import ./rules/game { Game }

with test_tabs

fn open_touch_screen(width: Int, height: Int) -> BrowserTab {
  tab = open_blank_tab()
  tab.add_touch_screen()
  tab.resize(width, height)
  tab.set_reduced_motion(true)
  tab.visit("/")
  tab
}

// The pauses let any shield run out.
fn start_from(tab: BrowserTab, game: Game, labels: Str) {
  store_game(tab, game)
  tab.visit("/")
  click_each(tab, labels, pause: 1s)
}

// A point in the window, which is tapped whatever is there by then.
data Spot { x: F64, y: F64 }

// `across` and `down` are fractions of the target's size.
fn spot_on(tab: BrowserTab, target: Str, across: F64 = 0.5, down: F64 = 0.5) -> Spot {
  box = tab.bounding_box(target)
  Spot { x: box.x + across * box.width, y: box.y + down * box.height }
}

fn touch(tab: BrowserTab, spot: Spot) {
  top = css(if tab.is_visible(css("dialog")) { "dialog" } else { "html" })
  box = tab.bounding_box(top)
  tab.finger_down(top, spot.x - box.x, spot.y - box.y)
}

fn tap(tab: BrowserTab, spot: Spot) {
  touch(tab, spot)
  tab.finger_up()
}

fn double_tap(tab: BrowserTab, spot: Spot, gap: Duration) {
  tap(tab, spot)
  wait(gap)
  tap(tab, spot)
}

test "a double tap on Ask and copy gives the cat's bet" {
  set_time_limit(3m)
  (width, height) = each((390, 750), (768, 1024))
  tab = open_touch_screen(width, height)
  for gap in [120ms, 250ms] {
    start_from(tab, game_after(bea_down(2)), "Stop and bet, Copy the cat")
    double_tap(tab, spot_on(tab, "Ask and copy", across: 0.4), gap)
    expect sliders(tab) == [7, 65, 7, 7, 7, 7]

    tab.click("Place bet")
    expect scores(tab) == ["10,365 points", "10,365 points"]
  }
}

test "a double tap on Cancel changes nothing, and a tap a second later moves a slider" {
  set_time_limit(2m)
  tab = open_touch_screen(390, 750)
  spot = Spot { x: 168.0, y: 460.0 }
  start_from(tab, game_after(bea_down(2)), "Stop and bet, Copy the cat")
  double_tap(tab, spot, 250ms)
  expect sliders(tab) == even_bet and tab.texts(css(".crumbs")) == ["22 crumbs left"]
  expect saved_game(tab) == game_after(bea_down(2))

  wait(750ms)
  tap(tab, spot)
  expect sliders(tab) == [11, 11, 47, 11, 10, 10]
}

// Every question that the page asks, by the presses that lead up to it and its button for a yes.
table Question | before: Str    | opener: Str              | yes: Str {
  ask          | "The table"    | "Ask the cat"            | "Show the odds"
  copy_bet     | "Stop and bet" | "Copy the cat"           | "Ask and copy"
  forget       | "Your charts"  | "Forget every breakfast" | "Forget them"
}

// All that a stray tap could change: the screen, the keyboard's place on it and the saved game.
fn state_of(tab: BrowserTab) -> (Text, Text, List<Text>, Text?) {
  (tab.address(), tab.screen(), tab.texts(css("main :focus")), saved_text(tab))
}

// The charts have links and sorting behind the question, and the table has plates and sliders.
fn mid_round() -> Game {
  var game = four_breakfasts()
  game.deal(:sneaky, :bea)
  add_falls(edit game, [down(:bea)])
  game
}

test "the second tap of a double tap does nothing, on any button of any question" {
  set_time_limit(10m)
  (width, height) = each((390, 750), (768, 1024))
  question = each(Question.ask, Question.copy_bet, Question.forget)
  tab = open_touch_screen(width, height)
  for button in [question.opener, question.yes, "Cancel"] {
    for (across, down) in [(0.1, 0.15), (0.4, 0.5), (0.9, 0.85)] {
      start_from(tab, mid_round(), question.before)
      tab.hover(question.opener)  // This scrolls to it.
      if button != question.opener { click_each(tab, question.opener, pause: 1s) }

      spot = spot_on(tab, button, across: across, down: down)
      tap(tab, spot)
      wait(300ms)
      after_one = state_of(tab)
      expect tab.is_visible(css("dialog")) == (button == question.opener)

      // A finger never comes down on just the same pixel, and this one is slow to lift.
      touch(tab, Spot { x: spot.x + 6.0, y: spot.y - 6.0 })
      wait(250ms)
      tab.finger_up()
      wait(1s)
      expect state_of(tab) == after_one
    }
  }
}

test "a double click on an answer does no more than a double tap" {
  set_time_limit(2m)
  tab = open_tab("/")
  tab.resize(390, 750)
  start_from(tab, game_after(bea_down(2)), "Stop and bet, Copy the cat")
  tab.point_at("Cancel", 30.0, 15.0)
  for _ in 0..2 {
    tab.pointer_down()
    tab.pointer_up()
    wait(120ms)
  }

  expect sliders(tab) == even_bet
}

test "the keys work straight after an answer, and so does a tap straight after a key's answer" {
  set_time_limit(2m)
  tab = open_touch_screen(390, 750)
  start_from(tab, game_after(bea_down(2)), "Ask the cat")
  tab.tap("Cancel")
  tab.press("4")
  expect tab.texts(css(".crumbs")) == ["21 crumbs left"]

  start_from(tab, game_after(bea_down(2)), "Stop and bet, Copy the cat")
  spot = spot_on(tab, "Cancel")
  tab.press("enter")
  tap(tab, spot)
  expect tab.value("Bet on Cyril") != "17"
}
