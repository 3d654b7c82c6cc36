// Double taps on the page's questions. They need a real layout, so these run in Chromium.
import json
import test_tabs { BrowserTab, css, open_blank_tab, wait }
import ./helpers { butter_down, saved_game }
import ./rules/game { Game }

with test_tabs

fn bea_down_twice() -> Game {
  var game = Game(:sneaky, :bea)
  for _ in 0..2 { game.drop(:bea, butter_down) }

  game
}

fn open_touch_screen(width: Int, height: Int) -> BrowserTab {
  tab = open_blank_tab()
  tab.add_touch_screen()
  tab.resize(width, height)
  tab.set_reduced_motion(true)
  tab.visit("/")
  tab
}

// Presses these buttons in turn, each a second after the last.
fn start_from(tab: BrowserTab, game: Game, presses: Str) {
  tab.store(:local, "game", json.encode(game))
  tab.visit("/")
  for button in presses.split_text(", ") {
    tab.click(button)
    wait(1s)
  }
}

// A point in the window, which is tapped whatever is there by then.
data Spot { x: F64, y: F64 }

// `across` and `down` are fractions of the target's size.
fn spot_on(tab: BrowserTab, target: Str, across: F64 = 0.5, down: F64 = 0.5) -> Spot {
  box = tab.bounding_box(target)
  Spot { x: box.x + across * box.width, y: box.y + down * box.height }
}

fn touch(tab: BrowserTab, spot: Spot) {
  top = css(if tab.is_visible(css("dialog")) { "dialog" } else { "html" })
  box = tab.bounding_box(top)
  tab.finger_down(top, spot.x - box.x, spot.y - box.y)
}

fn tap(tab: BrowserTab, spot: Spot) {
  touch(tab, spot)
  tab.finger_up()
}

fn double_tap(tab: BrowserTab, spot: Spot, gap: Duration) {
  tap(tab, spot)
  wait(gap)
  tap(tab, spot)
}

fn shares(tab: BrowserTab) -> Text { tab.texts(css(".stick.butter")).join(" ") }

test "a double tap on Ask and copy gives the cat's bet" {
  set_time_limit(3m)
  (width, height) = each((390, 750), (768, 1024))
  tab = open_touch_screen(width, height)
  for gap in [120ms, 250ms] {
    start_from(tab, bea_down_twice(), "Stop and bet, Copy the cat")
    double_tap(tab, spot_on(tab, "Ask and copy", across: 0.4), gap)
    expect shares(tab) == "7% 65% 7% 7% 7% 7%"

    tab.click("Place bet")
    expect tab.texts(css(".score strong")) == ["10,365 points", "10,365 points"]
  }
}

test "a double tap on Cancel changes nothing, and a tap a second later moves a slider" {
  set_time_limit(2m)
  tab = open_touch_screen(390, 750)
  spot = Spot { x: 168.0, y: 460.0 }
  start_from(tab, bea_down_twice(), "Stop and bet, Copy the cat")
  double_tap(tab, spot, 250ms)
  expect shares(tab) == "17% 17% 17% 17% 16% 16%"
    and tab.texts(css(".crumbs")) == ["22 crumbs left"]
  expect saved_game(tab) == bea_down_twice()

  wait(750ms)
  tap(tab, spot)
  expect shares(tab) == "11% 11% 47% 11% 10% 10%"
}
