import test_tabs { BrowserTab, css, open_tab }
import ./helpers {
  breakfast_of, down, game_after, game_of, open_with, played, seven_drops, sliders, store_game, up,
}
import ./rules/falls { Fall }
import ./rules/toast { Slice }

with test_tabs

fn fits(tab: BrowserTab) -> Bool { not tab.overflows_horizontally(css("html")) }

test "every screen fits a phone" {
  set_time_limit(2m)
  tab = open_with(played(40, boldness: 2))
  tab.resize(360, 740)
  for address in ["/charts", "/help", "/breakfasts/9", "/"] {
    tab.visit(address)
    expect fits(tab)
  }

  for button in ["Next breakfast", "Drop Fred", "Stop and bet"] {
    tab.click(button)
    expect fits(tab)
  }
}

// Nothing needs scrolling to, and the cat's words are clear of the plates.
fn expect_all_in_view(tab: BrowserTab) {
  (page, bubble) = (tab.bounding_box(css(".page")), tab.bounding_box(css(".bubble")))
  expect page.y == 0.0 and page.height <= 750.0 and fits(tab)
  expect tab.bounding_boxes(css(".plate")).all(plate => not plate.overlaps(bubble))
  for box in tab.bounding_boxes(css("#main-button, .score, .crumbs")) {
    expect box.y + box.height <= 750.0
  }
}

test "the table fits a phone of 390 by 750, with the longest tallies and remarks" {
  set_time_limit(4m)
  tab = open_tab("/")
  tab.resize(390, 750)
  expect_all_in_view(tab)
  plates = tab.bounding_boxes(css(".plate"))
  tab.click("Faint")

  // The cat names five slices, and then quotes a range of shares and the longest of the costs.
  for drops in [0, 10, 21, 35, 36] {
    falls = List.filled_by(drops, n => if n % 3 == 1 { down(:bea) } else { up(:bea) })
    store_game(tab, game_after(falls, luck: :faint, is_asked: true))
    expect_all_in_view(tab)
    expect tab.bounding_boxes(css(".plate")) == plates
    for button in ["Stop and bet", "Place bet"] {
      tab.click(button)
      expect_all_in_view(tab)
    }
  }
}

test "a stick of butter follows the pointer" {
  set_time_limit(2m)
  tab = open_with(seven_drops())
  tab.click("Stop and bet")
  track = css(".cyril .slider")
  box = tab.bounding_box(track)
  tab.point_at(track, box.width / 2, box.height * 5 / 6)
  tab.pointer_down()
  tab.point_at(track, box.width / 2, box.height / 4)
  tab.pointer_up()

  expect sliders(tab) == [5, 5, 75, 5, 5, 5]
}

test "an address that leads nowhere leads back to the table" {
  tab = open_tab("/pantry")
  tab.click("Back to the table")

  expect tab.is_visible("Drop Alfie")
}

test "clicking about at random breaks nothing" {
  set_time_limit(2m)
  tab = open_with(played(3, boldness: 2))
  tab.run_random_steps(120)
}

fn count_flat(text: Str) -> Int {
  text.words().list().count(word => ["0", "100"].has(word.replace("%", "").replace(".", "")))
}

// How many figures on each screen are a flat 0 or 100, after Alfie has always landed the same way.
// Costs and luck are in points, and may well be 0.
fn flat_figures(fall: Fall, drops: Int) -> List<Int> {
  breakfasts = [Slice.alfie, :bea].map(
    it => breakfast_of(:faint, List.filled(drops, fall), [75, 5, 5, 5, 5, 5], unlucky: it)
  )
  tab = open_with(game_of(breakfasts))
  ["/", "/breakfasts/1", "/charts"].map(address => {
    tab.visit(address)
    in_points = tab.texts(css(".account dd, .moves .cost, .judged, .shortfall b"))
    count_flat(tab.screen()) - in_points.sum(text => count_flat(text))
  })
}

test "however one-sided the falls, no screen rules a slice in or out" {
  set_time_limit(2m)
  fall = each(down(:alfie), up(:alfie))

  expect flat_figures(fall, drops: 12) == flat_figures(fall, drops: 2)
}
