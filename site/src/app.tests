import test_tabs { css, open_tab }
import ./helpers { breakfast_of, down, game_of, open_with, played, up }
import ./rules/falls { Fall }
import ./rules/toast { Slice }

with test_tabs

test "an address that leads nowhere leads back to the table" {
  tab = open_tab("/pantry")
  tab.click("Back to the table")

  expect tab.is_visible("Drop Alfie")
}

test "clicking about at random breaks nothing" {
  set_time_limit(2m)
  tab = open_with(played(3, boldness: 2))
  tab.run_random_steps(120)
}

fn count_flat(text: Str) -> Int {
  text.words().list().count(word => ["0", "100"].has(word.replace("%", "").replace(".", "")))
}

// How many figures on each screen are a flat 0 or 100, after Alfie has always landed the same way.
// Costs and luck are in points, and may well be 0.
fn flat_figures(fall: Fall, drops: Int) -> List<Int> {
  breakfasts = [Slice.alfie, :bea].map(
    it => breakfast_of(:faint, List.filled(drops, fall), [75, 5, 5, 5, 5, 5], unlucky: it)
  )
  tab = open_with(game_of(breakfasts))
  ["/", "/breakfasts/1", "/charts"].map(address => {
    tab.visit(address)
    in_points = tab.texts(css(".account dd, .moves .cost, .judged, .shortfall b"))
    count_flat(tab.screen()) - in_points.sum(text => count_flat(text))
  })
}

test "however one-sided the falls, no screen rules a slice in or out" {
  set_time_limit(2m)
  fall = each(down(:alfie), up(:alfie))

  expect flat_figures(fall, drops: 12) == flat_figures(fall, drops: 2)
}
