// The evidence never rules a slice in or out, so no chance is shown as 0% or 100%.
import test_tabs { css }
import ./helpers { breakfast_of, charts_of, down, game_of, open_with, up }
import ./rules/falls { Fall }
import ./rules/toast { Slice }

with test_tabs

fn count_flat(text: Str) -> Int {
  text.words().list().count(word => ["0", "100"].has(word.replace("%", "").replace(".", "")))
}

// How many figures on each screen are a flat 0 or 100, after Alfie has always landed the same way.
// Costs and luck are in points, and may well be 0.
fn flat_figures(fall: Fall, drops: Int) -> List<Int> {
  breakfasts = [Slice.alfie, :bea].map(
    it => breakfast_of(:faint, List.filled(drops, fall), [75, 5, 5, 5, 5, 5], unlucky: it)
  )
  tab = open_with(game_of(breakfasts))
  ["/", "/breakfasts/1", "/charts"].map(address => {
    tab.visit(address)
    in_points = tab.texts(css(".account dd, .moves .cost, .judged, .shortfall b"))
    count_flat(tab.screen()) - in_points.sum(text => count_flat(text))
  })
}

test "however one-sided the falls, no screen rules a slice in or out" {
  set_time_limit(2m)
  fall = each(down(:alfie), up(:alfie))

  expect flat_figures(fall, drops: 12) == flat_figures(fall, drops: 2)
}

// These rounds have the heaviest weights, whose sums are past what JavaScript's numbers hold
// exactly.
test "the most one-sided rounds are replayed exactly, and still rule no slice in or out" {
  for (fall, chances, bet_cost, luck) in [
    (down(:alfie), ">99% <1% <1% <1% <1% <1%", "−375", "−7,000"),
    (up(:alfie), "<1% 20% 20% 20% 20% 20%", "−3,375", "0"),
  ] {
    // That pays 9,625 on Alfie, and 2,625 on any other. The cat's are worth 10,000 and 6,000.
    breakfast = breakfast_of(:sneaky, List.filled(24, fall), [75, 5, 5, 5, 5, 5])
    tab = open_with(game_of([breakfast]), "/breakfasts/1")
    expect tab.texts(css(".chance")).join(" ") == chances
    figures = tab.texts(css(".account dd"))
    expect figures[4] == bet_cost and figures[6] == luck
  }
}

test "a band never says that the evidence was certain" {
  bets = [[100, 0, 0, 0, 0, 0], [10, 50, 10, 10, 10, 10]]
  breakfasts =
    bets.map(it => breakfast_of(:blatant, List.filled(8, down(:alfie)), it, unlucky: :alfie))
  tab = charts_of(breakfasts)

  expect tab.texts(css(".sure .value")) == ["100", ">99", "100"]
  expect tab.texts(css(".leaning .value")) == ["50", "<1", "0"]
}
