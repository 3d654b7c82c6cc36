// What the screens say of a finished breakfast's costs.
import test_tabs { css, open_tab }
import ./helpers {
  all_butter_up, bea_seven_times, click_each, game_of, nearly_best, no_drops, one_drop_each,
  open_with, up,
}
import ./rules/bet { Bet }

with test_tabs

test "an even bet on no drops is well judged, and stops too soon" {
  (luck, cost) = each(("Sneaky", "2,656"), ("Blatant", "3,024"), ("Faint", "1,418"))
  tab = open_tab("/")
  click_each(tab, "{luck}, Stop and bet, Place bet")

  expect tab.texts(css(".bubble p")) == [
    "Well judged. You put 16–17% on each of 6 slices, and on average the evidence supported 17%.",
    "Stopping too soon cost you {cost} points.",
  ]
  tab.click("Next breakfast")
  expect tab.count(css(".lesson")) == 0
}

test "the table and the replay name a saved breakfast's biggest cost" {
  set_time_limit(2m)
  var wandering = nearly_best()
  wandering.seen.falls.insert(0, up(:alfie))
  hedged = Breakfast { ..bea_seven_times(), bet: Bet { shares: [10, 90, 0, 0, 0, 0] } }
  for (breakfast, sentence) in [
    (no_drops(), "Stopping too soon cost you 2,656 points."),
    (one_drop_each(), "Stopping too soon cost you 1,594 points."),
    (one_drop_each(unlucky: :fred), "Stopping too soon cost you 1,594 points."),
    (bea_seven_times(), "Going on too long cost you 56 points."),
    (nearly_best(), "That was close to best play."),
    (all_butter_up(), "That was close to best play."),
    (hedged, "Your bet cost you 97 points."),
    (wandering, "Your choice of slices cost you 131 points."),
  ] {
    tab = open_with(game_of([breakfast]))
    expect tab.texts(css(".lesson")) == [sentence]
    tab.click("See the replay")
    expect tab.texts(css(".lesson")) == [sentence]
  }
}
