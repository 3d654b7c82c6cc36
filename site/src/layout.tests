// What fits on a phone, and what mustn't overlap. These need a real layout, so they run in
// Chromium.
import test_tabs { BoundingBox, BrowserTab, css, open_tab, role }
import ./helpers {
  bea_down, bea_seven_times, down, five_breakfasts, game_after, game_of, no_drops, one_drop_each,
  open_bet, open_with, place_bet, played, store_game, up,
}
import ./rules/game { Game }
import ./rules/toast { Slice }

with test_tabs

fn fits(tab: BrowserTab) -> Bool { not tab.overflows_horizontally(css("html")) }

test "every screen fits a phone" {
  set_time_limit(2m)
  tab = open_with(played(40, boldness: 2))
  tab.resize(360, 740)
  for address in ["/charts", "/help", "/breakfasts/9", "/"] {
    tab.visit(address)
    expect fits(tab)
  }

  for button in ["Next breakfast", "Drop Fred", "Stop and bet"] {
    tab.click(button)
    expect fits(tab)
  }
}

// Nothing needs scrolling to, and the cat's words are clear of the plates.
fn expect_all_in_view(tab: BrowserTab) {
  (page, bubble) = (tab.bounding_box(css(".page")), tab.bounding_box(css(".bubble")))
  expect page.y == 0.0 and page.height <= 750.0 and fits(tab)
  expect tab.bounding_boxes(css(".plate")).all(plate => not plate.overlaps(bubble))
  for box in tab.bounding_boxes(css("#main-button, .score, .crumbs")) {
    expect box.y + box.height <= 750.0
  }
}

test "the table fits a phone of 390 by 750, with the longest tallies and remarks" {
  set_time_limit(4m)
  tab = open_tab("/")
  tab.resize(390, 750)
  expect_all_in_view(tab)
  plates = tab.bounding_boxes(css(".plate"))
  tab.click("Faint")

  // The cat names five slices, and then quotes a range of shares and the longest of the costs.
  for drops in [0, 10, 21, 35, 36] {
    falls = List.filled_by(drops, n => if n % 3 == 1 { down(:bea) } else { up(:bea) })
    store_game(tab, game_after(falls, luck: :faint, is_asked: true))
    expect_all_in_view(tab)
    expect tab.bounding_boxes(css(".plate")) == plates
    for button in ["Stop and bet", "Place bet"] {
      tab.click(button)
      expect_all_in_view(tab)
    }
  }
}

fn expect_whole_labels(tab: BrowserTab) {
  bar = tab.bounding_box(css(".buttons"))
  boxes = tab.bounding_boxes(css(".buttons button"))
  labels = tab.texts(css(".buttons button"))

  expect labels == ["Keep dropping", "Even it out", "Copy the cat", "Place bet"]
  expect labels.all(label => not tab.overflows_horizontally(label))
  expect not tab.overflows_horizontally(css(".buttons")) and boxes.all(box => box.y == bar.y)
}

test "on a phone the four buttons share a row, with their labels whole" {
  set_time_limit(2m)
  tab = open_bet(game_after(bea_down(2), is_asked: true))
  for width in [390, 360, 320] {
    tab.resize(width, 750)
    expect_whole_labels(tab)
  }
}

// Whether there are three pixels between two boxes, across or down.
fn are_apart(one: BoundingBox, other: BoundingBox) -> Bool {
  not other.overlaps(BoundingBox {
    x: one.x - 3.0,
    y: one.y - 3.0,
    width: one.width + 6.0,
    height: one.height + 6.0,
  })
}

fn expect_figures_apart(tab: BrowserTab) {
  (yours, cats) = (tab.bounding_boxes(css(".butter b")), tab.bounding_boxes(css(".evidence b")))
  expect yours.size == 6 and cats.size == 6
  expect yours.all(one => cats.all(other => are_apart(one, other)))
}

test "on a phone, a share's figure stands clear of the cat's odds on either side" {
  set_time_limit(3m)
  tab = open_tab("/")
  tab.set_reduced_motion(true)
  tab.resize(390, 750)

  // Bea's odds are 17%, 64% and then >99%, which is the widest figure.
  for (downs, slice, percent) in [
    (0, "Bea", "17"),
    (2, "Bea", "60"),
    (9, "Cyril", "99"),
    (9, "Cyril", "100"),
    (9, "Bea", "100"),
  ] {
    store_game(tab, game_after(bea_down(downs), is_asked: true))
    tab.click("Stop and bet")
    tab.type("Bet on {slice}", percent)
    expect_figures_apart(tab)
    tab.click("Place bet")
    expect_figures_apart(tab)
  }
}

test "what a bet would pay covers no stain and no tally" {
  set_time_limit(2m)
  tab = open_with(game_after(List.filled(30, down(:cyril)) + Slice.all.map(down), luck: :faint))
  tab.set_reduced_motion(true)
  tab.click("Stop and bet")
  for width in [390, 700, 1280] {
    tab.resize(width, 750)
    (payouts, others) =
      (tab.bounding_boxes(css(".payout")), tab.bounding_boxes(css(".stains, .tally")))
    expect payouts.size == 6 and others.size == 12
    expect payouts.all(payout => others.all(other => not payout.overlaps(other)))
  }
}

test "the cat's bubble is clear of the rain cloud, even with a long remark" {
  set_time_limit(3m)
  tab = open_tab("/")
  for unlucky in [Slice.edie, :fred] {
    store_game(tab, Game(:sneaky, unlucky))
    _ = place_bet(tab)
    for (width, height) in [(1280, 800), (900, 800), (700, 800), (390, 750)] {
      tab.resize(width, height)
      cloud = tab.bounding_box(css(".{unlucky.name} .rain-cloud"))
      expect not cloud.overlaps(tab.bounding_box(css(".bubble")))
    }

    tab.resize(1280, 800)
    expect tab.bounding_box(css(".page")).height <= 800.0
  }
}

test "on a phone, each breakfast takes two lines, with every figure whole and under its heading" {
  set_time_limit(2m)
  tab = open_with(five_breakfasts(), "/charts")
  tab.resize(each(360, 390), 750)
  headings = tab.bounding_boxes(css("th"))
  for row in 1..=5 {
    cells = tab.bounding_boxes(css("tbody tr:nth-child({row}) td"))
    expect cells.size == 9 and Set.of(cells.map(cell => cell.y.to_fixed(0))).size == 2
    for i, cell in cells {
      expect cell.height < 26.0 and (cell.x - headings[i].x).abs() < 1.0
      expect not tab.overflows_horizontally(css("tbody tr:nth-child({row}) td:nth-child({i + 1})"))
    }
  }

  expect not tab.overflows_horizontally(role(:region, "Breakfasts"))
}

test "no name on a replay's chart covers another or leaves its panel, however the slices tie" {
  set_time_limit(2m)
  tab = open_with(game_of([no_drops(), one_drop_each(), bea_seven_times()]))
  tab.resize(each(360, 1280), 750)
  for number in 1..=3 {
    tab.visit("/breakfasts/{number}")
    (names, panel) = (tab.bounding_boxes(css(".names text")), tab.bounding_box(css(".player")))
    standings = tab.bounding_box(css(".standings"))
    expect names.size == 6
    for i, name in names {
      expect name.x + name.width < panel.x + panel.width and not name.overlaps(standings)
      expect names[..i].all(other => not name.overlaps(other))
    }
  }
}
