// The page's own die, counted over many tries. die.tests loads the die, and checks each throw.
import test_tabs { open_tab }
import ./helpers {
  click_each, dealt_slice, four_breakfasts, place_bet, saved_game, store_game, store_text,
}
import ./rules/game { Game }
import ./rules/toast { Luck, Slice }

with test_tabs

const deals = 72

// That's a whole number of rounds at each level of luck.
const drops = 216

// Pearson's test of a six-sided die, which a fair one fails about once in 10,000 times.
fn looks_fair(throws: [Int]) -> Bool {
  expected = F64(throws.size) / 6.0
  gaps = List.filled_by(6, face => F64(throws.count(it => it == face)) - expected)
  Set.of(throws).size == 6 and gaps.sum(gap => gap * gap) / expected < 26.0
}

// No slice is favored, and nor is any step from one deal's slice to the next one's.
fn expect_even(dealt: [Slice]) {
  expect looks_fair(dealt.map(slice => Int(slice)))
  expect looks_fair(
    List.filled_by(deals - 1, i => (Int(dealt[i + 1]) - Int(dealt[i])).floor_mod(6))
  )
}

test "clearing the browser's data doesn't bring back a slice that was revealed" {
  set_time_limit(2m)
  is_heard = each(true, false)
  tab = open_tab("/")
  var dealt = List<Slice>()
  for _ in 0..deals {
    store_text(tab, none, is_heard: is_heard)
    tab.press("1")
    dealt.push(place_bet(tab))
    expect saved_game(tab).breakfasts.size == 1
    tab.click("Next breakfast")
  }

  expect_even(dealt)
}

test "a browser's first round may have any slice" {
  set_time_limit(8m)
  tab = open_tab("/")
  expect_even(List.filled_by(deals, _ => {
    store_text(tab, none)
    tab.reload()
    place_bet(tab)
  }))
}

test "the next breakfast may have any slice, whichever the last one had" {
  set_time_limit(2m)
  tab = open_tab("/")
  expect_even(List.filled_by(deals, _ => {
    unlucky = place_bet(tab)
    tab.click("Next breakfast")
    unlucky
  }))
}

test "choosing the luck deals any slice" {
  set_time_limit(2m)
  tab = open_tab("/")
  expect_even(List.filled_by(deals, n => {
    tab.click(Luck.all[n % 3].label)
    dealt_slice(tab)
  }))
}

test "forgetting every breakfast deals any slice" {
  set_time_limit(2m)
  tab = open_tab("/charts")
  expect_even(List.filled_by(deals, _ => {
    store_game(tab, four_breakfasts())
    click_each(tab, "Forget every breakfast, Forget them")
    dealt_slice(tab)
  }))
}

test "at each level of luck, the slices land butter down as often as the notice says" {
  set_time_limit(2m)
  (luck, unlucky_rate, ordinary_rate) = each(
    (Luck.blatant, 4.0 / 5.0, 1.0 / 5.0),
    (Luck.sneaky, 3.0 / 4.0, 1.0 / 4.0),
    (Luck.faint, 2.0 / 3.0, 1.0 / 3.0),
  )
  tab = open_tab("/")
  for (unlucky, rate) in [(Slice.dot, unlucky_rate), (Slice.bea, ordinary_rate)] {
    var downs = 0
    for _ in 0..drops / luck.crumbs {
      store_game(tab, Game(luck, unlucky))
      for _ in 0..luck.crumbs { tab.press("4") }
      expect saved_game(tab).seen().crumbs_left() == 0
      downs += saved_game(tab).seen().tally(:dot).down
    }

    // The margin is four standard deviations.
    expect (F64(downs) - F64(drops) * rate).abs() <= 4.0 * (F64(drops) * rate * (1.0 - rate)).sqrt()
  }
}

test "the unlucky slice is dealt at random, and lands butter down about as often as stated" {
  set_time_limit(2m)
  tab = open_tab("/")
  for _ in 0..30 {
    for _ in 0..4 {
      for key in 1..=6 { tab.press("{key}") }
    }

    click_each(tab, "Stop and bet, Place bet, Next breakfast")
  }

  breakfasts = saved_game(tab).breakfasts
  unlucky_downs = breakfasts.sum(it => it.seen.tally(it.unlucky).down)
  all_downs = breakfasts.sum(it => it.seen.falls.count(fall => fall.landing == :butter_down))

  // Of 120 and 600 drops, 90 and 150 are expected. The margins are three standard deviations.
  expect (unlucky_downs - 90).abs() <= 14 and (all_downs - unlucky_downs - 150).abs() <= 32
  expect Set.of(breakfasts.map(it => it.unlucky)).size == 6
}
