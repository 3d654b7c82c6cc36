// A page test can't load the page's die, so these count what it does over many tries.
import test_tabs { open_tab }
import ./helpers { saved_game }

with test_tabs

const deals = 72

// Pearson's test of a six-sided die, which a fair one fails about once in 10,000 times.
fn looks_fair(throws: [Int]) -> Bool {
  expected = F64(throws.size) / 6.0
  gaps = List.filled_by(6, face => F64(throws.count(it => it == face)) - expected)
  Set.of(throws).size == 6 and gaps.sum(gap => gap * gap) / expected < 26.0
}

// No slice is favored, and nor is any step from one deal's slice to the next one's.
fn expect_even(dealt: [Slice]) {
  expect looks_fair(dealt.map(slice => Int(slice)))
  expect looks_fair(
    List.filled_by(deals - 1, i => (Int(dealt[i + 1]) - Int(dealt[i])).floor_mod(6))
  )
}

test "clearing the browser's data doesn't bring back a slice that was revealed" {
  set_time_limit(2m)
  is_heard = each(true, false)
  tab = open_tab("/")
  var dealt = List<Slice>()
  for _ in 0..deals {
    tab.store(:local, "game", none, is_heard: is_heard)
    for button in ["Stop and bet", "Place bet", "Next breakfast"] { tab.click(button) }
    expect saved_game(tab).breakfasts.size == 1
    dealt.push(saved_game(tab).breakfasts[0].unlucky)
  }

  expect_even(dealt)
}

test "a first round that can't be saved isn't dealt again at each move" {
  tab = open_tab("/")
  tab.set_storage_full(true)
  for key in ["1", "2", "3"] { tab.press(key) }
  tab.set_storage_full(false)
  tab.press("4")

  expect saved_game(tab).seen().falls.map(fall => fall.slice) == [:alfie, :bea, :cyril, :dot]
}
