import ../helpers { played }

fn claiming(claimed: F64, supported: F64 = 0.0, came_true: F64 = 0.0) -> Entry {
  Entry { number: 1, confidence: Confidence { claimed, supported, came_true } }
}

test "each band averages its own bets, and an empty one has no average" {
  all = [claiming(80.0, 50.0, 100.0), claiming(100.0, 70.0), claiming(79.0, 10.0)]

  expect in_band(all, :sure)
    == Group { count: 2, average: Confidence { claimed: 90.0, supported: 60.0, came_true: 50.0 } }
  expect in_band(all, :hunch) is none
}

test "the bands meet where their labels say" {
  expect [16.7, 39.0, 39.5, 59.0, 60.0, 79.0, 80.0, 100.0].map(share => band_of(claiming(share)))
    == [:hunch, :hunch, :leaning, :leaning, :confident, :confident, :sure, :sure]
}

test "practice is left out, but keeps its number" {
  var breakfasts = played(3, boldness: 2).breakfasts
  breakfasts[1].is_practice = true

  expect entries(breakfasts).map(entry => entry.number) == [1, 3]
  expect lead_over_cat(breakfasts) == lead_over_cat([breakfasts[0], breakfasts[2]])
}

test "over many breakfasts an honest player comes out level, and a bold one is found out" {
  honest = played(1_500, boldness: 1).breakfasts
  for band in Band.all {
    found = (in_band(entries(honest), band) else panic("no bets")).average
    expect found.gap().abs() <= 1 and (found.came_true - found.supported).abs() < 6.0
  }

  bold = played(1_500, boldness: 2).breakfasts
  expect (group(entries(bold)) else panic("no bets")).average.gap() >= confidence.tolerance
  expect lead_over_cat(bold) < -100_000
}
