import big { Integer }
import random
import ../helpers { breakfast_of, down, even_bet, no_drops, played, up }
import ./fraction { Fraction }
import ./toast { Slice }

fn thousandths(percent: F64) -> Fraction {
  Fraction((1_000.0 * percent).round().to_int() else panic("not a percent"), 1_000)
}

fn claiming(claimed: F64, supported: F64 = 0.0, came_true: F64 = 0.0) -> Entry {
  Entry {
    number: 1,
    breakfast: no_drops(),
    confidence: Confidence {
      claimed: thousandths(claimed),
      supported: thousandths(supported),
      came_true: thousandths(came_true),
    },
  }
}

test "each band averages its own bets, and an empty one has no average" {
  all = [claiming(80.0, 50.0, 100.0), claiming(100.0, 70.0), claiming(79.0, 10.0)]

  expect in_band(all, :sure) == Group { count: 2, average: claiming(90.0, 60.0, 50.0).confidence }
  expect in_band(all, :hunch) is none
}

test "the bands meet where their labels say" {
  expect [16.7, 39.0, 39.5, 59.0, 60.0, 79.0, 80.0, 100.0].map(share => band_of(claiming(share)))
    == [:hunch, :hunch, :leaning, :leaning, :confident, :confident, :sure, :sure]
}

test "practice is left out, but keeps its number" {
  var breakfasts = played(3, boldness: 2).breakfasts
  breakfasts[1].is_practice = true

  expect charted(entries(breakfasts)).map(entry => entry.number) == [1, 3]
  expect lead_over_cat(entries(breakfasts))
    == lead_over_cat(entries([breakfasts[0], breakfasts[2]]))
}

test "over many breakfasts an honest player shows no gap, and a bold one is found out" {
  honest = played(1_500, boldness: 1).breakfasts
  for band in Band.all {
    found = (in_band(entries(honest), band) else panic("no bets")).average
    expect found.gap().abs() <= 1
      and (found.came_true.to_float() - found.supported.to_float()).abs() < 6.0
  }

  bold = played(1_500, boldness: 2).breakfasts
  expect (group(entries(bold)) else panic("no bets")).average.gap() >= confidence.tolerance
  expect lead_over_cat(entries(bold)) < -100_000
}

// A slow, exact model of an average. Each part is a numerator and a denominator.
fn nearest_to_mean(parts: [(Int, Int)]) -> Int {
  var above = Integer.from_int(0), below = Integer.from_int(1)
  for (numerator, denominator) in parts {
    above = above.mul_int(denominator).add(below.mul_int(numerator))
    below = below.mul_int(denominator)
  }

  var percent = 0
  while above.mul_int(2).compare(below.mul_int((2 * percent + 1) * parts.size)) >= 0 {
    percent += 1
  }

  percent
}

// The three figures of one breakfast, as exact fractions.
fn exact_figures(it: Breakfast) -> [(Int, Int); 3] {
  odds = it.odds()
  picks = confidence.favorites(it.bet, odds)
  [
    (picks.sum(slice => it.bet.on(slice)), picks.size),
    (100 * odds.weight(picks[0]), odds.total()),
    (if picks.has(it.unlucky) { 100 } else { 0 }, picks.size),
  ]
}

fn expect_nearest(found: Group?, members: [Breakfast]) {
  expect (found?.count else 0) == members.size
  average = found?.average else return
  for i, figure in [average.claimed, average.supported, average.came_true] {
    expect figure.rounded() == nearest_to_mean(members.map(it => exact_figures(it)[i]))
  }
}

// With few falls and round bets, an average often comes to an exact half.
test "every average is the nearest whole percent to the exact one, in either order" {
  set_time_limit(2m)
  bets = [
    even_bet,
    [100, 0, 0, 0, 0, 0],
    [50, 50, 0, 0, 0, 0],
    [34, 33, 33, 0, 0, 0],
    [10, 65, 10, 5, 5, 5],
  ]
  falls = [down(:alfie), down(:bea), up(:alfie)]
  var rng = random.new(7)
  for _ in 0..1_000 {
    breakfasts = List.filled_by(
      1 + rng.below(12),
      _ => breakfast_of(
        Luck.all[rng.below(3)],
        List.filled_by(rng.below(2), _ => falls[rng.below(falls.size)]),
        bets[rng.below(bets.size)],
        unlucky: Slice.all[rng.below(3)],
      ),
    )
    for order in [breakfasts, breakfasts.reversed()] {
      all = entries(order)
      expect_nearest(group(all), order)
      for band in Band.all {
        members = all.filter(entry => band_of(entry) == band).map(entry => order[entry.number - 1])
        expect_nearest(in_band(all, band), members)
      }
    }
  }
}
