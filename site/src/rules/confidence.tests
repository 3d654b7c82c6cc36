import ../helpers { down, even_bet }
import ./falls { Fall, Seen }
import ./toast { Luck }

// Bea has landed butter down once, so she has a chance of 4 in 9, and the others 1 in 9.
fn betting(shares: [Int; 6], unlucky: Slice = :bea) -> Breakfast {
  seen = Seen { luck: :blatant, falls: [down(:bea)] }
  Breakfast { seen, unlucky, bet: Bet { shares }, is_practice: false }
}

fn figures(found: Confidence) -> [F64; 3] {
  [found.claimed.to_float(), found.supported.to_float(), found.came_true.to_float()]
}

test "confidence is read from the favorite, even if the evidence prefers another" {
  found = of(betting([70, 30, 0, 0, 0, 0]))

  expect figures(found) == [70.0, 100.0 / 9.0, 0.0]
  expect found.gap() == 59
}

test "a tie goes to the likeliest slice, and equally likely ones are averaged" {
  expect figures(of(betting([0, 50, 0, 0, 0, 50]))) == [50.0, 400.0 / 9.0, 100.0]
  expect figures(of(betting([50, 0, 0, 0, 0, 50], unlucky: :fred))) == [50.0, 100.0 / 9.0, 50.0]
  expect favorites(Bet { shares: even_bet }, Odds { weights: [1; 6] }).size == 6
}

test "a tie goes by the exact odds, even between chances that are shown alike" {
  odds = Odds { weights: [1, 3, 10_000, 1, 1, 1] }

  expect odds.percent(:alfie) == odds.percent(:bea)
  expect favorites(Bet { shares: [50, 50, 0, 0, 0, 0] }, odds) == [:bea]
}

test "the verdict goes by the evidence, and not by how things turned out" (unlucky: Slice) {
  expect verdict(betting([10, 53, 10, 9, 9, 9], unlucky)) == :honest
  expect verdict(betting([10, 54, 9, 9, 9, 9], unlucky)) == :overconfident
  expect verdict(betting([13, 35, 13, 13, 13, 13], unlucky)) == :honest
  expect verdict(betting([14, 34, 13, 13, 13, 13], unlucky)) == :underconfident
  expect verdict(betting(even_bet, unlucky)) == :underconfident
  expect verdict(betting([40, 44, 16, 0, 0, 0], unlucky)) == :scattered
}

test "betting just what the evidence supports is always called honest" (
  luck: Luck,
  falls: List<Fall>,
) {
  seen = Seen { luck, falls: falls[..min(falls.size, luck.crumbs)] }
  played = Breakfast { ..betting([100, 0, 0, 0, 0, 0]), seen }

  expect verdict(Breakfast { ..played, bet: played.cat_bet() }) == :honest
  expect cost_of_bet(played) >= 0
}

test "spreading a bet evenly hides none of the evidence for the slices that it covers" (
  luck: Luck,
  falls: List<Fall>,
  covered: List<Slice>,
  unlucky: Slice,
) {
  slices = Slice.all.filter(slice => covered.is_empty() or covered.has(slice))
  var shares = [0; 6]
  for turn in 0..100 { shares[Int(slices[turn % slices.size])] += 1 }

  seen = Seen { luck, falls: falls[..min(falls.size, luck.crumbs)] }
  hedged = Breakfast { ..betting(shares, unlucky: unlucky), seen }
  best =
    slices.map(slice => 100.0 * hedged.odds().chance(slice)).max() else panic("none is covered")

  expect (of(hedged).supported.to_float() - best).abs() < 1e-9
  expect (of(hedged).claimed.to_float() - 100.0 / F64(slices.size)).abs() < 1.0
  if best >= 100.0 / F64(slices.size) + 12.0 { expect verdict(hedged) == :underconfident }
}
