fn belief_from(weights: [u16; 6]) -> Odds {
  Odds {
    weights: [Int(weights[0]) + 1, weights[1], weights[2], weights[3], weights[4], weights[5]],
  }
}

test "the spare percents go to the slices that rounding cost the most" {
  expect honest_bet(Odds { weights: [1, 1, 1, 1, 1, 1] }).shares == [17, 17, 17, 17, 16, 16]
  expect honest_bet(Odds { weights: [1, 1, 1, 1, 1, 4] }).shares == [11, 11, 11, 11, 11, 45]
  expect honest_bet(Odds { weights: [1, 1, 4_096, 1, 1, 1] }).shares == [0, 0, 100, 0, 0, 0]
}

test "an average payout that was worked out by hand" {
  belief = Odds { weights: [6, 3, 1, 0, 0, 0] }

  // That's 0.6 × 8,700 + 0.3 × 5,700 + 0.1 × 3,700, against 0.6 × 10,000 for going all in.
  expect expected_payout(Bet { shares: [60, 30, 10, 0, 0, 0] }, belief) == 7_300
  expect expected_payout(Bet { shares: [100, 0, 0, 0, 0, 0] }, belief) == 6_000
}

test "no bet does better than the honest one" (believed: [u16; 6], pretended: [u16; 6]) {
  belief = belief_from(believed)

  expect expected_payout(honest_bet(belief_from(pretended)), belief)
    <= expected_payout(honest_bet(belief), belief)
}
