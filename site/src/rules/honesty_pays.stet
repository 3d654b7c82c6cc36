// The proof that whatever someone believes, no bet does better on average than that belief.
import ./bet { Bet }
import ./evidence { Odds }
import ./honesty { expected_payout, honest_bet, rounding_error, worth }
import ./toast { Slice }

// A belief in whole percents can be bet exactly, and then every other bet is strictly worse.
pub proof fn shading_a_belief_always_costs(belief: Bet, other: Bet) {
  spec held = Odds { weights: belief.shares }
  claim other == belief or worth(other, held) < worth(belief, held)

  worth_by_slice(belief, held)
  worth_by_slice(other, held)
  prove every i in 0..6 {
    gain(belief.shares[i], held, i) - gain(other.shares[i], held, i)
      == 100 * (belief.shares[i] - other.shares[i]) * (belief.shares[i] - other.shares[i])
  }

  prove every i in 0..6 {
    other.shares[i] == belief.shares[i]
      or gain(other.shares[i], held, i) < gain(belief.shares[i], held, i)
  }
}

// This covers beliefs that are finer than a percent, such as the evidence.
pub proof fn no_bet_beats_the_honest_one(belief: Odds, other: Bet) {
  claim worth(other, belief) <= worth(honest_bet(belief), belief)

  spec honest = honest_bet(belief)
  spec least = Slice.all.map(slice => rounding_error(honest, belief, Int(slice))).min() else 0
  moving_shares(honest, other, belief, least, 6)
  worth_by_slice(honest, belief)  // Each bet's worth is a constant, plus its gains.
  worth_by_slice(other, belief)   // The constant is the same for both.
}

// That's still so once the averages are rounded, so a replay is right to say "the best possible".
pub proof fn no_bet_shows_a_better_average(belief: Odds, other: Bet) {
  claim expected_payout(other, belief) <= expected_payout(honest_bet(belief), belief)

  no_bet_beats_the_honest_one(belief, other)
}

// What one share adds to twice a bet's worth.
spec fn gain(share: Int, belief: Odds, i: Int) -> Int {
  200 * belief.weights[i] * share - belief.total() * share * share
}

// What the first `count` shares add.
spec fn gains(bet: Bet, belief: Odds, count: Int) -> Int {
  if count <= 0 or count > 6 { return 0 }
  gains(bet, belief, count - 1) + gain(bet.shares[count - 1], belief, count - 1)
}

proof fn worth_by_slice(bet: Bet, belief: Odds) {
  claim 2 * worth(bet, belief) == 10_000 * belief.total() + gains(bet, belief, 6)

  prove every slice: Slice {
    2 * belief.weight(slice) * bet.payout(slice)
      == belief.weight(slice) * (10_000 - bet.sum_of_squares())
        + 200 * belief.weight(slice) * bet.on(slice)
  }
}

// No percent that's moved onto a slice gains more than a certain price, and none that's moved off
// loses less. As many percents move on as off, so no move comes out ahead.
proof fn moving_shares(honest: Bet, other: Bet, belief: Odds, least: Int, count: Int) {
  require 0 <= count <= 6
  require every i in 0..6 {
    least <= rounding_error(honest, belief, i) <= least + belief.total()
  }

  claim gains(other, belief, count) - gains(honest, belief, count)
    <= (2 * least + belief.total()) * (other.shares[..count].sum() - honest.shares[..count].sum())

  if count > 0 {
    moving_shares(honest, other, belief, least, count - 1)
    moving_a_share(honest, other.shares[count - 1], belief, count - 1, least)
  }
}

proof fn moving_a_share(honest: Bet, share: Int, belief: Odds, i: Int, least: Int) {
  require 0 <= i < 6 and least <= rounding_error(honest, belief, i) <= least + belief.total()
  claim gain(share, belief, i) - gain(honest.shares[i], belief, i)
    <= (2 * least + belief.total()) * (share - honest.shares[i])

  // The change is a parabola in how far the share moves, and a share moves by whole percents.
  spec moved = share - honest.shares[i]
  prove gain(share, belief, i) - gain(honest.shares[i], belief, i)
    == moved * (2 * rounding_error(honest, belief, i) - belief.total() * moved)
}
