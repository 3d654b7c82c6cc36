// What a bet is worth to someone who holds a belief, and the bet that states that belief.
import ./bet { Bet }
import ./evidence { Odds }
import ./fraction { is_nearest, nearest }
import ./toast { Slice }

// What a bet pays on average, for someone who holds this belief, times the belief's total weight.
pub spec fn worth(bet: Bet, belief: Odds) -> Int {
  Slice.all.sum(slice => belief.weight(slice) * bet.payout(slice))
}

// What a bet pays on average, to the nearest point.
pub fn expected_payout(bet: Bet, belief: Odds) -> Int {
  claim is_nearest(result, worth(bet, belief), belief.total())

  nearest(Slice.all.sum(slice => belief.weight(slice) * bet.payout(slice)), belief.total())
}

// The belief in whole percents. Each share is rounded down, and then what's left goes to the
// slices that lost the most by that.
pub fn honest_bet(belief: Odds) -> Bet {
  claim is_rounding_of(result, belief)
  claim never panics

  total = belief.total()
  var shares = [0; 6], owed = [0; 6]
  for i in 0..6 {
    invariant every j in 0..i {
      shares[j] >= 0
        and 0 <= owed[j] < total
        and owed[j] == 100 * belief.weights[j] - shares[j] * total
    }

    shares[i] = 100 * belief.weights[i] / total
    owed[i] = 100 * belief.weights[i] % total
  }

  prove owed.sum() == (100 - shares.sum()) * total
  while shares.sum() < 100 {
    invariant shares.sum() <= 100 and owed.sum() == (100 - shares.sum()) * total
    invariant every j in 0..6 {
      shares[j] >= 0
        and owed[j].abs() < total
        and owed[j] == 100 * belief.weights[j] - shares[j] * total
    }

    invariant every j in 0..6 {
      every k in 0..6 { owed[j] - owed[k] <= total }
    }

    i = position_of_largest(owed)
    shares[i] += 1
    owed[i] -= total
  }

  Bet { shares }
}

fn position_of_largest(numbers: [Int; 6]) -> Int {
  claim 0 <= result < 6 and numbers.all(number => number <= numbers[result])

  var best = 0
  for i in 1..6 {
    if numbers[i] > numbers[best] { best = i }
  }

  best
}

// How far a share falls short of the belief, in percent, times the belief's total weight.
pub spec fn rounding_error(bet: Bet, belief: Odds, i: Int) -> Int {
  100 * belief.weights[i] - bet.shares[i] * belief.total()
}

// Each share is within a percent of the belief, and moving a percent wouldn't bring them closer.
pub spec fn is_rounding_of(bet: Bet, belief: Odds) -> Bool {
  every i in 0..6 {
    rounding_error(bet, belief, i).abs() < belief.total() and every j in 0..6 {
      rounding_error(bet, belief, i) - rounding_error(bet, belief, j) <= belief.total()
    }
  }
}
