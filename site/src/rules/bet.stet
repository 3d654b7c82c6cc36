// A bet, and what it pays. The scoring is Brier's rule, scaled so that it never needs rounding.
import ./toast { Slice }

pub const best_payout = 10_000

// The percent that's put on each slice.
pub data Bet { shares: [Int; 6] }
  where shares.all(share => 0 <= share <= 100) and shares.sum() == 100

pub fn Bet.on(self, slice: Slice) -> Int { @shares[Int(slice)] }

pub fn Bet.biggest_share(self) -> Int { @shares.max() else panic("there are always six shares") }

pub fn Bet.sum_of_squares(self) -> Int {
  // The squares add up to an even number, as the shares do, so halving them loses nothing.
  claim result % 2 == 0

  @shares.sum(share => share * share)
}

// Each percent on the unlucky slice wins 100 points, and each share costs half its square.
pub fn Bet.payout(self, unlucky: Slice) -> Int {
  claim 2 * result == best_payout + 200 * @on(unlucky) - @sum_of_squares()

  // Nobody ends up in debt, and only a bet that's wholly right gets full marks.
  claim 0 <= result <= best_payout
  claim (result == best_payout) == (@on(unlucky) == 100)

  prove every i in 0..6 { 0 <= @shares[i] * @shares[i] <= 100 * @shares[i] }
  prove @on(unlucky) * @on(unlucky) <= @sum_of_squares() <= 10_000
  best_payout / 2 + 100 * @on(unlucky) - @sum_of_squares() / 2
}

test "payouts that were worked out by hand" {
  all_in = Bet { shares: [0, 0, 100, 0, 0, 0] }
  expect all_in.payout(:cyril) == 10_000 and all_in.payout(:dot) == 0

  hedged = Bet { shares: [60, 30, 10, 0, 0, 0] }
  expect Slice.all.map(slice => hedged.payout(slice)) == [8_700, 5_700, 3_700, 2_700, 2_700, 2_700]

  even = Bet { shares: [17, 17, 17, 17, 16, 16] }
  expect even.payout(:alfie) == 5_866 and even.payout(:fred) == 5_766
}
