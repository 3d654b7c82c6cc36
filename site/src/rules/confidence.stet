// How sure a bet was, set beside how sure it had a right to be. Confidence is read from the bet's
// favorite. Where it has several, each figure is an average over them.
import ./bet { Bet }
import ./breakfast { Breakfast }
import ./evidence { Odds }
import ./fraction { Fraction }
import ./honesty { expected_payout }
import ./honesty_pays
import ./toast { Slice }

// A gap of fewer percentage points than this counts as about right, in one bet's verdict.
pub const tolerance = 10

// This is the same for the charts' headline, which goes by the average of many bets.
pub const average_tolerance = 3

// A bet that costs more points than this is wide of the mark, even if its gap is about right.
const tolerable_cost = 200

// These are all in percent: the share that was bet, the chance that the evidence gave, and how
// often the favorite was in fact the unlucky slice.
pub data Confidence { claimed: Fraction, supported: Fraction, came_true: Fraction }

// A bet is `scattered` if it was fair to its favorite, but far off on the rest.
pub type Verdict = honest | overconfident | underconfident | scattered

// An even split can leave shares a percent apart, so that much still counts as a tie.
spec fn is_tied_for_first(bet: Bet, slice: Slice) -> Bool {
  Slice.all.all(other => bet.on(other) <= bet.on(slice) + 1)
}

// Of the slices that are tied for first, the ones that the falls made likeliest.
pub fn favorites(bet: Bet, odds: Odds) -> List<Slice> {
  claim not result.is_empty()
  claim every slice: Slice {
    result.has(slice)
      == (is_tied_for_first(bet, slice) and every rival: Slice {
        not is_tied_for_first(bet, rival) or odds.weight(rival) <= odds.weight(slice)
      })
  }

  // So an average never waters a likely slice down with unlikely ones.
  claim every one in result {
    every other in result { odds.weight(one) == odds.weight(other) }
  }

  tied = Slice.all.filter(slice => bet.shares.all(share => share <= bet.on(slice) + 1))
  tied.filter(slice => tied.all(rival => odds.weight(rival) <= odds.weight(slice)))
}

pub fn of(breakfast: Breakfast) -> Confidence {
  odds = breakfast.odds()
  picks = favorites(breakfast.bet, odds)
  Confidence {
    claimed: Fraction(picks.sum(slice => breakfast.bet.on(slice)), picks.size),
    supported: Fraction(100 * picks.sum(slice => odds.weight(slice)), odds.total() * picks.size),
    came_true: Fraction(if picks.has(breakfast.unlucky) { 100 } else { 0 }, picks.size),
  }
}

// Overconfidence, in points. It's the difference of the two figures as they're shown.
pub fn Confidence.gap(self) -> Int { @claimed.rounded() - @supported.rounded() }

// The cost that the screens call "Your bet": how many points it gave up on average, beside the
// cat's. Luck plays no part in it.
pub fn cost_of_bet(breakfast: Breakfast) -> Int {
  // Nobody beats the cat on average.
  claim result >= 0

  odds = breakfast.odds()
  proof honesty_pays.no_bet_shows_a_better_average(odds, breakfast.bet)
  expected_payout(breakfast.cat_bet(), odds) - expected_payout(breakfast.bet, odds)
}

pub fn verdict(breakfast: Breakfast) -> Verdict {
  gap = of(breakfast).gap()
  if gap >= tolerance { return :overconfident }
  if gap <= -tolerance { return :underconfident }
  if cost_of_bet(breakfast) > tolerable_cost { :scattered } else { :honest }
}

// A bet is judged by the evidence, so it's judged the same whichever slice turns out to be unlucky.
pub proof fn luck_sways_no_judgment(breakfast: Breakfast, unlucky: Slice) {
  spec other = Breakfast { ..breakfast, unlucky }
  claim identical(of(other).claimed, of(breakfast).claimed)
  claim identical(of(other).supported, of(breakfast).supported)
  claim if of(breakfast).gap() returns gap { of(other).gap() == gap }
  claim cost_of_bet(other) == cost_of_bet(breakfast)
  claim verdict(other) == verdict(breakfast)
}
