// The proof that a bet which follows the evidence is called honest, however its shares tie.
import ./bet { Bet }
import ./breakfast { Breakfast }
import ./confidence { Confidence }
import ./evidence { Odds }
import ./toast { Slice }

// Each share is within a percent of its chance, so the favorites' averages are close too, whichever
// slices those are.
pub proof fn following_the_evidence_is_well_judged(breakfast: Breakfast) {
  require breakfast.bet == breakfast.cat_bet()
  claim confidence.verdict(breakfast) == :honest

  spec odds = breakfast.odds()
  spec picks = confidence.favorites(breakfast.bet, odds)
  spec found = confidence.of(breakfast)
  prove 1 <= picks.size <= 6
  sums_stay_close(breakfast.bet, odds, picks)
  rounding_leaves_a_small_gap(found, odds.total())
  prove confidence.cost_of_bet(breakfast) == 0
}

proof fn sums_stay_close(bet: Bet, odds: Odds, picks: [Slice]) {
  require every slice: Slice {
    (100 * odds.weight(slice) - bet.on(slice) * odds.total()).abs() < odds.total()
  }

  spec shares = picks.sum(slice => bet.on(slice))
  spec weights = picks.sum(slice => odds.weight(slice))
  claim (100 * weights - shares * odds.total()).abs() <= picks.size * odds.total()
  claim 0 <= shares <= 100 * picks.size

  if picks.size > 0 { sums_stay_close(bet, odds, picks[1..]) }
}

// The exact figures are within 1 of each other.
proof fn rounding_leaves_a_small_gap(found: Confidence, total: Int) {
  require found.supported.denominator == total * found.claimed.denominator
  require (found.supported.numerator - found.claimed.numerator * total).abs()
    <= found.supported.denominator
  claim found.gap().abs() < confidence.tolerance
}
