// The proof that a bet which follows the evidence is called honest, however its shares tie.
import ./bet { Bet }
import ./breakfast { Breakfast }
import ./confidence { Confidence, whole_percent }
import ./evidence { Odds }
import ./toast { Slice }

// Each share is within a percent of its chance, so the favorites' averages are close too, whichever
// slices those are.
pub proof fn following_the_evidence_is_well_judged(breakfast: Breakfast) {
  require breakfast.bet == breakfast.cat_bet()
  claim confidence.verdict(breakfast) == :honest

  spec odds = breakfast.odds()
  spec picks = confidence.favorites(breakfast.bet, odds)
  spec shares = picks.sum(slice => breakfast.bet.on(slice))
  spec weights = picks.sum(slice => odds.weight(slice))
  spec found = confidence.of(breakfast)
  prove 1 <= picks.size <= 6
  sums_stay_close(breakfast.bet, odds, picks)
  averages_stay_close(shares, 100 * weights, odds.total(), picks.size)
  rounding_leaves_a_small_gap(found)
  prove confidence.cost_of_straying(breakfast) == 0
}

proof fn sums_stay_close(bet: Bet, odds: Odds, picks: [Slice]) {
  require every slice: Slice {
    (100 * odds.weight(slice) - bet.on(slice) * odds.total()).abs() < odds.total()
  }

  spec shares = picks.sum(slice => bet.on(slice))
  spec weights = picks.sum(slice => odds.weight(slice))
  claim (100 * weights - shares * odds.total()).abs() <= picks.size * odds.total()
  claim 0 <= shares <= 100 * picks.size

  if picks.size > 0 { sums_stay_close(bet, odds, picks[1..]) }
}

// The exact averages are within 1. The rest of the margin is for the floats' rounding.
proof fn averages_stay_close(shares: Int, weights: Int, total: Int, count: Int) {
  require 1 <= count <= 6 and 0 <= shares <= 100 * count
  require 1 <= total <= 1 << 43 and 0 <= weights <= 1 << 53
  require (weights - shares * total).abs() <= count * total
  claim (F64(shares) / F64(count) - F64(weights) / F64(total) / F64(count)).abs() <= 2.0
  claim 0.0 <= F64(shares) / F64(count) <= 101.0
}

proof fn rounding_leaves_a_small_gap(found: Confidence) {
  require 0.0 <= found.claimed <= 101.0 and (found.claimed - found.supported).abs() <= 2.0
  claim found.gap().abs() < confidence.tolerance

  prove -3.0 <= found.supported <= 104.0
  prove (F64(whole_percent(found.claimed)) - found.claimed).abs() <= 1.0
  prove (F64(whole_percent(found.supported)) - found.supported).abs() <= 1.0
}
