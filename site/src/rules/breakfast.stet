// A round that's over: what was seen, what was bet, and who it was.
import ./bet { Bet }
import ./evidence { Odds }
import ./falls { Seen }
import ./honesty
import ./toast { Slice }

// What a crumb is worth if it isn't spent.
pub const crumb_points = 50

// A breakfast is practice if the player was shown the odds before betting.
pub data Breakfast { seen: Seen, unlucky: Slice, bet: Bet, is_practice: Bool }

// What all of the falls supported, without the hindsight of knowing who it was.
pub fn Breakfast.odds(self) -> Odds {
  claim every suspect: Slice {
    result.weight(suspect) == evidence.ways(@seen.luck, @seen.falls, suspect)
  }

  evidence.odds(@seen)
}

pub fn Breakfast.crumb_bonus(self) -> Int { crumb_points * @seen.crumbs_left() }

// The bonus is the same whatever is bet, so it gives no reason to shade a bet.
pub fn Breakfast.score_for(self, bet: Bet) -> Int {
  claim result - bet.payout(@unlucky) == crumb_points * (@seen.luck.crumbs - @seen.falls.size)

  bet.payout(@unlucky) + @crumb_bonus()
}

pub fn Breakfast.score(self) -> Int {
  claim result == @bet.payout(@unlucky) + crumb_points * (@seen.luck.crumbs - @seen.falls.size)

  @score_for(@bet)
}

// The cat sees the same falls as the player, and bets just what they support.
pub fn Breakfast.cat_bet(self) -> Bet {
  claim honesty.is_rounding_of(result, @odds())

  honesty.honest_bet(@odds())
}

// The cat is scored as the player would have been for the same bet.
pub fn Breakfast.cat_score(self) -> Int {
  claim result == Breakfast { ..self, bet: @cat_bet() }.score()

  @score_for(@cat_bet())
}
