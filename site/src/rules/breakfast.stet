// A round that's over: what was seen, what was bet, and who it was.
import ./bet { Bet }
import ./evidence { Odds }
import ./falls { Seen }
import ./honesty
import ./toast { Slice }

// What a crumb is worth if it isn't spent.
pub const crumb_points = 50

// A breakfast is practice if the player was shown the odds before betting.
pub data Breakfast { seen: Seen, unlucky: Slice, bet: Bet, is_practice: Bool }

pub fn Breakfast.odds(self) -> Odds { evidence.odds(@seen) }

pub fn Breakfast.crumb_bonus(self) -> Int { crumb_points * @seen.crumbs_left() }

// The bonus is the same whatever is bet, so it gives no reason to shade a bet.
pub fn Breakfast.score_for(self, bet: Bet) -> Int {
  claim result - bet.payout(@unlucky) == crumb_points * (@seen.luck.crumbs - @seen.falls.size)

  bet.payout(@unlucky) + @crumb_bonus()
}

pub fn Breakfast.score(self) -> Int { @score_for(@bet) }

// The cat sees the same falls as the player, and bets just what they support.
pub fn Breakfast.cat_bet(self) -> Bet { honesty.honest_bet(@odds()) }

pub fn Breakfast.cat_score(self) -> Int { @score_for(@cat_bet()) }
