// A round that's being played, with its secret.
import json { Json }
import ./bet { Bet }
import ./breakfast { Breakfast }
import ./falls { Fall, Seen }
import ./toast { Luck, Roll, Slice }

// `unlucky` is private, and comes out when a bet is settled.
pub type Round { unlucky: Slice, pub readonly seen: Seen, pub readonly is_practice: Bool = false }
  claim every method { @carries_on(old self) }

pub Round is Json

pub fn Round.new(luck: Luck, unlucky: Slice, is_practice: Bool = false) -> Round {
  claim result.unlucky == unlucky and result.seen.luck == luck and result.seen.falls.is_empty()
  claim result.is_practice == is_practice

  Round { unlucky, seen: Seen { luck }, is_practice }
}

pub spec fn Round.has_same_odds_as(self, other: Round) -> Bool {
  @unlucky == other.unlucky and @seen.luck == other.seen.luck
}

// The odds are the same, no fall has been changed or taken back, and practice is still practice.
pub spec fn Round.carries_on(self, earlier: Round) -> Bool {
  count = earlier.seen.falls.size
  @has_same_odds_as(earlier)
    and count <= @seen.falls.size
    and @seen.falls[..count] == earlier.seen.falls
    and (@is_practice or not earlier.is_practice)
}

// A fall depends on the slice's odds and the roll, and not on earlier falls.
pub spec fn Round.fall_for(self, slice: Slice, roll: Roll) -> Fall {
  Fall { slice, landing: @seen.luck.land(slice == @unlucky, roll) }
}

// Pays a crumb to drop a slice. With no crumbs left, it does nothing.
pub fn Round.drop(edit self, slice: Slice, roll: Roll) {
  // Every slice keeps its odds.
  claim @has_same_odds_as(old self)
  claim @is_practice == old @is_practice

  // Just one fall is added.
  claim if old @seen.crumbs_left() > 0 {
    @seen.falls == old @seen.falls + [(old self).fall_for(slice, roll)]
  } else {
    identical(self, old self)
  }

  if @seen.crumbs_left() == 0 { return }
  landing = @seen.luck.land(slice == @unlucky, roll)
  @seen.falls.push(Fall { slice, landing })
}

pub fn Round.mark_as_practice(edit self) {
  claim identical(self, Round { ..old self, is_practice: true })

  @is_practice = true
}

// The slice that's revealed is the one that was unlucky all along, whatever the bet.
pub fn Round.settle(self, bet: Bet) -> Breakfast {
  claim result.unlucky == @unlucky and result.seen == @seen and result.bet == bet
  claim result.is_practice == @is_practice

  Breakfast { seen: @seen, unlucky: @unlucky, bet, is_practice: @is_practice }
}
