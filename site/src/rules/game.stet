// Everything that's saved: the round on the table, and the breakfasts before it.
import json { Json }
import ./bet { Bet }
import ./breakfast { Breakfast }
import ./evidence
import ./falls { Seen }
import ./honesty
import ./round { Round }
import ./spread { Spread }
import ./toast { Luck, Roll, Slice }

// Between a bet and the next deal there's no round, and the table shows the last breakfast.
// `deals` tells one round from another that looks the same, without going by its secret.
pub type Game {
  pub readonly round: Round?,
  pub readonly breakfasts: List<Breakfast>,
  deals: Int = 0,
} where round is not none or breakfasts.size > 0
  // The count never goes back, even on forgetting, and no new round comes without it going up.
  claim every method { @deals >= old @deals }
  claim every method {
    if @deals == old @deals and @round is some(after) {
      old @round is some(before) and after.carries_on(before)
    }
  }
  // The screens are told the count, so it must owe nothing to the unlucky slice. These two methods
  // and `new` each claim just what it becomes, and no other method touches it.
  claim every method except [deal, forget_breakfasts] { @deals == old @deals }
  // Once a slice has been dropped, no move gets out of that round except by betting on it.
  claim every method except [settle] {
    if old @round is some(before) and before.seen.falls.size > 0 {
      @round is some(after) and after.carries_on(before)
    }
  }
  // Only a bet adds a breakfast, and only forgetting loses one.
  claim every method except [settle, forget_breakfasts] { @breakfasts == old @breakfasts }
  // Once the cat is asked, it stays asked until the bet.
  claim every method except [settle] {
    if (old self).is_cat_asked() { @is_cat_asked() }
  }
  // Nothing else makes practice of a round, so the one after a bet starts unasked.
  claim every method except [ask_the_cat] {
    if @is_cat_asked() { (old self).is_cat_asked() }
  }

pub Game is Json

pub fn Game.new(luck: Luck, unlucky: Slice) -> Game {
  claim result.round == Round(luck, unlucky) and result.breakfasts.is_empty()
  claim result.deals == 0

  Game { round: Round(luck, unlucky), breakfasts: [] }
}

pub fn Game.is_playing(self) -> Bool { @round is not none }

// Unlike `is_practice`, this is false once the bet is placed.
spec fn Game.is_cat_asked(self) -> Bool { @round is some(round) and round.is_practice }

// The falls that are on the table.
pub fn Game.seen(self) -> Seen {
  claim if @round is some(round) {
    result == round.seen
  } else {
    result == @breakfasts.last()?.seen
  }

  @round?.seen else @breakfasts[@breakfasts.size - 1].seen
}

pub fn Game.is_practice(self) -> Bool {
  claim if @round is some(round) {
    result == round.is_practice
  } else {
    result == @breakfasts.last()?.is_practice
  }

  @round?.is_practice else @breakfasts[@breakfasts.size - 1].is_practice
}

// The cat's bet on the falls so far, for the player to copy.
pub fn Game.bet_to_copy(self) -> Bet? {
  // It gives the odds away, so it's offered only in a round that's already practice.
  claim (result is not none) == @is_cat_asked()
  claim if result is some(bet) and @round is some(round) { bet == round.settle(bet).cat_bet() }
  claim never panics

  round = try @round
  if round.is_practice { honesty.honest_bet(evidence.odds(round.seen)) } else { none }
}

pub fn Game.can_deal(self) -> Bool { (@round?.seen.falls.size else 0) == 0 }

// How far a game has got, as the table shows it. A move carries one, to say which round it's for.
// `deals` isn't enough for that. A bet deals nothing, and nor does forgetting in mid-round, so
// those show only in `is_playing` and `bets`. And the count starts again if the save is cleared or
// damaged, which leaves just `bets` and `seen` to tell the new game from the old.
pub data Progress { deals: Int, bets: Int, is_playing: Bool, seen: Seen }

pub fn Game.progress(self) -> Progress {
  claim result.deals == @deals

  Progress { deals: @deals, bets: @breakfasts.size, is_playing: @is_playing(), seen: @seen() }
}

// Whether the table still has the round or the result that was shown. It may have more falls.
pub fn Game.is_still_at(self, shown: Progress) -> Bool {
  // A tab that's up to date is never turned away.
  claim if shown == @progress() { result }
  claim if result { shown.deals == @deals }

  seen = @seen()
  count = min(seen.falls.size, shown.seen.falls.size)
  Progress { ..@progress(), seen: seen.after(count) } == shown
}

// Sets out fresh toast, unless a slice has been dropped. So the odds can't be changed partway
// through a round, and a round that's going badly can't be thrown away.
pub fn Game.deal(edit self, luck: Luck, unlucky: Slice) {
  claim if old @round is some(round) and round.seen.falls.size > 0 {
    @round == round
  } else {
    @round == Round(luck, unlucky, is_practice: (old self).is_cat_asked())
  }

  claim @deals == old @deals + (if (old self).can_deal() { 1 } else { 0 })

  // A move that was meant for the round before is turned away, however alike the two look.
  claim if (old self).can_deal() { not @is_still_at((old self).progress()) }

  if @can_deal() {
    @round = Round(luck, unlucky, is_practice: @is_playing() and @is_practice())
    @deals += 1
  }
}

pub fn Game.drop(edit self, slice: Slice, roll: Roll) {
  claim if old @round is some(before) {
    @round is some(after)
      and after.has_same_odds_as(before)
      and after.is_practice == before.is_practice
  } else {
    @round is none
  }

  // While there's a crumb to pay with, exactly one fall is added, and it's this slice's with this
  // roll.
  claim if old @round is some(before) and @round is some(after) {
    if before.seen.crumbs_left() > 0 {
      after.seen.falls == before.seen.falls + [before.fall_for(slice, roll)]
    } else {
      after.seen == before.seen
    }
  }

  if edit @round is some(round) { round.drop(slice, roll) }
}

pub fn Game.ask_the_cat(edit self) {
  claim if old @round is some(before) {
    @round is some(after) and after.has_same_odds_as(before) and after.seen == before.seen
  } else {
    @round is none
  }

  // The charts leave a breakfast out by this mark.
  claim if @round is some(round) { round.is_practice }

  if edit @round is some(round) { round.mark_as_practice() }
}

// A round is scored just once, however often this is called.
pub fn Game.settle(edit self, bet: Bet) {
  claim @round is none
  claim if old @round is some(round) {
    @breakfasts == old @breakfasts + [round.settle(bet)]
  } else {
    @breakfasts == old @breakfasts
  }

  round = @round else return
  @breakfasts.push(round.settle(bet))
  @round = none
}

// If the table is showing the last breakfast, it needs a new round, for which `unlucky` is used.
pub fn Game.forget_breakfasts(edit self, unlucky: Slice) {
  claim @breakfasts.is_empty()
  claim if old @round is some(round) {
    @round == round
  } else {
    @round == Round((old self).seen().luck, unlucky)
  }

  claim @deals == old @deals + (if (old self).is_playing() { 0 } else { 1 })

  if @round is none { @deal(@seen().luck, unlucky) }
  @breakfasts.clear()
}

// Take two games in mid-round that differ only in which slice is unlucky. All that the screens are
// given of them is the same. Their counts of deals are equal because, by `Game`'s claims, the same
// moves give the same count whichever slices are dealt.
pub proof fn the_screens_are_told_no_secret(one: Game, other: Game) {
  require one.breakfasts == other.breakfasts and one.deals == other.deals
  require one.round is some(this)
    and other.round is some(that)
    and this.seen == that.seen
    and this.is_practice == that.is_practice

  claim one.is_playing() == other.is_playing()
    and one.seen() == other.seen()
    and one.is_practice() == other.is_practice()
    and one.bet_to_copy() == other.bet_to_copy()
    and one.can_deal() == other.can_deal()
    and one.progress() == other.progress()
}

// A copy that's placed as it is scores what the cat scores, and never reaches the charts.
pub proof fn a_copy_ties_with_the_cat(game: Game, round: Round, copied: Bet) {
  require game.round == round and game.bet_to_copy() == copied

  spec breakfast = round.settle(Spread.of(copied).bet())
  claim breakfast.bet == breakfast.cat_bet() and breakfast.score() == breakfast.cat_score()
  claim breakfast.is_practice
}
