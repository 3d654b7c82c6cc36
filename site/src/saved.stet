// The game as it's kept in the browser. Each move is saved as it's made, so a reload can't take
// back a fall. All of the page's throws are made here.
import storage
import ./die { Die }
import ./rules/bet { Bet }
import ./rules/game { Game, Progress }
import ./rules/toast { Luck, Slice, die_faces, slice_count }
import ./table/draft

part old_saves

const save_key = "game"

// What's on the table while nothing is saved.
var spare_game = new_game()

// When another tab plays on, a bet that was begun here may be for a round that has gone.
live slot = storage.slot(save_key, @spare_game, on.outside_change: draft.discard())

// The screens get only these. The round itself holds the secret, so it stays here.
pub live is_playing = @slot.value.is_playing()
pub live breakfasts = @slot.value.breakfasts
pub live seen = @slot.value.seen()
pub live is_practice = @slot.value.is_practice()
pub live can_deal = @slot.value.can_deal()
pub live progress = @slot.value.progress()
pub live is_unreadable = @slot.is_unreadable

fn random_slice() -> Slice {
  // Each slice has one face of a six-sided die.
  claim Die.throw.calls.size == 1
  claim last Die.throw(Slice.all.size) returned face and Int(result) == face

  Slice.all[Die.throw(slice_count)]
}

fn new_game() -> Game { Game(:sneaky, random_slice()) }

// Any move may use up the spare game, so each ends with a throw that deals another. Otherwise,
// clearing the browser's data would bring back a round whose answer had been seen.
fn play_and_deal_spare<R: Owned>(move: pure fn(edit Game) -> R) -> R {
  outcome = @slot.change(move)
  @spare_game = new_game()
  outcome
}

// Is this still my round? Another tab may have played on, unheard or while a question was open. The
// moves below differ in how much of that they can put up with.
//
// - A deal, a drop and a yes to the cat go by `Game.is_still_at`. They need the same round, but
//   mean the same if it has gained falls or become practice. `Progress` says how a round is
//   recognized.
// - A bet is judged by all of the falls, and counts only if the cat wasn't asked. So it needs the
//   whole game to be just as it was shown.
// - A copy changes only this tab's sliders, so it needs them to be still open. They close as soon
//   as the tab learns of any move elsewhere. If it hasn't learned yet, the bet's check stops the
//   copy from being placed.

pub fn deal(luck: Luck) {
  shown = @progress
  unlucky = random_slice()
  play_and_deal_spare(game => if game.is_still_at(shown) { game.deal(luck, unlucky) })
  draft.even_out()
}

// Returns whether the slice fell.
pub fn drop(slice: Slice) -> Bool {
  shown = @progress
  roll = Die.throw(die_faces)
  play_and_deal_spare(game => {
    before = game.progress()
    if game.is_still_at(shown) { game.drop(slice, roll) }
    game.progress() != before
  })
}

pub fn ask_the_cat(asked_at: Progress) {
  play_and_deal_spare(game => if game.is_still_at(asked_at) { game.ask_the_cat() })
}

pub fn settle(bet: Bet) {
  shown = @slot.value
  play_and_deal_spare(game => if game == shown { game.settle(bet) })
  draft.discard()
}

pub fn copy_the_cat() {
  if draft.is_open and @slot.value.bet_to_copy() is some(bet) { draft.set_all(bet) }
}

// This is about every breakfast, so it goes ahead whichever round is on the table.
pub fn forget_breakfasts() {
  unlucky = random_slice()
  play_and_deal_spare(game => game.forget_breakfasts(unlucky))
  erase_old_saves()
}
