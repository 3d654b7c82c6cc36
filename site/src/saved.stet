// The game as it's kept in the browser. Each move is saved as it's made, so a reload can't take
// back a fall. All of the page's throws are made here.
import storage
import ./die { Die }
import ./rules/bet { Bet }
import ./rules/game { Game, Progress }
import ./rules/toast { Luck, Slice, die_faces, slice_count }
import ./table/draft

// What's on the table while nothing is saved.
var fresh_game = new_game()

// When another tab plays on, a bet that was begun here may be for a round that has gone.
live slot = storage.slot("game", @fresh_game, on.outside_change: draft.discard())

// The screens get only these. The round itself holds the secret, so it stays here.
pub live is_playing = @slot.value.is_playing()
pub live breakfasts = @slot.value.breakfasts
pub live seen = @slot.value.seen()
pub live is_practice = @slot.value.is_practice()
pub live bet_to_copy = @slot.value.bet_to_copy()
pub live can_deal = @slot.value.can_deal()
pub live progress = @slot.value.progress()
pub live is_unreadable = @slot.is_unreadable

fn random_slice() -> Slice {
  // Each slice has one face of a six-sided die.
  claim Die.throw.calls.size == 1
  claim last Die.throw(Slice.all.size) returned face and Int(result) == face

  Slice.all[Die.throw(slice_count)]
}

fn new_game() -> Game { Game(:sneaky, random_slice()) }

// A move may use up the fresh game, so another is dealt. Otherwise, clearing the browser's data
// would bring back a round whose answer had been seen.
fn play<R: Owned>(move: pure fn(edit Game) -> R) -> R {
  outcome = @slot.change(move)
  @fresh_game = new_game()
  outcome
}

// Another tab may have played on, unheard or while a question was open. So a deal, a drop or a yes
// to the cat is made only if the game is still at the round that it was meant for.
pub fn deal(luck: Luck) {
  shown = @progress
  unlucky = random_slice()
  play(game => if game.is_still_at(shown) { game.deal(luck, unlucky) })
  draft.even_out()
}

// Returns whether the slice fell.
pub fn drop(slice: Slice) -> Bool {
  shown = @progress
  roll = Die.throw(die_faces)
  play(game => {
    before = game.progress()
    if game.is_still_at(shown) { game.drop(slice, roll) }
    game.progress() != before
  })
}

pub fn ask_the_cat(asked_at: Progress) {
  play(game => if game.is_still_at(asked_at) { game.ask_the_cat() })
}

pub fn settle(bet: Bet) {
  // A bet is judged by all of the falls, so this tab mustn't have missed even one.
  shown = @slot.value
  play(game => if game == shown { game.settle(bet) })
  draft.discard()
}

pub fn forget_breakfasts() {
  unlucky = random_slice()
  play(game => game.forget_breakfasts(unlucky))

  for key in Storage.keys(:local) {
    if is_set_aside(key) { _ = Storage.set(:local, key, none) }
  }

  // If the save failed, the old one is still there. Removing it may also make room for the new one.
  if @slot.has_failed {
    forgotten = @slot.value
    _ = Storage.set(:local, "game", none)
    @slot.set(forgotten)
  }
}

// The slot keeps a copy of any game that it can't wholly read, and numbers those after the first.
fn is_set_aside(key: Str) -> Bool {
  match key.split('.').list() {
    ["game", "unread" | "replaced"] => true
    ["game", "unread" | "replaced", number] => number.parse_digits(10) is not none
    else => false
  }
}
