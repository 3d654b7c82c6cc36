// The game as it's kept in the browser. Each move is saved as it's made, so a reload can't take
// back a fall. All of the page's randomness is drawn here.
import storage
import ./rules/game { Game }
import ./rules/toast { Luck, Slice, die_faces, slice_count }

var first_unlucky = random_slice()

live slot = storage.slot("game", Game(:sneaky, @first_unlucky))

pub live round = @slot.value.round
pub live breakfasts = @slot.value.breakfasts
pub live can_deal = @slot.value.can_deal()

fn random_slice() -> Slice { Slice.all[Random.below(slice_count)] }

pub fn deal(luck: Luck) {
  unlucky = random_slice()
  @slot.change(game => game.deal(luck, unlucky))
}

pub fn drop(slice: Slice) {
  roll = Random.below(die_faces)
  @slot.change(game => game.drop(slice, roll))
}
