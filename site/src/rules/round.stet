// A round that's being played, with its secret.
import ./falls { Fall, Seen }
import ./toast { Luck, Roll, Slice }

// `unlucky` is private, so no view can read it while the round lasts.
pub type Round { unlucky: Slice, pub readonly seen: Seen }

pub fn Round.new(luck: Luck, unlucky: Slice) -> Round {
  claim result.unlucky == unlucky and result.seen.luck == luck and result.seen.falls.is_empty()

  Round { unlucky, seen: Seen { luck } }
}

// Pays a crumb to drop a slice. With no crumbs left, it does nothing.
pub fn Round.drop(edit self, slice: Slice, roll: Roll) {
  // Every slice keeps its odds.
  claim @unlucky == old @unlucky and @seen.luck == old @seen.luck

  // Just one fall is added, and it depends on the slice's odds and the roll, not on earlier falls.
  spec fall = Fall { slice, landing: (old @seen).luck.land(slice == old @unlucky, roll) }
  claim if old @seen.crumbs_left() > 0 {
    @seen.falls == old @seen.falls + [fall]
  } else {
    identical(self, old self)
  }

  if @seen.crumbs_left() == 0 { return }
  landing = @seen.luck.land(slice == @unlucky, roll)
  @seen.falls.push(Fall { slice, landing })
}
