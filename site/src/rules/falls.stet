// All that the player can see of a round: the stated luck, and how each drop landed. The unlucky
// slice isn't here, so nothing that's worked out from this can depend on it.
import ./toast { Landing, Luck, Slice }

pub data Fall { slice: Slice, landing: Landing }

// A fall is saved as one small number, since a browser has to hold thousands of them.
pub Fall is StandIn {
  fn stand_in(self) -> Int { 2 * Int(@slice) + Int(@landing) }

  fn from_stand_in(take code: Int) -> Fall? {
    claim every fall: Fall { (result == fall) == (fall.stand_in() == code) }

    if code < 0 { return none }
    Fall { slice: try Slice.all.get(code / 2), landing: Landing.all[code % 2] }
  }
}

// Each fall cost a crumb, so there are never more falls than there were crumbs.
pub data Seen { luck: Luck, falls: List<Fall> = [] } where falls.size <= luck.crumbs

pub data Tally { down: Int, up: Int }

pub fn Seen.crumbs_left(self) -> Int {
  claim result >= 0 and result + @falls.size == @luck.crumbs

  @luck.crumbs - @falls.size
}

// How one slice has landed, oldest first.
pub fn Seen.landings(self, slice: Slice) -> List<Landing> {
  // The marks and the stains are drawn from these, so they agree with the tally.
  claim result.count(landing => landing == Landing.butter_down) == @tally(slice).down
  claim result.count(landing => landing == Landing.butter_up) == @tally(slice).up

  @falls.filter(fall => fall.slice == slice).map(fall => fall.landing)
}

// A tally is counted afresh from the falls, so there's no second copy that could drift.
pub fn Seen.tally(self, slice: Slice) -> Tally {
  claim result.down == @falls.count(fall => fall == Fall { slice, landing: :butter_down })
  claim result.up == @falls.count(fall => fall == Fall { slice, landing: :butter_up })
  claim result.down + result.up == @falls.count(fall => fall.slice == slice)

  var tally = Tally { down: 0, up: 0 }
  for fall in @falls {
    if fall.slice != slice { continue }
    match fall.landing {
      :butter_down => tally.down += 1
      :butter_up => tally.up += 1
    }
  }

  tally
}

// What had been seen after the first `count` drops.
pub fn Seen.after(self, count: Int) -> Seen {
  require 0 <= count <= @falls.size
  claim result.luck == @luck and result.falls == @falls[..count]

  Seen { luck: @luck, falls: @falls[..count] }
}
