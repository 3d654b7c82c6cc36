// All that best play needs to know of the falls. A slice's odds go up by the luck's factor for each
// butter down, and down by it for each butter up, so only how far it leads the others matters. Nor
// does it matter which slice has which lead. That leaves few enough positions to look at them all.
import ./evidence { Odds }
import ./falls { Seen }
import ./toast { Landing, Luck }

// The six slices' leads over the least likely one, from the smallest up. A slice's place in that
// order is its rank.
pub type Position { leads: [Int; 6] }

pub const start = Position { leads: [0; 6] }

// The position after these falls, and each slice's rank in it. Tied slices share a rank.
pub fn of(seen: Seen) -> (Position, [Int; 6]) {
  var net_downs = [0; 6]
  for fall in seen.falls { net_downs[Int(fall.slice)] += step(fall.landing) }

  var ranks = [0; 6]
  for i, net in net_downs { ranks[i] = net_downs.count(other => other < net) }

  (arranged(net_downs), ranks)
}

pub fn Position.after(self, rank: Int, landing: Landing) -> Position {
  var leads = @leads
  leads[rank] += step(landing)
  arranged(leads)
}

pub fn Position.odds(self, luck: Luck) -> Odds {
  var weights = [1; 6]
  for rank, lead in @leads { weights[rank] = luck.factor.pow(lead) }

  Odds { weights }
}

// A key has the five upper leads as its digits, in base 64, which is more than a round's crumbs.
// The lowest slice's place is minus the rest, since a step up for it is a step down for them.
const places = [-0x1041041, 0x1000000, 0x40000, 0x1000, 0x40, 1]

expect places.sum() == 0 and Luck.all.all(luck => luck.crumbs < 64)

// A number that no other position has.
pub fn Position.key(self) -> Int {
  var key = 0
  for rank, lead in @leads { key += lead * places[rank] }

  key
}

// What a fall adds to the key. That's much quicker than making the next position to ask it.
pub fn Position.change_in_key(self, rank: Int, landing: Landing) -> Int {
  way = step(landing)

  // Of several tied slices, the one that moves is on that side of them, which keeps the order.
  var mover = rank
  while 0 <= mover + way < 6 and @leads[mover + way] == @leads[rank] { mover += way }

  way * places[mover]
}

table step(landing: Landing) -> Int {
  :butter_down => 1
  :butter_up   => -1
}

fn arranged(take counts: [Int; 6]) -> Position {
  counts.sort()
  least = counts[0]
  for edit count in counts { count -= least }

  Position { leads: counts }
}
