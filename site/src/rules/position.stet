// All that best play needs to know of the falls. A slice's odds go up by the luck's factor for each
// butter down, and down by it for each butter up, so only how far it leads the others matters. Nor
// does it matter which slice has which lead. That leaves few enough positions to look at them all.
import ./evidence { Odds }
import ./falls { Seen }
import ./toast { Landing, Luck }

// The six slices' leads over the least likely one, from the smallest up. A slice's place in that
// order is its rank.
pub type Position { leads: [Int; 6] }

pub const level = Position { leads: [0; 6] }

// The position after these falls, and each slice's rank in it. Level slices share a rank.
pub fn of(seen: Seen) -> (Position, [Int; 6]) {
  var net_downs = [0; 6]
  for fall in seen.falls { net_downs[Int(fall.slice)] += step(fall.landing) }

  var ranks = [0; 6]
  for i, net in net_downs { ranks[i] = net_downs.count(other => other < net) }

  (arranged(net_downs), ranks)
}

pub fn Position.after(self, rank: Int, landing: Landing) -> Position {
  var leads = @leads
  leads[rank] += step(landing)
  arranged(leads)
}

pub fn Position.odds(self, luck: Luck) -> Odds {
  var weights = [1; 6]
  for rank, lead in @leads { weights[rank] = luck.factor.pow(lead) }

  Odds { weights }
}

// A number that no other position has, since a lead is never more than a round's crumbs.
pub fn Position.key(self, luck: Luck) -> Int {
  var key = 0
  for lead in @leads { key = key * (luck.crumbs + 1) + lead }

  key
}

table step(landing: Landing) -> Int {
  :butter_down => 1
  :butter_up   => -1
}

fn arranged(take counts: [Int; 6]) -> Position {
  counts.sort()
  least = counts[0]
  for edit count in counts { count -= least }

  Position { leads: counts }
}
