// Best play, which is worked out backward from the last crumb, and what any other move costs.
import ./breakfast { crumb_points }
import ./evidence { Odds }
import ./falls { Seen }
import ./fraction { nearest }
import ./honesty
import ./position { Position }
import ./toast { Landing, Luck, Slice }

pub type Move = drop(Slice) | stop

// What each move would cost at one point in a round. With no crumbs left, there are no drops.
pub type Prices { stop: Int, drops: List<Int> }
  claim @drops.size == 0 or @drops.size == 6
  // No move costs less than nothing, and there's always one that costs nothing.
  claim @stop >= 0 and @drops.all(cost => cost >= 0)
  claim @stop == 0 or @drops.has(0)

pub fn Prices.of(self, move: Move) -> Int {
  claim result >= 0

  match move {
    :drop(slice) => @drops[Int(slice)]
    :stop => @stop
  }
}

// Every move that can be made and costs nothing, with the drops first.
pub fn Prices.best_moves(self) -> List<Move> {
  claim not result.is_empty()
  claim result.has(:stop) == (@of(:stop) == 0)
  claim every slice: Slice {
    result.has(:drop(slice)) == (not @drops.is_empty() and @of(:drop(slice)) == 0)
  }

  var best = List<Move>()
  for i, cost in @drops {
    invariant not best.has(:stop) and every slice: Slice {
      best.has(:drop(slice)) == (Int(slice) < i and @drops[Int(slice)] == 0)
    }

    if cost == 0 { best.push(:drop(Slice.all[i])) }
  }

  if @stop == 0 { best.push(:stop) }
  best
}

// Best play at one level of luck. Positions are numbered in the order that drops first reach them.
pub type Plan {
  pub readonly luck: Luck,
  // A position's number, by its key.
  numbers: Map<Int, Int>,
  // What the cat's bet pays on average in each position.
  payouts: List<F64>,
  // A position has six drops, by rank, unless only the last crumb reaches it. Each drop has a
  // chance, and two positions that it leads to, butter down first. They're in flat lists, since
  // half a million records are slow in a browser.
  chances_of_down: List<F64>,
  leads_to: List<i32>,
  // Best play's average score, by the crumbs left and then by position.
  averages: List<List<F64>>,
}

// This looks at every position, which is about 100,000 at faint luck. So make it once, and keep it.
pub fn Plan.new(luck: Luck) -> Plan {
  var plan = Plan {
    luck,
    numbers: Map(),
    payouts: [],
    chances_of_down: [],
    leads_to: [],
    averages: [],
  }

  reached = plan.explore()
  for crumbs in 0..=luck.crumbs {
    averages = List.filled_by(reached[luck.crumbs - crumbs], at => plan.best_average(at, crumbs))
    plan.averages.push(averages)
  }

  plan
}

// Returns how many positions are in reach of no drops, of one drop, and so on.
fn Plan.explore(edit self) -> List<Int> {
  var found: List<Position> = [position.start], reached = List<Int>()
  @numbers[position.start.key()] = 0
  for drops in 0..=@luck.crumbs {
    reached.push(found.size)
    for at in @payouts.size..found.size {
      from = copy found[at]
      odds = from.odds(@luck)
      @payouts.push(cats_average_payout(odds))
      if drops < @luck.crumbs { @add_drops(from, odds, edit found) }
    }
  }

  reached
}

// Adds each drop from this position, and numbers the positions that are new.
fn Plan.add_drops(edit self, from: Position, odds: Odds, edit found: List<Position>) {
  key = from.key()
  for rank in 0..6 {
    @chances_of_down.push(chance_of_down(@luck, odds.chance(Slice.all[rank])))
    for landing in Landing.all {
      number = copy @numbers.get_or_insert(key + from.change_in_key(rank, landing), found.size)
      if number == found.size { found.push(from.after(rank, landing)) }
      @leads_to.push(i32(number))
    }
  }
}

fn chance_of_down(luck: Luck, chance_unlucky: F64) -> F64 {
  times = chance_unlucky * F64(luck.times(true, :butter_down))
    + (1.0 - chance_unlucky) * F64(luck.times(false, :butter_down))
  times / F64(luck.out_of())
}

// Unlike the figure that's shown for a bet, this isn't rounded.
fn cats_average_payout(odds: Odds) -> F64 {
  bet = honesty.honest_bet(odds)
  Slice.all.sum(slice => odds.chance(slice) * F64(bet.payout(slice)))
}

fn Plan.average_of_stopping(self, at: Int, crumbs: Int) -> F64 {
  @payouts[at] + F64(crumb_points * crumbs)
}

fn Plan.average_of_dropping(self, at: Int, rank: Int, crumbs: Int) -> F64 {
  drop = 6 * at + rank
  later = @averages[crumbs - 1]
  chance = @chances_of_down[drop]
  chance * later[@leads_to[2 * drop]] + (1.0 - chance) * later[@leads_to[2 * drop + 1]]
}

fn Plan.best_average(self, at: Int, crumbs: Int) -> F64 {
  var best = @average_of_stopping(at, crumbs)
  if crumbs == 0 { return best }
  for rank in 0..6 { best = max(best, @average_of_dropping(at, rank, crumbs)) }

  best
}

pub fn Plan.par(self) -> Int { nearest(in_billionths(@averages[@luck.crumbs][0]), billion) }

// It's given only what has been seen, so it can't go by how a drop will land, or by who it is.
pub fn Plan.prices(self, seen: Seen) -> Prices {
  require seen.luck == @luck

  // The cat never names a drop that can't be paid for.
  claim result.drops.is_empty() == (seen.falls.size == seen.luck.crumbs)

  (found, ranks) = position.of(seen)
  at = @numbers.get(found.key()) else panic("the plan has every position")
  crumbs = seen.crumbs_left()
  stop = in_billionths(@average_of_stopping(at, crumbs))
  if crumbs == 0 { return Prices { stop: 0, drops: [] } }

  drops = ranks.map(rank => in_billionths(@average_of_dropping(at, rank, crumbs)))
  best = max(stop, drops.max() else panic("there are always six slices"))
  Prices {
    stop: nearest(best - stop, billion),
    drops: drops.map(it => nearest(best - it, billion)),
  }
}

// Averages are compared in billionths of a point. That's coarse enough to lose the floats' error,
// so a cost of exactly 85.5 goes up, and fine enough to tell every other cost from a half.
const billion = 1_000_000_000

fn in_billionths(points: F64) -> Int {
  (points * F64(billion)).round().to_int() else panic("not a score")
}
