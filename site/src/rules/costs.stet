// Where a breakfast fell short of best play, and the account that leads from par to its score.
import ./best_play { Move, Plan, Prices }
import ./breakfast { Breakfast }
import ./confidence
import ./falls { Seen }
import ./fraction { is_nearest, nearest }
import ./honesty { expected_payout }
import ./toast { Slice }

// A breakfast whose biggest cost is under this was close to best play.
const noticeable = 50

// A tie for the biggest cost goes to the earliest of these.
pub table Cause | label: Str {
  slices        | "Your choice of slices"
  going_on      | "Going on too long"
  stopping      | "Stopping too soon"
  bet           | "Your bet"
}

pub data Costs { points: [Int; 4] } where points.all(cost => cost >= 0)

pub fn Costs.of(self, cause: Cause) -> Int { @points[Int(cause)] }

pub fn Costs.total(self) -> Int {
  claim result == @of(:slices) + @of(:going_on) + @of(:stopping) + @of(:bet)

  @points.sum()
}

// This is none if the play was close to best.
pub fn Costs.biggest(self) -> Cause? {
  claim (result is none) == @points.all(cost => cost < 50)
  claim if result is some(biggest) {
    every other: Cause {
      @of(other) < @of(biggest) or (@of(other) == @of(biggest) and Int(other) >= Int(biggest))
    }
  }

  var biggest = Cause.slices
  for cause in Cause.all {
    if @of(cause) > @of(biggest) { biggest = cause }
  }

  if @of(biggest) < noticeable { none } else { biggest }
}

// A move that was made, and what each move would have cost just before it.
pub data Turn { move: Move, prices: Prices }

pub fn Turn.cost(self) -> Int {
  claim result >= 0 and (result == 0) == @prices.best_moves().has(@move)

  @prices.of(@move)
}

pub fn Turn.cause(self) -> Cause {
  if @move == :stop { return :stopping }
  if @prices.of(:stop) > 0 { :slices } else { :going_on }
}

// The move that came after `count` drops. The last is the stop.
fn turn(plan: Plan, seen: Seen, count: Int) -> Turn {
  move = if seen.falls.get(count) is some(fall) { Move.drop(fall.slice) } else { Move.stop }
  Turn { move, prices: plan.prices(seen.after(count)) }
}

pub fn turns(plan: Plan, seen: Seen) -> List<Turn> {
  claim result.size == seen.falls.size + 1 and result[seen.falls.size].move == :stop
  claim every count, fall in seen.falls { result[count].move == :drop(fall.slice) }
  claim every count, it in result { identical(it.prices, plan.prices(seen.after(count))) }

  List.filled_by(seen.falls.size + 1, count => turn(plan, seen, count))
}

pub fn of(plan: Plan, breakfast: Breakfast) -> Costs {
  spec moves = turns(plan, breakfast.seen)
  claim result.of(:slices)
    == moves.sum(it => if it.move != :stop and it.prices.of(:stop) != 0 { it.cost() } else { 0 })
  claim result.of(:going_on)
    == moves.sum(it => if it.move != :stop and it.prices.of(:stop) == 0 { it.cost() } else { 0 })
  claim result.of(:stopping) == moves.sum(it => if it.move == :stop { it.cost() } else { 0 })
  claim result.of(:bet) == confidence.cost_of_bet(breakfast)

  made = turns(plan, breakfast.seen)
  points = [
    due_to(made, :slices),
    due_to(made, :going_on),
    due_to(made, :stopping),
    confidence.cost_of_bet(breakfast),
  ]
  Costs { points }
}

fn due_to(made: [Turn], cause: Cause) -> Int {
  made.sum(it => if it.cause() == cause { it.cost() } else { 0 })
}

pub data Account { par: Int, costs: Costs, luck_of_the_slice: Int, luck_of_the_falls: Int }

pub fn Account.luck(self) -> Int { @luck_of_the_slice + @luck_of_the_falls }

pub fn account(plan: Plan, breakfast: Breakfast) -> Account {
  claim result.par - result.costs.points.sum() + result.luck_of_the_slice + result.luck_of_the_falls
    == breakfast.score()
  claim result.par == plan.par() and result.costs == of(plan, breakfast)

  (par, costs) = (plan.par(), of(plan, breakfast))
  luck = breakfast.score() - (par - costs.total())
  bet = breakfast.bet
  luck_of_the_slice = bet.payout(breakfast.unlucky) - expected_payout(bet, breakfast.odds())
  Account { par, costs, luck_of_the_slice, luck_of_the_falls: luck - luck_of_the_slice }
}

// Take two rounds that are alike up to a move. It's judged the same in both, however it landed and
// whatever came after it.
pub proof fn hindsight_sways_no_move(plan: Plan, one: Seen, other: Seen, count: Int) {
  require 0 <= count <= one.falls.size and count <= other.falls.size
  require one.luck == other.luck and one.falls[..count] == other.falls[..count]
  require one.falls.get(count)?.slice == other.falls.get(count)?.slice

  claim if turns(plan, one) returns these and turns(plan, other) returns those {
    identical(these[count], those[count])
  }
}

pub proof fn who_it_was_sways_no_cost(plan: Plan, breakfast: Breakfast, unlucky: Slice) {
  claim of(plan, Breakfast { ..breakfast, unlucky }) == of(plan, breakfast)
}

pub fn average(all: [Costs]) -> Costs? {
  claim (result is none) == all.is_empty()
  claim if result is some(mean) {
    every cause: Cause {
      is_nearest(mean.of(cause), all.sum(it => it.of(cause)), all.size)
    }
  }

  if all.is_empty() { return none }
  var points = [0; 4]
  for cause in Cause.all {
    points[Int(cause)] = nearest(all.sum(it => it.of(cause)), all.size)
  }

  Costs { points }
}

// The average total cost of a breakfast, lately and before that.
pub data Trend { last_ten: Int, ten_before: Int }

pub fn trend(all: [Costs]) -> Trend? {
  claim (result is none) == (all.size < 20)
  claim if result is some(found) {
    spec end = all.size
    is_nearest(found.last_ten, all[end - 10..].sum(it => it.total()), 10)
      and is_nearest(found.ten_before, all[end - 20..end - 10].sum(it => it.total()), 10)
  }

  if all.size < 20 { return none }
  Trend {
    last_ten: nearest(all[all.size - 10..].sum(it => it.total()), 10),
    ten_before: nearest(all[all.size - 20..all.size - 10].sum(it => it.total()), 10),
  }
}
