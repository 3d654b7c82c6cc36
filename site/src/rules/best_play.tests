import random
import ../helpers { down, up }
import ./falls { Fall }

fn drops_of(slices: [Slice]) -> List<Move> { slices.map(slice => Move.drop(slice)) }

test "par, and the cost of stopping at once, at each level of luck" {
  (luck, par, cost) =
    each((Luck.blatant, 9_757, 3_024), (Luck.sneaky, 9_688, 2_656), (Luck.faint, 9_051, 1_418))
  plan = Plan(luck)
  prices = plan.prices(Seen { luck })

  expect plan.par() == par and prices.of(:stop) == cost
  expect prices.best_moves() == drops_of(Slice.all)
}

test "best play leaves a slice that lands up, and stays with one that lands down five times" {
  plan = Plan(:sneaky)

  expect plan.prices(Seen { luck: :sneaky, falls: [up(:bea)] }).best_moves()
    == drops_of([:alfie, :cyril, :dot, :edie, :fred])
  for count in 1..=7 {
    best = plan.prices(Seen { luck: :sneaky, falls: List.filled(count, down(:bea)) }).best_moves()
    expect best == [if count < 5 { Move.drop(:bea) } else { Move.stop }]
  }
}

// What follows is a slow model of best play as README.md defines it, in whole numbers, so it's
// exact. A slice's weight is the number of equally likely ways that the falls could come about if
// it were the unlucky one. An average is kept multiplied by the number of ways that the round can
// end.
data Model { luck: Luck, known: Map<([Int; 6], Int), i128> = Map() }

fn Model.weights_after(self, weights: [Int; 6], fall: Fall) -> [Int; 6] {
  var after = weights
  for i, slice in Slice.all {
    if (slice == fall.slice) == (fall.landing == :butter_down) { after[i] *= @luck.factor }
  }

  after
}

fn Model.weights(self, falls: [Fall]) -> [Int; 6] {
  var weights = [1; 6]
  for fall in falls { weights = @weights_after(weights, fall) }

  weights
}

fn Model.endings(self, crumbs: Int) -> i128 { (@luck.factor + 1).pow(crumbs) }

fn Model.after_move(edit self, weights: [Int; 6], crumbs: Int, move: Move) -> i128 {
  match move {
    :stop => {
      bet = honesty.honest_bet(Odds { weights })
      scores = Slice.all.sum(slice => weights[Int(slice)] * (bet.payout(slice) + 50 * crumbs))
      @endings(crumbs) * scores
    }
    :drop(slice) => {
      if_down = @best(@weights_after(weights, down(slice)), crumbs - 1)
      if_down + @best(@weights_after(weights, up(slice)), crumbs - 1)
    }
  }
}

fn moves_with(crumbs: Int) -> List<Move> {
  if crumbs == 0 { [Move.stop] } else { drops_of(Slice.all) + [Move.stop] }
}

// The weights in their lowest terms and in order, and what they were divided by.
fn reduced(weights: [Int; 6]) -> ([Int; 6], Int) {
  var lowest = weights
  lowest.sort()
  scale = lowest[0]
  for edit weight in lowest { weight /= scale }

  (lowest, scale)
}

fn Model.best(edit self, weights: [Int; 6], crumbs: Int) -> i128 {
  (lowest, scale) = reduced(weights)
  if @known.get((lowest, crumbs)) is some(best) { return best * scale }

  var best = i128(0)
  for move in moves_with(crumbs) { best = max(best, @after_move(lowest, crumbs, move)) }

  @known[(lowest, crumbs)] = best
  best * scale
}

fn expect_exact_prices(plan: Plan, edit model: Model, seen: Seen) {
  (weights, crumbs) = (model.weights(seen.falls), seen.luck.crumbs - seen.falls.size)
  ways = model.endings(crumbs) * weights.sum()
  best = model.best(weights, crumbs)
  prices = plan.prices(seen)
  var free = List<Move>()
  for move in moves_with(crumbs) {
    cost = Int((2 * (best - model.after_move(weights, crumbs, move)) + ways) / (2 * ways))
    expect prices.of(move) == cost
    if cost == 0 { free.push(move) }
  }

  expect prices.best_moves() == free
}

// Takes one route to each position, for each number of crumbs that it can be reached with.
fn expect_exact_from(
  plan: Plan,
  edit model: Model,
  edit seen: Seen,
  edit done: Set<([Int; 6], Int)>,
) {
  expect_exact_prices(plan, edit model, seen)
  if seen.crumbs_left() == 0 { return }

  weights = model.weights(seen.falls)
  for fall in Slice.all.flat_map(slice => [down(slice), up(slice)]) {
    next = (reduced(model.weights_after(weights, fall)).0, seen.falls.size + 1)
    if done.has(next) { continue }
    done.add(next)
    seen.falls.push(fall)
    expect_exact_from(plan, edit model, edit seen, edit done)
    _ = seen.falls.pop()
  }
}

// At faint luck, this meets one cost of exactly 85.5, and others just 0.00000002 short of a half.
test "every cost in every position is the exact one, to the nearest point" {
  set_time_limit(5m)
  (luck, count) = each((Luck.blatant, 10_492), (Luck.sneaky, 40_795), (Luck.faint, 312_277))
  plan = Plan(luck)
  var model = Model { luck }, seen = Seen { luck }, done = Set<([Int; 6], Int)>()
  expect_exact_from(plan, edit model, edit seen, edit done)
  expect done.size + 1 == count

  // These come by other routes, with the slices in any order.
  var rng = random.new(3)
  for _ in 0..200 {
    seen.falls.clear()
    for _ in 0..luck.crumbs {
      seen.falls.push(Fall { slice: Slice.all[rng.below(6)], landing: Landing.all[rng.below(2)] })
      expect_exact_prices(plan, edit model, seen)
    }
  }
}
