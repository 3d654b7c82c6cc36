import ../helpers { all_butter_up, bea_seven_times, nearly_best, no_drops, one_drop_each, played }
import ./toast { Luck }

fn turns_of(breakfast: Breakfast) -> List<Turn> { turns(Plan(breakfast.seen.luck), breakfast.seen) }

fn move_costs(breakfast: Breakfast) -> List<Int> { turns_of(breakfast).map(it => it.cost()) }

fn best_moves(breakfast: Breakfast) -> List<List<Move>> {
  turns_of(breakfast).map(it => it.prices.best_moves())
}

// `luck` is from which slice it was, and then from the falls.
fn expect_account(breakfast: Breakfast, points: [Int; 4], luck: (Int, Int), score: Int) {
  found = account(Plan(breakfast.seen.luck), breakfast)

  expect found.costs.points == points
  expect (found.luck_of_the_slice, found.luck_of_the_falls) == luck
  expect breakfast.score() == score and found.par - found.costs.total() + found.luck() == score
}

test "never dropping is stopping too soon" {
  expect_account(no_drops(), [0, 0, 2_656, 0], (33, 1), 7_066)
}

test "leaving the likeliest slice is a poor choice of slices, whoever it was" {
  expect move_costs(one_drop_each()) == [0, 11, 13, 15, 17, 13, 1_594]
  expect best_moves(one_drop_each())[1..].all(best => best == [Move.drop(:alfie)])
  expect_account(one_drop_each(), [69, 0, 1_594, 148], (2_714, 69), 10_660)
  expect_account(one_drop_each(unlucky: :fred), [69, 0, 1_594, 148], (-4_886, 69), 3_060)
}

test "dropping when it was best to stop is going on too long, however it lands" {
  expect move_costs(bea_seven_times()) == [0, 0, 0, 0, 0, 6, 50, 0]
  expect best_moves(bea_seven_times())[5..].all(best => best == [Move.stop])
  expect_account(bea_seven_times(), [0, 56, 0, 0], (23, 1_195), 10_850)
  expect move_costs(bea_seven_times(ups: 1))[5..7] == [6, 50]
  expect move_costs(bea_seven_times(ups: 2))[5..] == [6, 0, 663]
}

test "one poor drop is still close to best play" {
  expect move_costs(nearly_best()) == [0, 43, 0, 0, 0, 0, 2]
  expect best_moves(nearly_best())[1] == Slice.all[1..].map(slice => Move.drop(slice))
  expect_account(nearly_best(), [43, 0, 2, 1], (156, 733), 10_600)
}

test "best play can spend every crumb and learn nothing" {
  expect move_costs(all_butter_up()) == List.filled(37, 0)
  expect best_moves(all_butter_up())[36] == [Move.stop]
  expect_account(all_butter_up(), [0, 0, 0, 0], (33, -3_218), 5_866)
}

test "the biggest cost is the earliest of a tie, and needs 50 points by itself" {
  expect Costs { points: [49, 49, 49, 49] }.biggest() is none
  expect Costs { points: [0, 50, 50, 50] }.biggest() == Cause.going_on
  expect Costs { points: [70, 0, 0, 70] }.biggest() == Cause.slices
  expect Costs { points: [70, 0, 0, 71] }.biggest() == Cause.bet
}

// Best play loses nothing on average, so if par or a cost were biased, the falls' luck would be
// too.
test "over many breakfasts with a real die, the luck of the falls evens out" {
  plans = Luck.all.map(luck => Plan(luck))
  breakfasts = played(6_000, boldness: 2).breakfasts
  luck = breakfasts.sum(it => account(plans[Int(it.seen.luck)], it).luck_of_the_falls)

  // That's about three standard errors.
  expect (luck / breakfasts.size).abs() < 32
}

test "averages round halves up, and a trend rounds the totals and not their parts" {
  (low, high) = (Costs { points: [0, 1, 2, 49] }, Costs { points: [1, 2, 2, 50] })
  expect average([low, high]) == Costs { points: [1, 2, 2, 50] }
  expect average([low, low, high]) == Costs { points: [0, 1, 2, 49] }

  // The totals are 52 and 55, so these tens average 52.6 and 53.5.
  twenty = List.filled(8, low) + List.filled(7, high) + List.filled(5, low)
  expect trend(twenty) == Trend { last_ten: 54, ten_before: 53 } and trend(twenty[1..]) is none
}
