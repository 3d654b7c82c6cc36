import random
import ../helpers { down, up }
import ./round { Round }
import ./toast { Landing }

test "before any drop, the slices are equally suspect" {
  expect odds(Seen { luck: :sneaky }).weights == [1, 1, 1, 1, 1, 1]
}

test "butter down multiplies a slice's odds by the factor, and butter up divides them" {
  found = odds(Seen { luck: :sneaky, falls: [down(:bea), up(:dot), down(:bea)] })

  expect found.weights == [3, 27, 3, 1, 3, 3]
  expect found.chance(:bea) == 27.0 / 40.0
}

test "the history has the odds after each drop, and doesn't look ahead" {
  steps = history(Seen { luck: :faint, falls: [down(:alfie), up(:fred)] })

  expect steps.map(step => step.weights)
    == [[1, 1, 1, 1, 1, 1], [2, 1, 1, 1, 1, 1], [4, 2, 2, 2, 2, 1]]
}

test "the most one-sided round there can be still fits" {
  luck = each(Luck.blatant, Luck.sneaky, Luck.faint)
  fall = each(down(:edie), up(:edie))
  found = odds(Seen { luck, falls: List.filled(luck.crumbs, fall) })

  expect found.weights.max() == luck.factor.pow(luck.crumbs)
  expect found.weights.min() == 1
}

test "the order of the falls makes no difference" (luck: Luck, falls: List<Fall>) {
  paid_for = falls[..min(falls.size, luck.crumbs)]

  expect odds(Seen { luck, falls: paid_for }) == odds(Seen { luck, falls: paid_for.reversed() })
}

// This shares no formula with the code. It plays real rounds, and counts who turned out unlucky.
test "the odds come true in played rounds, even when each drop depends on the last" {
  var rng = random.new(7), culprits = [0; 6]
  wanted = [down(:alfie), up(:alfie), down(:bea)]
  for _ in 0..100_000 {
    unlucky = Slice.all[rng.below(6)]
    var round = Round(:sneaky, unlucky), next = 0
    for _ in 0..3 {
      round.drop(Slice.all[next], rng.below(60))
      if round.seen.falls.last()?.landing == Landing.butter_up { next += 1 }
    }

    if round.seen.falls == wanted { culprits[Int(unlucky)] += 1 }
  }

  found = odds(Seen { luck: :sneaky, falls: wanted })
  for slice in Slice.all {
    expect (F64(culprits[Int(slice)]) / F64(culprits.sum()) - found.chance(slice)).abs() < 0.02
  }
}
