import ./falls { Tally }

test "the same roll lands the unlucky slice butter down, and an ordinary one butter up" {
  var round = Round(:sneaky, :cyril)
  round.drop(:cyril, 1)
  round.drop(:bea, 1)
  round.drop(:cyril, 3)
  round.drop(:cyril, 4)

  expect round.seen.landings(:cyril) == [:butter_down, :butter_up, :butter_down]
  expect round.seen.tally(:cyril) == Tally { down: 2, up: 1 }
  expect round.seen.tally(:bea) == Tally { down: 0, up: 1 }
  expect round.seen.tally(:fred) == Tally { down: 0, up: 0 }
  expect round.seen.crumbs_left() == 20
}

test "a drop with no crumb to pay for it doesn't happen" {
  var round = Round(:blatant, :dot)
  for _ in 0..18 { round.drop(:dot, 0) }
  round.drop(:edie, 0)

  expect round.seen.crumbs_left() == 0
  expect round.seen.landings(:edie).is_empty()
}

test "the tallies add up to the crumbs spent" (luck: Luck, drops: List<(Slice, Roll)>) {
  var round = Round(luck, :alfie)
  for (slice, roll) in drops { round.drop(slice, roll) }

  tallies = Slice.all.map(slice => round.seen.tally(slice))
  expect tallies.sum(tally => tally.down + tally.up) == min(drops.size, luck.crumbs)
}
