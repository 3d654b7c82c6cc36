test nearest {
  0, 7     => 0
  49, 100  => 0
  1, 2     => 1
  5, 2     => 3
  251, 100 => 3
}

test "a mean that's a hair from a half falls on the right side of it" {
  // The first two add up to 75, give or take less than a float can hold.
  huge = 6 << 40
  for (nudge, nearest) in [(-1, 37), (0, 38), (1, 38)] {
    parts = [Fraction(25 * huge + 1, huge), Fraction(50 * (huge + nudge) - 1, huge + nudge)]
    expect mean_to_a_thousandth(parts).rounded() == nearest
      and mean_to_a_thousandth(parts.reversed()) == mean_to_a_thousandth(parts)
  }
}

test "a mean doesn't depend on the order" (first: (u8, u8), rest: List<(u8, u8)>, turn: u8) {
  parts = ([first] + rest).map(((above, below)) => Fraction(above, Int(below) + 1))
  at = turn % parts.size

  expect mean_to_a_thousandth(parts[at..] + parts[..at].reversed()) == mean_to_a_thousandth(parts)
}
