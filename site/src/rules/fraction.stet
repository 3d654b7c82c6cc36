// Rounding, exact fractions and their means. A sum of floats depends on its order, and can fall
// just short of a half.
import big { Integer }

// Whether `whole` is the nearest whole number to this fraction, with halves going up.
pub spec fn is_nearest(whole: Int, numerator: Int, denominator: Int) -> Bool {
  -denominator < 2 * (whole * denominator - numerator) <= denominator
}

// Every figure that's rounded to the nearest point or percent is rounded here.
pub fn nearest(numerator: Int, denominator: Int) -> Int {
  require numerator >= 0 and denominator > 0
  claim is_nearest(result, numerator, denominator)

  (2 * numerator + denominator) / (2 * denominator)
}

pub data Fraction { numerator: Int, denominator: Int } where numerator >= 0 and denominator > 0

pub fn Fraction.new(numerator: Int, denominator: Int) -> Fraction {
  Fraction { numerator, denominator }
}

pub fn Fraction.rounded(self) -> Int {
  claim is_nearest(result, @numerator, @denominator)

  nearest(@numerator, @denominator)
}

// This is for drawing, and never for a figure that's shown.
pub fn Fraction.to_float(self) -> F64 { F64(@numerator) / F64(@denominator) }

// The parts add up to `sum_numerator` over `sum_denominator`.
spec fn sum_denominator(parts: [Fraction]) -> Int {
  claim result > 0

  last = parts.last() else return 1
  sum_denominator(parts[..parts.size - 1]) * last.denominator
}

spec fn sum_numerator(parts: [Fraction]) -> Int {
  claim result >= 0

  last = parts.last() else return 0
  earlier = parts[..parts.size - 1]
  sum_numerator(earlier) * last.denominator + sum_denominator(earlier) * last.numerator
}

// Whether the exact mean has this many whole thousandths.
spec fn has_thousandths(parts: [Fraction], count: Int) -> Bool {
  whole = parts.size * sum_denominator(parts)
  count * whole <= 1_000 * sum_numerator(parts) < (count + 1) * whole
}

// Whether `average` is shown as the nearest whole number to the exact mean, with halves going up.
pub spec fn shows_mean(average: Fraction, parts: [Fraction]) -> Bool {
  is_nearest(average.rounded(), sum_numerator(parts), parts.size * sum_denominator(parts))
}

// The exact mean is too long to keep, so this is rounded down to a thousandth. That takes it across
// no half, so it's shown just as the exact mean would be.
pub fn mean_to_a_thousandth(parts: [Fraction]) -> Fraction {
  require parts.size > 0
  claim result.denominator == 1_000 and has_thousandths(parts, result.numerator)
  claim shows_mean(result, parts)

  count = quick_thousandths(parts) else slow_thousandths(parts)

  // The whole of the mean's thousandth lies between the halves on either side of what's shown.
  spec whole = parts.size * sum_denominator(parts)
  spec shown = (count + 500) / 1_000
  prove (1_000 * shown - 500) * whole <= count * whole
  prove (count + 1) * whole <= (1_000 * shown + 500) * whole
  Fraction(count, 1_000)
}

// Each part loses less than a billionth here, so this settles all but the closest cases.
fn quick_thousandths(parts: [Fraction]) -> Int? {
  require parts.size > 0
  claim if result is some(count) { has_thousandths(parts, count) }

  var billionths = 0
  for done, part in parts {
    invariant billionths * sum_denominator(parts[..done])
      <= 1_000_000_000 * sum_numerator(parts[..done])
    invariant 1_000_000_000 * sum_numerator(parts[..done])
      <= (billionths + done) * sum_denominator(parts[..done])

    billionths += Int(i128(part.numerator) * 1_000_000_000 / part.denominator)
  }

  unit = 1_000_000 * parts.size
  count = billionths / unit
  if billionths + parts.size >= (count + 1) * unit { return none }

  // The exact sum lies between two bounds, and both are in the same thousandth of the mean.
  prove count * unit * sum_denominator(parts) <= billionths * sum_denominator(parts)
  prove (billionths + parts.size) * sum_denominator(parts)
    < (count + 1) * unit * sum_denominator(parts)
  count
}

// The numbers grow with each part, so 15,000 breakfasts would take seconds.
fn slow_thousandths(parts: [Fraction]) -> Int {
  require parts.size > 0
  claim has_thousandths(parts, result)

  var above = Integer.from_int(0), below = Integer.from_int(1)
  for done, part in parts {
    invariant above.value() == sum_numerator(parts[..done])
    invariant below.value() == sum_denominator(parts[..done])

    above = above.mul_int(part.denominator).add(below.mul_int(part.numerator))
    below = below.mul_int(part.denominator)
  }

  division =
    above.mul_int(1_000).div_rem_floor(below.mul_int(parts.size)) else panic("no denominator is 0")
  division.quotient.to_int() else panic("the mean is too big")
}
