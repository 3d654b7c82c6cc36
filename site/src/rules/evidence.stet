// What the falls say about which slice is the unlucky one. It's Bayes' rule, in whole numbers.
import ./falls { Fall, Seen }
import ./fraction { is_nearest, nearest }
import ./toast { Luck, Slice }

// The heaviest weight that a round can reach is 3 to the 24th, which is about a quarter of this.
const max_weight = 1 << 40

// A belief about which slice is unlucky. A slice's chance is its weight over the total.
pub data Odds { weights: [Int; 6] }
  where weights.all(weight => 0 <= weight <= max_weight) and weights.sum() > 0

pub fn Odds.weight(self, slice: Slice) -> Int { @weights[Int(slice)] }

pub fn Odds.total(self) -> Int { @weights.sum() }

pub fn Odds.chance(self, slice: Slice) -> F64 { F64(@weight(slice)) / F64(@total()) }

// A slice's chance, to the nearest percent.
pub fn Odds.percent(self, slice: Slice) -> Int {
  claim is_nearest(result, 100 * @weight(slice), @total())

  nearest(100 * @weight(slice), @total())
}

// Of all the equally likely ways that these drops could have gone if `suspect` were the unlucky
// slice, this many give the landings that were seen.
pub spec fn ways(luck: Luck, falls: [Fall], suspect: Slice) -> Int {
  last = falls.last() else return 1
  ways(luck, falls[..falls.size - 1], suspect) * luck.times(last.slice == suspect, last.landing)
}

// Every slice starts as likely as the rest, so its weight is just how well it explains the falls.
pub fn odds(seen: Seen) -> Odds {
  claim every suspect: Slice {
    result.weight(suspect) == ways(seen.luck, seen.falls, suspect)
  }

  // A run of luck can always mislead, so the evidence never rules a slice out.
  claim every suspect: Slice { result.weight(suspect) > 0 }

  claim never panics

  var weights = [1; 6]
  for suspect in Slice.all { weights[Int(suspect)] = likelihood(seen, suspect) }

  Odds { weights }
}

fn likelihood(seen: Seen, suspect: Slice) -> Int {
  claim result == ways(seen.luck, seen.falls, suspect) and 0 < result <= max_weight

  var product = 1
  for count, fall in seen.falls {
    invariant product == ways(seen.luck, seen.falls[..count], suspect)
    invariant 0 < product <= seen.luck.factor.pow(count)

    product *= seen.luck.times(fall.slice == suspect, fall.landing)
  }

  product
}

// The odds before any drop, and then after each one.
pub fn history(seen: Seen) -> List<Odds> {
  claim result.size == seen.falls.size + 1
  claim every count in 0..result.size {
    every suspect: Slice {
      result[count].weight(suspect) == ways(seen.luck, seen.falls[..count], suspect)
    }
  }

  List.filled_by(seen.falls.size + 1, count => odds(seen.after(count)))
}
