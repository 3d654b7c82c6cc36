// A bet while it's being made. The player sets some shares, and the other slices split what's left,
// so the bet adds up to 100 at every moment.
import ./bet { Bet }
import ./toast { Slice, slice_count }

pub type Percent = Int where 0 <= it <= 100

data Pin { slice: Slice, percent: Percent }

// The shares that were asked for, newest first.
pub type Spread { pins: List<Pin> } where pins.size < slice_count
  claim every later in 0..@pins.size {
    every earlier in 0..later { @pins[earlier].slice != @pins[later].slice }
  }

pub fn Spread.even() -> Spread { Spread { pins: [] } }

// The spread that's left by setting all six shares, from the biggest to the smallest, and from
// Alfie to Fred among equals. The first to be set is free again by the end.
pub fn Spread.of(bet: Bet) -> Spread {
  claim result.bet() == bet
  claim never panics

  // The sort is stable, so equal shares stay in the slices' order.
  order = Slice.all.sorted_by(slice => -bet.on(slice))
  pins = List.filled_by(slice_count - 1, age => {
    slice = order[slice_count - 1 - age]
    Pin { slice, percent: bet.on(slice) }
  })

  spread = Spread { pins }
  proof five_shares_fix_the_sixth(spread, bet)
  spread
}

proof fn five_shares_fix_the_sixth(spread: Spread, bet: Bet) {
  require spread.pins.size == slice_count - 1
  require every pin in spread.pins { pin.percent == bet.on(pin.slice) }
  claim spread.bet() == bet

  prove spread.pins.sum(pin => pin.percent) <= 100
  prove every pin in spread.pins { spread.bet().on(pin.slice) == bet.on(pin.slice) }
}

pub fn Spread.is_even(self) -> Bool { @pins.is_empty() }

// One slice always has to be free to take what's left, so a sixth pin frees the oldest.
pub fn Spread.set(edit self, slice: Slice, percent: Percent) {
  // The share that was just set is the share that's bet, whatever was set before.
  claim @bet().on(slice) == percent

  // Of the other pins, only the oldest of five can be lost.
  claim every age, pin in old @pins {
    pin.slice == slice or age == slice_count - 2 or @pins.has(pin)
  }

  var pins = @pins.filter(pin => pin.slice != slice)
  pins.insert(0, Pin { slice, percent })
  pins.truncate(slice_count - 1)
  @pins = pins
}

// If more than 100 was asked for, the oldest pins give way. They remember what they asked for, so
// dragging a share too far and back again disturbs nothing.
pub fn Spread.bet(self) -> Bet {
  // No way of moving the shares can give a bet that doesn't add up to 100.
  claim never panics
  claim if @pins.first() is some(newest) { result.on(newest.slice) == newest.percent }

  // A slice never gets more than was asked for it.
  claim every pin in @pins { result.on(pin.slice) <= pin.percent }

  // While there's room for them all, every pin gets just what it asked for.
  claim if @pins.sum(pin => pin.percent) <= 100 {
    every pin in @pins { result.on(pin.slice) == pin.percent }
  }

  var shares = [0; 6], left = 100
  for done, pin in @pins {
    invariant left >= 0 and shares.all(share => share >= 0) and shares.sum() + left == 100
    invariant if @pins[..done].sum(it => it.percent) <= 100 {
      left == 100 - @pins[..done].sum(it => it.percent)
        and every it in @pins[..done] { shares[Int(it.slice)] == it.percent }
    }

    share = min(pin.percent, left)
    shares[Int(pin.slice)] += share
    left -= share
  }

  free = Slice.all.filter(slice => not @pins.any(pin => pin.slice == slice))
  for turn in 0..left {
    invariant shares.all(share => share >= 0) and shares.sum() + left - turn == 100

    shares[Int(free[turn % free.size])] += 1
  }

  Bet { shares }
}

fn spread_of(moves: [(Slice, Percent)]) -> Spread {
  var spread = Spread.even()
  for (slice, percent) in moves { spread.set(slice, percent) }

  spread
}

test "slices that haven't been set split what's left" {
  expect Spread.even().bet().shares == [17, 17, 17, 17, 16, 16]
  expect spread_of([(:cyril, 60), (:fred, 20)]).bet().shares == [5, 5, 60, 5, 5, 20]
}

test "the oldest share gives way, and comes back when there's room again" {
  expect spread_of([(:alfie, 50), (:bea, 30), (:dot, 40)]).bet().shares == [30, 30, 0, 40, 0, 0]
  expect spread_of([(:alfie, 50), (:bea, 100), (:bea, 10)]).bet().shares == [50, 10, 10, 10, 10, 10]
}

test "any bet can be made by setting each share once" (
  earlier: List<(Slice, Percent)>,
  wanted: List<(Slice, Percent)>,
) {
  target = spread_of(wanted).bet()
  var spread = spread_of(earlier)
  for slice in Slice.all { spread.set(slice, target.on(slice)) }

  expect spread.bet() == target
}

test "the share that was just set is what was asked for" (
  earlier: List<(Slice, Percent)>,
  slice: Slice,
  percent: Percent,
) {
  expect spread_of(earlier + [(slice, percent)]).bet().on(slice) == percent
}

test "a whole bet is spread as if by hand, from the biggest share down and then from Alfie on" (
  earlier: List<(Slice, Percent)>,
  wanted: List<(Slice, Percent)>,
) {
  target = spread_of(wanted).bet()
  var by_hand = spread_of(earlier)
  for percent in reverse 0..=100 {
    for slice in Slice.all {
      if target.on(slice) == percent { by_hand.set(slice, percent) }
    }
  }

  expect Spread.of(target) == by_hand and by_hand.bet() == target
}
