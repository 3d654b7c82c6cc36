// The bet that's being made. It outlasts a look at another screen, but isn't saved until it's
// placed.
import ../rules/bet { Bet }
import ../rules/spread { Percent, Spread }
import ../rules/toast { Slice }

var spread = Spread.even()

pub var is_open = false

pub live bet = @spread.bet()
pub live is_even = @spread.is_even()

pub fn open() { @is_open = true }

pub fn close() { @is_open = false }

pub fn set(slice: Slice, percent: Percent) { @spread.set(slice, percent) }

pub fn set_all(shares: Bet) { @spread = Spread.of(shares) }

pub fn even_out() { @spread = Spread.even() }

pub fn discard() {
  close()
  even_out()
}
