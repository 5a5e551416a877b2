// A line's latest pulses, and the speed that they suggest.

must only panic explicitly

import ./clock { Period, Ticks, longest_pulse, tick }
import ./ring { Ring }

// About twenty characters. A new guess at the speed is tried on these, so that the characters which
// gave the speed away aren't lost.
const pulses_kept = 128

// About five characters, so that the guess soon forgets a speed that's no longer in use.
const pulses_judged = 32

// A console whose bits are over this percentage of a line's can't have been read well by that line.
const much_slower_percent = 125

pub data Pulse { is_high: Bool, ticks: Ticks }

pub type History {
  ended: Ring<Ticks>,
  // The pulse that's still going on.
  pub readonly current: Pulse = Pulse { is_high: true, ticks: 0 },
  rest: Rest? = none,
}

// A quiet that followed characters which were read well at this period, and the quiet's age.
type Rest { period: Period, age: Size }

pub fn History.new() -> History { History { ended: Ring.new(pulses_kept, 0) } }

pub fn History.hold(edit self, ticks: Ticks) {
  @current.ticks = min(@current.ticks + ticks, longest_pulse)
}

// Ends the current pulse, and begins one of the other level.
pub fn History.flip(edit self) {
  if @ended.is_full() { _ = @ended.pop() }
  @ended.push(@current.ticks)
  @current = Pulse { is_high: not @current.is_high, ticks: 0 }
  if edit @rest is some(rest) { rest.age = min(rest.age + 1, pulses_kept) }
}

pub fn History.forget(edit self) { @ended.clear() }

// Notes that the current pulse is a quiet, after characters that were read well at this period.
pub fn History.note_rest(edit self, period: Period) { @rest = Rest { period, age: 0 } }

// How many of the pulses a console at this speed may have made. A much slower one can't have made
// those before a rest, and they'd look like noise ahead of its first words.
pub fn History.size_at(self, period: Period) -> Size {
  if @rest is some(rest) and 100 * period > much_slower_percent * rest.period {
    min(rest.age, @size())
  } else {
    @size()
  }
}

// How many pulses there are before the current one.
pub fn History.size(self) -> Size { @ended.size }

// Returns a pulse by its age, where 0 is the current one.
pub fn History.back(self, age: Size) -> Pulse {
  require age <= @size()

  if age == 0 { return @current }
  Pulse { is_high: @current.is_high == (age % 2 == 0), ticks: @ended.at(@ended.size - age) }
}

// Returns the better of two explanations for the latest pulses: the guess so far, or that the pulse
// which just ended was one bit long. About half of the pulses in serial traffic are, so the right
// one soon comes up. Taking the shortest pulse instead would be fooled by a single spike.
pub fn History.improve(self, guess: Period?) -> Period? {
  newest = if @size() > 0 { Period.of(@back(1).ticks * tick) } else { none }
  challenger = if newest is some(period) { @fit(period) } else { none }
  incumbent = if guess is some(period) { @fit(period) } else { none }
  if (challenger?.score else 0) > (incumbent?.score else 0) {
    challenger?.period
  } else {
    incumbent?.period
  }
}

// Whether the pulse that just ended is about as short as any of the last few, as a single bit is.
pub fn History.may_end_in_one_bit(self) -> Bool {
  for age in 2..=min(@size(), pulses_judged / 2) {
    if 3 * @back(age).ticks < 2 * @back(1).ticks { return false }
  }

  true
}

data Fit { period: Period, score: Int }

// One pulse gives only a rough period, so it's averaged over the others before it's scored.
fn History.fit(self, rough: Period) -> Fit? { @measure((try @measure(rough)).period) }

// Finds the pulses that last a whole number of bits, give or take a quarter, and averages them.
// Half of the real period would explain them all too, so shorter multiples score more.
fn History.measure(self, period: Period) -> Fit? {
  // Lengths in bits are in fixed point here, and the reciprocal saves a division for each pulse.
  one_bit = 1 << 40
  bits_per_tick = one_bit * tick / period

  var total_ticks = 0, total_bits = 0, score = 0
  for age in 0..min(@ended.size, pulses_judged) {
    ticks = @ended.at(@ended.size - 1 - age)
    length = ticks * bits_per_tick
    bits = (length + one_bit / 2) / one_bit
    if 1 <= bits <= 9 and (length - bits * one_bit).abs() <= one_bit / 4 {
      total_ticks += ticks
      total_bits += bits
      score += max(12 - 2 * bits, 1)
    }
  }

  if total_bits == 0 { return none }
  Fit { period: try Period.of(total_ticks * tick / total_bits), score }
}
