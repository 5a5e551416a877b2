// A line's bit clock. A bit seldom lasts a whole number of timer ticks, so times are kept in fixed
// point, where `tick` is one tick.

must only panic explicitly

pub const tick = 1 << 16

// The shortest leaves room for a console at eight ticks a bit whose clock runs fast.
pub const shortest_period = 7 * tick
pub const longest_period = (1 << 20) * tick

// How long one bit lasts.
pub type Period = Int where shortest_period <= it <= longest_period

// Longer than any frame, so a pulse that outlasts this can be treated as if it were this long.
pub const longest_pulse = 1 << 24

pub type Ticks = Int where 0 <= it <= longest_pulse

// The clock follows a console to within one part in this many of the speed that it was set to.
pub const reach = 12

pub type BitClock { pub readonly nominal: Period, pub readonly period: Period }
  // No traffic, however wrong, can drag the clock to a speed that was never adopted.
  claim (@period - @nominal).abs() <= @nominal / reach

pub fn BitClock.new(period: Period) -> BitClock { BitClock { nominal: period, period } }

// Moves the period toward a measurement: that some bits, from a start edge, took `elapsed`. This is
// a least-squares step, so a longer span counts for more, and the last ten or so frames decide.
pub fn BitClock.follow(edit self, bits: Int, elapsed: Int) {
  require 0 <= bits <= 10 and 0 <= elapsed <= longest_pulse * tick
  claim @nominal == old @nominal

  error = elapsed - bits * @period
  @steer(@period + error * bits / 256)
}

// Sets the period, or comes as close to it as the clock can reach.
pub fn BitClock.steer(edit self, period: Int) {
  claim @nominal == old @nominal

  slack = @nominal / reach
  lowest = max(@nominal - slack, shortest_period)
  highest = min(@nominal + slack, longest_period)
  @period = period.clamp(lowest, highest)
}
