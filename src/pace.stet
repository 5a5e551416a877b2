// The speed that a line sends at.
//
// The receiver's clock follows any frame that looks right, and a floating input makes many of
// those, though seldom several in a row. So a measurement is believed only in the middle of a long
// run of them, where it comes neither from noise that's ending nor from noise that has just begun.

must only panic explicitly

import ./clock { Period }

// A measurement is believed once it ends one stretch of this many valid, well-timed characters, and
// a second stretch has followed it.
const stretch = 8
pub const long_run = 2 * stretch

// A console can't read what's off by much more than one part in this many.
pub const tolerance = 24

pub type Length = Int where 0 <= it <= long_run

pub type Pace {
  pub readonly period: Period,
  // What the clock measured after each character of the run, oldest first.
  run: [Period; long_run],
  pub readonly length: Length,
}

// The characters that a speed was found from are the first stretch of a run.
pub fn Pace.new(period: Period) -> Pace {
  claim result.period == period and result.length == stretch

  Pace { period, run: [period; long_run], length: stretch }
}

// The last measurement that no bad frame has taken back.
pub fn Pace.latest(self) -> Period {
  if @length > 0 { @run[@length - 1] } else { @period }
}

// Whether a console at this speed can read what the line sends.
pub fn Pace.is_understood_at(self, period: Period) -> Bool {
  (period - @period).abs() <= @period / tolerance
}

// Takes what the clock measures after one more character that counts.
pub fn Pace.extend_run(edit self, measured: Period) {
  claim @length == min(old @length + 1, long_run) and @latest() == measured
  claim every i in 0..@length - 1 { @run[i] == (old @run)[i + Int(old @length == long_run)] }
  claim @length == long_run or @period == old @period

  // A few stray characters can't move the speed alone, whether they're the latest or not.
  claim is_between(old @period, @period, measured)
  claim is_between(old @period, @period, @run[stretch - 1])

  if @length < long_run {
    @length += 1
  } else {
    for i in 1..long_run { @run[i - 1] = @run[i] }
  }

  @run[@length - 1] = measured
  if @length == long_run {
    @period = @run[stretch - 1].clamp(min(@period, measured), max(@period, measured))
  }
}

// Takes back the run's last character. Light noise spoils the timing of too many for a real console
// to make a long run without any.
pub fn Pace.shorten_run(edit self) {
  claim @period == old @period and @run == old @run and @length == max(old @length - 1, 0)

  @length = max(@length - 1, 0)
}

pub fn Pace.end_run(edit self) {
  claim @period == old @period and @length == 0

  @length = 0
}

pub spec fn is_between(from: Period, period: Period, to: Period) -> Bool {
  from <= period <= to or to <= period <= from
}
