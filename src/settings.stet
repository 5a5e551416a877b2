// A line's speed and format, as a person would name them.

must only panic explicitly

import ./clock { Period, tick }
import ./format { Format }

// How many times a second the timer ticks.
pub type TimerRate = Int where 1 <= it <= 1_000_000_000

// No bit is shorter than a tick.
pub type Baud = Int where 0 <= it <= 1_000_000_000

pub data Settings { baud: Int, format: Format }

pub Settings is Shown {
  fn text(self) -> Text { "{@baud} {@format.label}" }
}

const standard_speeds = [
  50, 75, 110, 150, 300, 600, 1200, 1800, 2400, 4800, 9600, 14_400, 19_200, 28_800, 38_400, 57_600,
  115_200, 230_400, 460_800, 921_600,
]

pub fn baud_of(period: Period, timer_rate: TimerRate) -> Baud {
  (timer_rate * tick + period / 2) / period
}

// Whether a measured speed is within 6% of one that it could be named for.
pub fn is_close_to(measured: Baud, baud: Baud) -> Bool { (measured - baud).abs() * 100 <= baud * 6 }

// Returns the standard speed that's within 6% of this one, or else the speed itself. That's only a
// name: the line is read and written at the speed that was measured.
pub fn named_baud(period: Period, timer_rate: TimerRate) -> Int {
  measured = baud_of(period, timer_rate)
  for standard in standard_speeds {
    if is_close_to(measured, standard) { return standard }
  }

  measured
}

expect named_baud(100 * tick, 1_000_000) == 9600
expect named_baud(8 * tick, 921_600) == 115_200
expect named_baud(32 * tick, 1_000_000) == 31_250
expect "{Settings { baud: 9600, format: :seven_even }}" == "9600 7E1"
