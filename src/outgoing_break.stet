// The timing of a break that a line sends: one long low, and then a frame of high.

must only panic explicitly

import ./clock { tick }
import ./sender { Break, Level }
import ./settings { TimerRate }
import ./timing { Timing }

const longest_break = 10_000

pub type Milliseconds = Int where 1 <= it <= longest_break

pub type BreakError = length_out_of_range(Int) | break_not_over | no_settings

pub BreakError is Shown {
  fn text(self) -> Text {
    match self {
      :length_out_of_range(length) => "a break lasts from 1 to {longest_break} ms, not {length}"
      :break_not_over => "the line's last break isn't over"
      :no_settings => "a line can't send a break until it has settings"
    }
  }
}

// Up to ten seconds of the fastest timer, which is far more than `Ticks` can hold.
pub type BreakTicks = Int where 0 <= it <= 10_000_000_000

pub type Stage = waiting | low | high

pub type OutgoingBreak {
  // The length that was asked for.
  pub readonly length: BreakTicks,
  // The line's latest settings, so that a break that has begun can finish if they're forgotten.
  pub readonly timing: Timing,
  pub readonly stage: Stage = :waiting,
  // How long the pin will have been at this stage's level by the next step.
  pub readonly held: BreakTicks = 0,
}
  claim if @stage is :waiting { @held == 0 } else { @held >= ticks_for(@stage, @length, @timing) }

pub spec fn OutgoingBreak.plainly(self) -> Break {
  match @stage {
    :waiting => :asked(@length)
    :low => :low(Level { ticks: @held, timing: @timing })
    :high => :high(Level { ticks: @held, timing: @timing })
  }
}

pub fn OutgoingBreak.new(
  milliseconds: Milliseconds,
  timer_rate: TimerRate,
  timing: Timing,
) -> OutgoingBreak {
  OutgoingBreak { length: (milliseconds * timer_rate).ceil_div(1000), timing }
}

// Returns how long to hold the pin before the next step, or none if the break is over. `timing` is
// what the line sends with now. If its frames have grown since the last step, the stage goes on.
pub fn OutgoingBreak.step(edit self, timing: Timing?) -> BreakTicks? {
  if @stage is :waiting and timing is none { return none }
  @timing = timing else @timing
  if @stage is :waiting { @stage = :low }
  if @stage is :low and @held >= ticks_for(:low, @length, @timing) {
    @stage = :high
    @held = 0
  }

  due = ticks_for(@stage, @length, @timing)
  if @held >= due { return none }
  due - replace(edit @held, due)
}

fn ticks_for(stage: Stage, length: BreakTicks, timing: Timing) -> BreakTicks {
  frame = timing.format.frame_bits * timing.period
  match stage {
    :waiting => 0
    :low => max(length, (2 * frame + tick / 2) / tick)
    :high => (frame + tick / 2) / tick
  }
}
