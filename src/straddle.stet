// Notices frames that straddle two characters, and so measure the wrong speed.
//
// One spike can make a receiver take a data bit for a start bit, and a row, a number or a long word
// keeps it wrong. The console's pause between characters is then inside each frame, where part of a
// bit looks like another speed. Two other measures are still right: the time between frames, and
// the low pulses. Neither will do alone. The first takes in the pause when the receiver is in step,
// and a wire can make all of its lows too long.

must only panic explicitly

import ./clock { Period, longest_pulse, tick }
import ./format { Levels }
import ./receiver { Frame }
import ./shape { falls_in, low_bits_in }

// Enough to average out the rounding to ticks, and fewer than the pace takes to believe a speed.
const frames_to_judge = 5

// The measures differ if they're apart by one part in this many.
const resolution = 200

// Each edge is timed to a tick. If characters come a whole number of ticks apart, no average
// removes that, so a span may be this far out without showing anything.
const rounding = tick * 3 / 5

// The frames' own measure has to be this far out before they're judged to be out of step, or real
// drift would be held back at the fastest speeds.
const own_rounding = tick * 2 / 5

type Count = Int where 0 <= it <= frames_to_judge
type BitLength = Int where 0 <= it <= longest_pulse * tick

pub type Straddle {
  // Where each of the latest frames has had a fall, as they would at the real start bit.
  falls: Levels = 0,
  frames: Count = 0,
  // What those frames have measured: up to their last falls, from there on, and in their lows.
  inside: BitLength = 0,
  between: BitLength = 0,
  lows: BitLength = 0,
  pub readonly is_out_of_step: Bool = false,
}

pub fn Straddle.new() -> Straddle { Straddle {} }

// Takes each frame that's read. Returns a better speed than the frames' own, if they're out of
// step.
pub fn Straddle.correct(edit self, frame: Frame, is_valid: Bool, sent_at: Period) -> Period? {
  falls = falls_in(frame.levels)
  @falls &= falls
  bits_between = (frame.lead_in * tick + sent_at / 2) / sent_at

  // The falls inside one character are from two to nine bits apart.
  if not is_valid or @falls == 0 or frame.bits_to_last_fall == 0 or not (2 <= bits_between <= 9) {
    self = Straddle { falls, inside: sent_at, between: sent_at, lows: sent_at }
    return none
  }

  low_bits = low_bits_in(frame.levels)
  @inside = averaged(@inside, frame.last_fall / frame.bits_to_last_fall)
  @between = averaged(@between, frame.lead_in * tick / bits_between)
  @lows = averaged(@lows, frame.low_time / low_bits)
  @frames = min(@frames + 1, frames_to_judge)
  if @frames < frames_to_judge { return none }

  // Each of these is how far a measure is from the speed that's sent at.
  allowance = if @is_out_of_step { 0 } else { own_rounding / frame.bits_to_last_fall }
  inside_off = beyond(@inside - sent_at, allowance)
  between_off = beyond(@between - sent_at, rounding / bits_between)
  lows_off = beyond(@lows - sent_at, rounding / low_bits)

  // It takes as much to undo this judgment as to make it. A real change of speed would have taken
  // the lows with it.
  margin = if @is_out_of_step { -sent_at / resolution } else { sent_at / resolution }
  @is_out_of_step = inside_off.abs() > max(between_off.abs(), lows_off.abs()) + margin
    and (inside_off - lows_off).abs() > lows_off.abs() + margin
  if not @is_out_of_step { return none }
  Period.of(sent_at + if between_off.abs() < lows_off.abs() { between_off } else { lows_off })
}

// The part of a difference that's beyond an allowance.
fn beyond(difference: Int, allowance: Size) -> Int {
  difference - difference.clamp(-allowance, allowance)
}

fn averaged(average: BitLength, latest: BitLength) -> BitLength { (3 * average + latest) / 4 }
