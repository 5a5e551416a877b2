// Notices frames that straddle two characters, and so measure the wrong speed.
//
// One spike can make a receiver take a data bit for a start bit, and a row, a number or a long word
// keeps it wrong. The console's pause between characters is then inside each frame, where part of a
// bit looks like another speed. Two other measures are still right: the time between frames, and
// the low pulses. Neither will do alone. The first takes in the pause when the receiver is in step,
// and a wire can make all of its lows too long.

must only panic explicitly

import ./clock { Period, longest_pulse, tick }
import ./format { Levels }
import ./receiver { Frame }

// Enough to average out the rounding to ticks, and fewer than the pace takes to believe a speed.
const frames_to_judge = 5

// The measures differ if they're apart by one part in this many.
const resolution = 200

// The falls inside one character are from two to nine bits apart.
type BitsApart = Int where 2 <= it <= 9

type Count = Int where 0 <= it <= frames_to_judge
type BitLength = Int where 0 <= it <= longest_pulse * tick

pub type Straddle {
  // Where each of the latest frames has had a fall, as they would at the real start bit.
  falls: Levels = 0,
  frames: Count = 0,
  // What those frames have measured: up to their last falls, from there on, and in their lows.
  inside: BitLength = 0,
  between: BitLength = 0,
  lows: BitLength = 0,
  is_astray: Bool = false,
}

pub fn Straddle.new() -> Straddle { Straddle {} }

// Takes each frame that's read. Returns a better speed than the frames' own, if they're astray.
pub fn Straddle.correct(edit self, frame: Frame, sent_at: Period) -> Period? {
  levels = frame.levels & 0x1ff
  falls = ~levels & (levels << 1) & 0x1ff
  @falls &= falls
  bits_between = BitsApart.of((frame.lead_in * tick + sent_at / 2) / sent_at)
  if @falls != 0 and frame.bits_to_last_fall > 0 and bits_between is some(bits) {
    @inside = averaged(@inside, frame.last_fall / frame.bits_to_last_fall)
    @between = averaged(@between, frame.lead_in * tick / bits)
    @lows = averaged(@lows, frame.low_time / (10 - levels.count_ones()))
    @frames = min(@frames + 1, frames_to_judge)
  } else {
    self = Straddle { falls, inside: sent_at, between: sent_at, lows: sent_at }
  }

  if @frames < frames_to_judge { return none }

  // It takes as much to undo this judgment as to make it, since a measure can be a whole tick out
  // for many frames in a row.
  margin = if @is_astray { -sent_at / resolution } else { sent_at / resolution }
  (between_off, lows_off) = ((@between - sent_at).abs(), (@lows - sent_at).abs())
  is_furthest_off = (@inside - sent_at).abs() > max(between_off, lows_off) + margin

  // A real change of speed would have taken the lows with it.
  @is_astray = is_furthest_off and (@inside - @lows).abs() > lows_off + margin
  if not @is_astray { return none }
  Period.of(if between_off < lows_off { @between } else { @lows })
}

fn averaged(average: BitLength, latest: BitLength) -> BitLength { (3 * average + latest) / 4 }
