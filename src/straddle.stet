// Notices frames that straddle two characters, and so measure the wrong speed.
//
// One spike can make a receiver take a data bit for a start bit, and a row, a number or a long word
// keeps it wrong. The console's pause between characters is then inside each frame, where part of a
// bit looks like another speed. Two other measures are still right: the time between frames, and
// the low pulses. Neither will do alone. The first takes in the pause when the receiver is in step,
// and a wire can make all of its lows too long.

must only panic explicitly

import ./clock { Period, longest_pulse, tick }
import ./format { Levels }
import ./receiver { Frame }
import ./shape { falls_in, low_bits_in }

// Enough to average out the rounding to ticks, and fewer than the pace takes to believe a speed.
const frames_to_judge = 5

// The measures differ if they're apart by one part in this many.
const resolution = 200

// Each edge is timed to a tick. If characters come a whole number of ticks apart, no average
// removes that, so a span may be this far out without showing anything.
const rounding = tick * 3 / 5

// The frames' own measure has to be this far out before they're judged to be out of step, or real
// drift would be held back at the fastest speeds.
const own_rounding = tick * 2 / 5

type Count = Int where 0 <= it <= frames_to_judge
type BitLength = Int where 0 <= it <= longest_pulse * tick
type Bits = Int where 1 <= it <= 10

// How many bits each of a frame's three measures spans: from its start edge to its last fall, from
// the fall before it to its start edge, and in its low pulses.
data Spans { inside: Bits, between: Bits, lows: Bits }

// The length of a bit by each of those measures, averaged over the latest frames.
data Measures { inside: BitLength = 0, between: BitLength = 0, lows: BitLength = 0 }

pub type Straddle {
  // Where all of the latest frames have had a fall, as they would at the real start bit.
  shared_falls: Levels = 0,
  frames: Count = 0,
  measures: Measures = Measures {},
  pub readonly is_out_of_step: Bool = false,
}

pub fn Straddle.new() -> Straddle { Straddle {} }

// Takes each frame that's read. If the frames are out of step, returns a better speed than theirs.
pub fn Straddle.correct(edit self, frame: Frame, is_valid: Bool, sent_at: Period) -> Period? {
  falls = falls_in(frame.levels)
  @shared_falls &= falls
  if is_valid and @shared_falls != 0 and spans_of(frame, sent_at) is some(spans) {
    @measures.add(frame, spans)
    @frames = min(@frames + 1, frames_to_judge)
    return if @frames == frames_to_judge { @judge(spans, sent_at) } else { none }
  }

  self = Straddle {
    shared_falls: falls,
    measures: Measures { inside: sent_at, between: sent_at, lows: sent_at },
  }

  none
}

// Returns none if the frame can't have begun partway through a character.
fn spans_of(frame: Frame, sent_at: Period) -> Spans? {
  between = (frame.lead_in * tick + sent_at / 2) / sent_at

  // The falls inside one character are from two to nine bits apart.
  if frame.bits_to_last_fall == 0 or not (2 <= between <= 9) { return none }
  Spans { inside: frame.bits_to_last_fall, between, lows: low_bits_in(frame.levels) }
}

fn Measures.add(edit self, frame: Frame, spans: Spans) {
  @inside = averaged(@inside, frame.last_fall / spans.inside)
  @between = averaged(@between, frame.lead_in * tick / spans.between)
  @lows = averaged(@lows, frame.low_time / spans.lows)
}

// Decides whether the frames are out of step, and if so returns the speed to follow instead.
fn Straddle.judge(edit self, spans: Spans, sent_at: Period) -> Period? {
  // Each of these is how far a measure is from the speed that's sent at.
  allowance = if @is_out_of_step { 0 } else { own_rounding / spans.inside }
  inside_off = beyond(@measures.inside - sent_at, allowance)
  between_off = beyond(@measures.between - sent_at, rounding / spans.between)
  lows_off = beyond(@measures.lows - sent_at, rounding / spans.lows)

  // A real change of speed would have taken the other two measures with it, and the lows above all.
  @is_out_of_step = @exceeds(inside_off, max(between_off.abs(), lows_off.abs()), sent_at)
    and @exceeds(inside_off - lows_off, lows_off, sent_at)
  if not @is_out_of_step { return none }

  // Either of those may be wrong alone, so this believes the one that has moved less.
  Period.of(sent_at + if between_off.abs() < lows_off.abs() { between_off } else { lows_off })
}

type Difference = Int where -2 * longest_pulse * tick <= it <= 2 * longest_pulse * tick

// Whether one difference is larger than another. The margin favors the judgment that stands, so it
// takes as much to undo that as to make it, and rounding can't turn it back and forth.
fn Straddle.exceeds(self, one: Difference, other: Difference, sent_at: Period) -> Bool {
  margin = sent_at / resolution
  one.abs() > if @is_out_of_step { other.abs() - margin } else { other.abs() + margin }
}

// The part of a difference that's beyond an allowance.
fn beyond(difference: Int, allowance: Size) -> Int {
  difference - difference.clamp(-allowance, allowance)
}

// Moves an average a quarter of the way to the latest measurement.
fn averaged(average: BitLength, latest: BitLength) -> BitLength { (3 * average + latest) / 4 }
