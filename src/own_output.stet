// Tells a line's own output from a console, by when its output pin has lately fallen.
//
// An input that picks up the output falls the same number of ticks after each of its falls. A
// console has a clock of its own, so even its echo soon comes a tick earlier or later.

must only panic explicitly

import ./history { Pulse }
import ./lines { Line, has_line, line_count, take_line }

// Bit n is set if the output fell n ticks ago.
pub type Ages = u64

// A frame is the line's own if one delay explains all of its low pulses.
pub type OwnOutput {
  // The output's falls, as they were when the input last fell.
  ages_at_fall: Ages = 0,
  // The delays at which the output would explain every low pulse since the last frame.
  delays: Ages = 0,
}

pub fn OwnOutput.new() -> OwnOutput { OwnOutput {} }

// Takes each pulse of the input that has won the vote, with the output's falls as it ends.
pub fn OwnOutput.end_pulse(edit self, pulse: Pulse, fall_ages: Ages) {
  // A fall counts only once its low has won the vote too, so that a spike's doesn't.
  if pulse.is_high { @ages_at_fall = fall_ages } else { @delays &= @ages_at_fall }
}

// Returns whether the frame that has just been read was the line's own.
pub fn OwnOutput.end_frame(edit self) -> Bool { replace(edit @delays, ~0) != 0 }

// One pin's falls, as they were at some time.
pub data Falls { ages: Ages = 0, time: u64 = 0 }

pub fn Falls.ages_at(self, now: u64) -> Ages {
  elapsed = now -% @time
  if elapsed < 64 { @ages <<% elapsed } else { 0 }
}

pub fn Falls.after_fall(self, now: u64) -> Falls { Falls { ages: @ages_at(now) | 1, time: now } }

// Notes a fall on each of these lines.
pub fn note_falls(edit falls: [Falls; line_count], fallen: u16, now: u64) {
  claim every line in 0..line_count { has_noted(falls, old falls, line, fallen, now) }

  var left = fallen
  while left != 0 {
    decreases left
    invariant left & ~fallen == 0
    invariant every line in 0..line_count { has_noted(falls, old falls, line, fallen & ~left, now) }

    line = take_line(edit left)
    falls[line] = falls[line].after_fall(now)
  }
}

spec fn has_noted(
  falls: [Falls; line_count],
  before: [Falls; line_count],
  line: Line,
  fallen: u16,
  now: u64,
) -> Bool {
  falls[line] == if has_line(fallen, line) { before[line].after_fall(now) } else { before[line] }
}
