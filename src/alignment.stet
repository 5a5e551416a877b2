// Finds a real start bit.
//
// Joining a stream that has no pauses, a receiver takes any falling edge for a start bit, and text
// can keep it wrong for hundreds of characters. So this follows every place in a frame that the
// line could be at, and drops each one whose stop bit turns out low, until the rest agree.

must only panic explicitly

import ./clock { Period, tick }
import ./history { Pulse }

// For frames of ten bits and of eleven, bit n says that n bits may have gone by. Bit 0 is idle.
pub type Alignment { ten: u16 = 0x3ff, eleven: u16 = 0x7ff }

pub fn Alignment.new() -> Alignment { Alignment {} }

pub fn Alignment.observe(edit self, pulse: Pulse, period: Period) {
  // More than a frame of one level tells nothing new.
  bits = min((pulse.ticks * tick + period / 2) / period, 11)
  for _ in 0..bits { self = @after(pulse.is_high) }

  // A break, noise or the wrong speed can rule out every place.
  if @ten | @eleven == 0 { self = Alignment() }
}

// Whether a low bit that came now could only be a start bit.
pub fn Alignment.expects_start(self) -> Bool {
  next = @after(is_high: false)
  next.ten | next.eleven == 0b10
}

fn Alignment.after(self, is_high: Bool) -> Alignment {
  Alignment {
    ten: advanced(@ten, is_high, stop_bit: 1 << 9),
    eleven: advanced(@eleven, is_high, stop_bit: 1 << 10),
  }
}

fn advanced(places: u16, is_high: Bool, stop_bit: u16) -> u16 {
  require 2 <= stop_bit <= 1 << 10

  in_frame = (places & (stop_bit - 2)) << 1
  if is_high { in_frame | u16(places & (stop_bit | 1) != 0) } else { in_frame | (places & 1) << 1 }
}
