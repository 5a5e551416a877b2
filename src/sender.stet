// What one line's output does, told as plainly as it can be. The driver is proved to do the same.
//
// This has no wheel, no ring and no shifting, and it lays out its frames by `wire_level`. Keep it
// apart from the code, so that one slip can't change both.

import ./clock { tick }
import ./format { stop_bit, wire_level }
import ./listener { Timing }

pub spec data Sender {
  // The bytes that haven't begun, and how many of those there's room for.
  waiting: List<u8> = [],
  capacity: Int,
  // What's left of the character that's going out, starting with the bit that's on the pin.
  bits: List<Bool> = [],
  period: Int = 0,
  // How much longer that bit lasts, in whole ticks, and the fraction that's owed to the next.
  ticks_left: Int = 0,
  carry: Int = tick / 2,
}

pub spec fn Sender.is_high(self) -> Bool { @bits.first() else true }

pub spec fn Sender.room(self) -> Int { @capacity - @waiting.size }

// `timing` is what a new character would be sent with, or none if it has to wait.
pub spec fn Sender.after_tick(self, timing: Timing?) -> Sender {
  if @ticks_left > 1 { Sender { ..self, ticks_left: @ticks_left - 1 } } else { @after_bit(timing) }
}

pub spec fn Sender.after_bit(self, timing: Timing?) -> Sender {
  if @bits.size > 1 { return @holding(@bits[1..], @period) }
  if timing is some(next) and @waiting.first() is some(byte) {
    bits = range_list(0, stop_bit(next.format) + 1).map(bit => wire_level(next.format, byte, bit))
    return Sender { ..self, waiting: @waiting[1..] }.holding(bits, next.period)
  }

  Sender { ..self, bits: [], period: 0, ticks_left: 0 }
}

spec fn Sender.holding(self, bits: [Bool], period: Int) -> Sender {
  length = @carry + period
  Sender { ..self, bits, period, ticks_left: length / tick, carry: length % tick }
}
