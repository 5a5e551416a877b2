// What one line's output does, told as plainly as it can be. The driver is proved to do the same.
//
// This has no wheel, no ring and no shifting, and it lays out its frames by `wire_level`. Keep it
// apart from the code, so that one slip can't change both.

import ./clock { tick }
import ./format { stop_bit, wire_level }
import ./timing { Timing }

pub spec data Sender {
  // The bytes that haven't begun, and how many of those there's room for.
  waiting: List<u8> = [],
  capacity: Int,
  // What's left of the character that's going out, starting with the bit that's on the pin.
  bits: List<Bool> = [],
  period: Int = 0,
  // A break that isn't over.
  line_break: Break? = none,
  // How much longer the pin is held, in whole ticks, and the fraction that's owed to the next bit.
  ticks_left: Int = 0,
  carry: Int = tick / 2,
}

pub spec type Break = asked(Int) | low(Level) | high(Level)

// How many ticks one of a break's levels lasts in all, and the settings that it was timed by.
pub spec data Level { ticks: Int, timing: Timing }

pub spec fn Sender.is_high(self) -> Bool {
  @line_break is not some(:low(_)) and (@bits.first() else true)
}

pub spec fn Sender.room(self) -> Int { @capacity - @waiting.size }

// `timing` is what a new character would be sent with, or none if it has to wait.
pub spec fn Sender.after_tick(self, timing: Timing?) -> Sender {
  if @ticks_left > 1 { Sender { ..self, ticks_left: @ticks_left - 1 } } else { @after_bit(timing) }
}

pub spec fn Sender.after_bit(self, timing: Timing?) -> Sender {
  if @bits.size > 1 { return @holding(@bits[1..], @period) }
  match @line_break {
    some(:asked(ticks)) => if timing is some(next) {
      low = Level { ticks: max(ticks, ticks_in(2, next)), timing: next }
      return @breaking(:low(low), low.ticks)
    }
    some(:low(was)) => {
      next = timing else was.timing
      low = Level { ticks: ticks_in(2, next), timing: next }
      if was.ticks < low.ticks { return @breaking(:low(low), low.ticks - was.ticks) }
      high = Level { ticks: ticks_in(1, next), timing: next }
      return @breaking(:high(high), high.ticks)
    }
    some(:high(was)) => {
      next = timing else was.timing
      high = Level { ticks: ticks_in(1, next), timing: next }
      if was.ticks < high.ticks { return @breaking(:high(high), high.ticks - was.ticks) }
    }
    none => {}
  }

  Sender { ..self, line_break: none }.beginning_character(timing)
}

spec fn Sender.beginning_character(self, timing: Timing?) -> Sender {
  if timing is some(next) and @waiting.first() is some(byte) {
    bits = range_list(0, stop_bit(next.format) + 1).map(bit => wire_level(next.format, byte, bit))
    return Sender { ..self, waiting: @waiting[1..] }.holding(bits, next.period)
  }

  Sender { ..self, bits: [], period: 0, ticks_left: 0 }
}

spec fn Sender.holding(self, bits: [Bool], period: Int) -> Sender {
  length = @carry + period
  Sender { ..self, bits, period, ticks_left: length / tick, carry: length % tick }
}

spec fn Sender.breaking(self, line_break: Break, ticks_left: Int) -> Sender {
  Sender { ..self, bits: [], period: 0, line_break, ticks_left }
}

// How long some frames last, to the nearest tick.
pub spec fn ticks_in(frames: Int, timing: Timing) -> Int {
  (frames * (stop_bit(timing.format) + 1) * timing.period + tick / 2) / tick
}
