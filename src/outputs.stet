// The sixteen transmitters, and the one word that their levels are merged into.

must only panic explicitly

import ./alarms { Alarms }
import ./lines { Line, has_line, line_count, with_line }
import ./listener { Timing }
import ./transmitter { Sending, Transmitter, has_more_bits, is_same_character }

pub type Outputs {
  transmitters: [Transmitter; line_count],
  alarms: Alarms = Alarms(),
  pub readonly levels: u16 = 0xffff,
}
  claim every line in 0..line_count { has_line(@levels, line) == @transmitters[line].is_high() }

pub fn Outputs.new(capacity: Size) -> Outputs {
  require capacity > 0
  claim every line in 0..line_count { result.sending(line) is none }

  Outputs { transmitters: [Transmitter(capacity); line_count] }
}

pub fn Outputs.sending(self, line: Line) -> Sending? { @transmitters[line].sending }

pub fn Outputs.queued(self, line: Line) -> Size { @transmitters[line].queue.size }

pub fn Outputs.enqueue(edit self, line: Line, bytes: [u8], now: u64) -> Size {
  claim every other in 0..line_count { @sending(other) == (old self).sending(other) }

  @wake(line, now)
  @transmitters[line].enqueue(bytes)
}

pub fn Outputs.discard(edit self, line: Line) -> Size {
  claim every other in 0..line_count { @sending(other) == (old self).sending(other) }

  @transmitters[line].discard()
}

// Has an idle line look at its queue in the next tick.
pub fn Outputs.wake(edit self, line: Line, now: u64) {
  claim every other in 0..line_count { @sending(other) == (old self).sending(other) }

  if @sending(line) is none { @alarms.set(line, now +% 1) }
}

// Returns the lines that need a `step` in this tick.
pub inline fn Outputs.take_due(edit self, now: u64) -> u16 {
  claim every other in 0..line_count { @sending(other) == (old self).sending(other) }

  @alarms.take_due(now)
}

// Moves a line on to its next bit.
pub fn Outputs.step(edit self, line: Line, timing: Timing?, now: u64) {
  claim every other in 0..line_count {
    other == line or @sending(other) == (old self).sending(other)
  }

  claim carries_on((old self).sending(line), @sending(line))
  claim if timing is none and (old self).sending(line) is none { @sending(line) is none }

  if @transmitters[line].step(timing) is some(ticks) { @alarms.set(line, now +% u64(ticks)) }
  @levels = with_line(@levels, line, @transmitters[line].is_high())
}

// A character that hadn't reached its stop bit is still going out, with the same speed and format.
pub spec fn carries_on(before: Sending?, after: Sending?) -> Bool {
  if before is some(was) and has_more_bits(was) {
    after is some(now) and is_same_character(was, now) and was.bit <= now.bit <= was.bit + 1
  } else {
    true
  }
}
