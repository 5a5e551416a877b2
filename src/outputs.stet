// The sixteen transmitters, and the one word that their levels are merged into.

must only panic explicitly

import ./alarms { Alarms }
import ./lines { Line, has_line, line_count, with_line }
import ./outgoing_break { OutgoingBreak }
import ./sender { Sender }
import ./timing { Timing }
import ./transmitter { Sending, Transmitter, has_more_bits, is_same_character }

pub type Outputs {
  transmitters: [Transmitter; line_count],
  alarms: Alarms = Alarms(),
  pub readonly levels: u16 = 0xffff,
}
  claim every line in 0..line_count { has_line(@levels, line) == @transmitters[line].is_high() }

pub spec fn Outputs.sender(self, line: Line, now: u64) -> Sender {
  @transmitters[line].sender((@alarm(line) else now) -% now)
}

// When the line next takes a step.
pub spec fn Outputs.alarm(self, line: Line) -> u64? { @alarms.time_of(line) }

pub spec fn Outputs.transmitter(self, line: Line) -> Transmitter { @transmitters[line] }

// Whether nothing about a line has changed.
pub spec fn Outputs.is_as(self, before: Outputs, line: Line) -> Bool {
  identical(@transmitters[line], before.transmitters[line]) and @alarm(line) == before.alarm(line)
}

// No character is going out unless one was, and an idle line is still idle.
pub spec fn Outputs.has_begun_nothing(self, before: Outputs, line: Line) -> Bool {
  (before.sending(line) is not none or @sending(line) is none)
    and (not before.is_idle(line) or @is_idle(line))
}

// A bit or a break that's going out has an alarm for its next step, and a byte or a break that
// could begin has one for the next tick. An idle line has no other.
pub spec fn Outputs.is_on_schedule(self, line: Line, has_settings: Bool, now: u64) -> Bool {
  is_idle = @is_idle(line)
  match @alarm(line) {
    some(time) => if is_idle { time == now +% 1 } else { time != now }
    none => is_idle and not @has_break(line) and (@queued(line) == 0 or not has_settings)
  }
}

pub spec fn Outputs.is_woken(self, before: Outputs, line: Line, now: u64) -> Bool {
  identical(@transmitters[line], before.transmitters[line])
    and @alarm(line) == if @is_idle(line) { some(now +% 1) } else { before.alarm(line) }
}

pub spec fn Outputs.has_stepped(
  self,
  before: Outputs,
  line: Line,
  timing: Timing?,
  now: u64,
) -> Bool {
  @sender(line, now) == before.transmitters[line].sender(1).after_bit(timing)
    and if @is_idle(line) {
      @alarm(line) == before.alarm(line)
        and not @has_break(line)
        and (timing is none or @queued(line) == 0)
    } else {
      @alarm(line) is some(time) and time != now
    }
}

pub fn Outputs.new(capacity: Size) -> Outputs {
  require capacity > 0
  claim every line in 0..line_count { result.is_idle(line) }

  Outputs { transmitters: [Transmitter(capacity); line_count] }
}

pub fn Outputs.sending(self, line: Line) -> Sending? { @transmitters[line].sending }

pub fn Outputs.is_idle(self, line: Line) -> Bool { @transmitters[line].is_idle() }

pub fn Outputs.has_break(self, line: Line) -> Bool {
  @transmitters[line].outgoing_break is not none
}

pub fn Outputs.queued(self, line: Line) -> Size { @transmitters[line].queue.size }

pub fn Outputs.enqueue(edit self, line: Line, bytes: [u8], now: u64) -> Size {
  claim every other in 0..line_count { @sending(other) == (old self).sending(other) }

  @wake(line, now)
  @transmitters[line].enqueue(bytes)
}

pub fn Outputs.discard(edit self, line: Line) -> Size {
  claim every other in 0..line_count { @sending(other) == (old self).sending(other) }

  @transmitters[line].discard()
}

pub fn Outputs.add_break(edit self, line: Line, outgoing: OutgoingBreak, now: u64) {
  proved require not @has_break(line) and outgoing.stage is :waiting
  claim every other in 0..line_count { @sending(other) == (old self).sending(other) }

  @wake(line, now)
  @transmitters[line].add_break(outgoing)
}

// Has an idle line look at what's waiting in the next tick.
pub fn Outputs.wake(edit self, line: Line, now: u64) {
  claim every other in 0..line_count { other == line or @is_as(old self, other) }
  claim @is_woken(old self, line, now)

  if @is_idle(line) { @alarms.set(line, now +% 1) }
}

// Returns the lines that need a `step` in this tick.
pub inline fn Outputs.take_due(edit self, now: u64) -> u16 {
  claim every other in 0..line_count { @sending(other) == (old self).sending(other) }

  @alarms.take_due(now)
}

// Moves a line on to its next bit, or the next part of its break.
pub fn Outputs.step(edit self, line: Line, timing: Timing?, now: u64) {
  claim every other in 0..line_count { other == line or @is_as(old self, other) }
  claim @has_stepped(old self, line, timing, now)
  claim carries_on((old self).sending(line), @sending(line))
  claim if timing is none { @has_begun_nothing(old self, line) }

  if @transmitters[line].step(timing) is some(ticks) { @alarms.set(line, now +% u64(ticks)) }
  @levels = with_line(@levels, line, @transmitters[line].is_high())
}

// A character that hadn't reached its stop bit is still going out, with the same speed and format.
pub spec fn carries_on(before: Sending?, after: Sending?) -> Bool {
  if before is some(was) and has_more_bits(was) {
    after is some(now) and is_same_character(was, now) and was.bit <= now.bit <= was.bit + 1
  } else {
    true
  }
}
