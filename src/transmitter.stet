// The sending half of one line.

must only panic explicitly

import ./clock { tick }
import ./format { Levels }
import ./outgoing_break { BreakTicks, OutgoingBreak }
import ./ring { Ring }
import ./sender { Sender }
import ./timing { Timing }

pub type Transmitter {
  pub readonly queue: Ring<u8>,
  pub readonly sending: Sending? = none,
  pub readonly outgoing_break: OutgoingBreak? = none,
  // The part of a tick that's owed to the next bit, so that rounding doesn't add up.
  carry: Int = tick / 2,
} where 0 <= carry < tick
  claim if @sending is some(sending) { sending.bit < sending.timing.format.frame_bits }
  // A break and a character are never on the wire together.
  claim @sending is none or (@outgoing_break?.stage else :waiting) is :waiting

// The character that's on the wire. It has its own copy of the settings, which nothing can change.
// `bit` counts from the start bit.
pub data Sending { timing: Timing, levels: Levels, bit: Int } where 0 <= bit <= 10

// The transmitter doesn't count ticks, so it has to be told how many its bit has left.
pub spec fn Transmitter.sender(self, ticks_left: Int) -> Sender {
  between_characters = Sender {
    waiting: @queue.items(),
    capacity: @queue.capacity(),
    line_break: if @outgoing_break is some(outgoing) { outgoing.plainly() } else { none },
    ticks_left: if @is_idle() { 0 } else { ticks_left },
    carry: @carry,
  }

  sending = @sending else return between_characters
  Sender { ..between_characters, bits: bits_left(sending), period: sending.timing.period }
}

spec fn bits_left(sending: Sending) -> [Bool] {
  range_list(sending.bit, sending.timing.format.frame_bits)
    .map(bit => bit > 0 and (sending.levels >> (bit - 1)) & 1 == 1)
}

pub fn Transmitter.new(capacity: Size) -> Transmitter {
  require capacity > 0
  claim result.sending is none and result.sender(0) == Sender { capacity }

  Transmitter { queue: Ring.new(capacity, 0) }
}

// Queues as many of the bytes as there's room for, and returns how many that was.
pub fn Transmitter.enqueue(edit self, bytes: [u8]) -> Size {
  claim @sending == old @sending
  claim result == min(bytes.size, old @queue.capacity() - old @queue.size)
  claim @queue.items() == (old @queue).items() + bytes[..result]

  count = min(bytes.size, @queue.capacity() - @queue.size)
  for i in 0..count { @queue.push(bytes[i]) }

  count
}

// Drops the bytes that haven't begun to go out, and returns how many there were.
pub fn Transmitter.discard(edit self) -> Size {
  claim @sending == old @sending and @queue.size == 0 and result == old @queue.size

  count = @queue.size
  @queue.clear()
  count
}

// The break goes out at the first step that isn't partway through a character.
pub fn Transmitter.add_break(edit self, outgoing: OutgoingBreak) {
  proved require @outgoing_break is none and outgoing.stage is :waiting

  @outgoing_break = outgoing
}

// Neither a character nor a break is on the wire, though either may be waiting.
pub fn Transmitter.is_idle(self) -> Bool {
  @sending is none and (@outgoing_break?.stage else :waiting) is :waiting
}

pub fn Transmitter.is_high(self) -> Bool {
  claim result == @sender(0).is_high()

  sending = @sending else return @outgoing_break?.stage != :low
  sending.bit > 0 and (sending.levels >> (sending.bit - 1)) & 1 == 1
}

// Moves on to the next bit or the next part of a break, and returns how long that lasts, or none if
// the line is now idle.
// `timing` is what a new character would be sent with, or none if no speed has been adopted.
pub fn Transmitter.step(edit self, timing: Timing?) -> BreakTicks? {
  claim @sender(result else 0) == (old self).sender(1).after_bit(timing)
  claim if old @sending is some(was) and has_more_bits(was) {
    @sending is some(now)
      and is_same_character(was, now)
      and now.bit == was.bit + 1
      and identical(@queue, old @queue)
  } else if @outgoing_break is none and timing is some(current) and old @queue.size > 0 {
    @sending
        == Sending { timing: current, levels: current.format.encode((old @queue).at(0)), bit: 0 }
      and @queue.items() == (old @queue).items()[1..]
  } else {
    @sending is none and identical(@queue, old @queue)
  }

  claim if @sending is some(now) {
    result is some(ticks) and (ticks * tick - now.timing.period).abs() < tick
  } else {
    (result is none) == (@outgoing_break is none)
  }

  if @sending is some(sending) and sending.bit + 1 < sending.timing.format.frame_bits {
    @sending = Sending { ..sending, bit: sending.bit + 1 }
  } else {
    @sending = none
    if edit @outgoing_break is some(outgoing) {
      if outgoing.step(timing) is some(ticks) { return ticks }
      @outgoing_break = none
    }

    if timing is some(current) and @queue.size > 0 {
      @sending = Sending { timing: current, levels: current.format.encode(@queue.pop()), bit: 0 }
    }
  }

  length = @carry + (try @sending).timing.period
  @carry = length % tick
  length / tick
}

pub spec fn has_more_bits(sending: Sending) -> Bool {
  sending.bit < sending.timing.format.frame_bits - 1
}

pub spec fn is_same_character(was: Sending, now: Sending) -> Bool {
  now.timing == was.timing and now.levels == was.levels
}
