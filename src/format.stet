// How a byte is laid out on the wire.

must only panic explicitly

// The names give the data bits, the parity and the stop bits. A second stop bit looks like an idle
// line, so it needs no format of its own.
pub table Format | label: Str | frame_bits: Int {
  eight_none     | "8N1"      | 10
  seven_even     | "7E1"      | 10
  seven_odd      | "7O1"      | 10
  eight_even     | "8E1"      | 11
  eight_odd      | "8O1"      | 11
}

// The ten levels that follow a start bit, with the earliest in bit 0. A format with a frame of ten
// bits ignores the last, which may be the next character's start bit.
pub type Levels = u16 where it < 1 << 10

// What one frame turned out to be. A damaged character has the data bits as they were read.
pub type Character = byte(u8) | parity_error(u8) | framing_error(u8) | line_break

// The level of each bit of a frame, as any UART has it: a low start bit, the data from its lowest
// bit up, any parity bit, and a high stop bit. It shares nothing with `encode` and `decode`, which
// could agree with each other and both be wrong.
pub spec fn wire_level(format: Format, byte: u8, bit: Int) -> Bool {
  data_bits = if format is :seven_even | :seven_odd { 7 } else { 8 }
  has_odd_data = (if data_bits == 7 { byte % 128 } else { byte }).count_ones() % 2 == 1
  if bit <= 0 { return false }
  if bit <= data_bits { return (byte >> (bit - 1)) & 1 == 1 }
  if bit > data_bits + 1 { return true }
  match format {
    :eight_none => true
    :seven_even | :eight_even => has_odd_data
    :seven_odd | :eight_odd => not has_odd_data
  }
}

// The bit of a frame that's its stop bit, where the start bit is 0.
pub spec fn stop_bit(format: Format) -> Int {
  if format is :eight_even | :eight_odd { 10 } else { 9 }
}

claim every format: Format { format.frame_bits == stop_bit(format) + 1 }

// Returns the levels that carry a byte. A format with seven data bits leaves out the top bit.
internal fn Format.encode(self, byte: u8) -> Levels {
  claim @decode(result) == :byte(byte & @data_mask())
  claim every i in 0..10 { ((result >> i) & 1 == 1) == wire_level(self, byte, i + 1) }

  data = u16(byte & @data_mask())
  parity = u16(data.count_ones() & 1)
  match self {
    :eight_none => 0x300 | data
    :seven_even => 0x300 | parity << 7 | data
    :seven_odd => 0x300 | (parity ^ 1) << 7 | data
    :eight_even => 0x200 | parity << 8 | data
    :eight_odd => 0x200 | (parity ^ 1) << 8 | data
  }
}

internal fn Format.decode(self, levels: Levels) -> Character {
  // Only a frame that a UART would send for that byte is taken for it.
  claim if result is :byte(byte) {
    every i in 0..stop_bit(self) { ((levels >> i) & 1 == 1) == wire_level(self, byte, i + 1) }
  }

  // A break is a frame that's low all through its stop bit.
  claim (result is :line_break) == every i in 0..stop_bit(self) { (levels >> i) & 1 == 0 }

  data = u8.wrap(levels) & @data_mask()
  if not @has_stop_bit(levels) {
    return if levels & 0x1ff == 0 { :line_break } else { :framing_error(data) }
  }

  if @has_parity(levels) { :byte(data) } else { :parity_error(data) }
}

// A frame of ten bits is read the same whether or not a start bit follows it at once.
claim every format: Format {
  every levels: Levels {
    if stop_bit(format) == 9 { format.decode(levels) == format.decode(levels & 0x1ff) }
  }
}

// Whether the levels are a correctly framed character in this format.
internal fn Format.fits(self, levels: Levels) -> Bool {
  claim result == (@decode(levels) is :byte(_))

  @has_stop_bit(levels) and @has_parity(levels)
}

fn Format.data_mask(self) -> u8 {
  if self is :seven_even | :seven_odd { 0x7f } else { 0xff }
}

fn Format.has_stop_bit(self, levels: Levels) -> Bool {
  levels & (if @frame_bits == 10 { 0x100 } else { 0x200 }) != 0
}

fn Format.has_parity(self, levels: Levels) -> Bool {
  match self {
    :eight_none => true
    :seven_even => is_even(levels & 0xff)
    :seven_odd => not is_even(levels & 0xff)
    :eight_even => is_even(levels & 0x1ff)
    :eight_odd => not is_even(levels & 0x1ff)
  }
}

fn is_even(bits: u16) -> Bool { bits.count_ones() & 1 == 0 }
