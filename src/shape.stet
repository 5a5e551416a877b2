// What a frame's pulses look like, whatever its format.
//
// The tenth level is left out of all of these, since it may be the next character's start bit.

must only panic explicitly

import ./format { Levels }

const nine_levels: Levels = 0x1ff

// Shifting the levels up puts the one before each in its place, and the low start bit before the
// first. So bit n of this is set if the line changed just before level n.
fn edges_in(levels: Levels) -> Levels { (levels ^ (levels << 1)) & nine_levels }

// Bit n is set if level n is high and the next is low. The start bit's own fall isn't among these.
pub fn falls_in(levels: Levels) -> Levels { levels & ~(levels >> 1) & (nine_levels >> 1) }

// How many bits are low, counting the start bit.
pub fn low_bits_in(levels: Levels) -> Int { 10 - (levels & nine_levels).count_ones() }

// Whether the low that begins with the start bit is the only one.
pub fn is_one_pulse(levels: Levels) -> Bool { falls_in(levels) == 0 }

// Whether some pulse lasts just one bit, which is to say that some edge comes a bit after another.
pub fn has_single_bit(levels: Levels) -> Bool {
  edges = edges_in(levels)

  // The 1 stands for the start bit's fall, which is a bit before the first level.
  after_edges = edges << 1 | 1
  edges & after_edges != 0
}

// A frame is telling if it has more than one low pulse, and some pulse of a single bit. A spike
// fails the first test, and a character that's read at a multiple of its speed fails the second.
pub fn is_telling(levels: Levels) -> Bool { not is_one_pulse(levels) and has_single_bit(levels) }

// Whether a valid frame's low pulses are all the same length, and evenly spaced.
pub fn could_be_hum(levels: Levels) -> Bool {
  claim result == is_square_wave(levels)

  // Bit n is set if bit n of the frame is low, where the start bit is 0.
  var lows = (~levels & nine_levels) << 1 | 1

  // Adding one clears the lowest row of set bits, and no others.
  first_pulse = lows & ~(lows + 1)

  // A cycle ends where the second pulse begins, or else with the frame.
  cycle = ((lows ^ first_pulse) | 1 << 10).trailing_zeros()
  while lows % (1 << cycle) == first_pulse {
    decreases lows

    lows >>= cycle
  }

  lows == 0
}

// A valid frame is some whole cycles of a square wave, from its start bit, and then an idle line.
pub spec fn is_square_wave(levels: Levels) -> Bool {
  any low in 1..11 {
    any cycle in 2..12 {
      any cycles in 1..6 {
        low < cycle and every bit in 1..11 {
          is_high = bit == 10 or (levels >> (bit - 1)) & 1 == 1
          is_high == (bit % cycle >= low or bit / cycle >= cycles)
        }
      }
    }
  }
}
