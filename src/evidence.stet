// What a run of frames says about a line's format, and whether that's enough to go on.

must only panic explicitly

import ./format { Format, Levels }
import ./shape { has_single_bit, is_one_pulse, is_telling }

// Hum and other square waves frame correctly too, but as the same character over and over.
const least_variety = 4

// Every 7E1 or 7O1 character is also valid 8N1. The chance that this many different bytes of eight
// bits have the same parity is 1 in 2,048.
const seven_bit_variety = 12

// It takes more to say that a run's first frames were strays, which rules them out of it.
const variety_against_strays = 14

// A run may begin or end with a few frames of noise, so it takes this many to refute a format that
// has been working, or one of seven bits.
const misfits_to_refute = 4

type Misfits = Int where 0 <= it <= misfits_to_refute

pub type Evidence {
  // For each format, how many of the frames don't fit it, as far as that matters.
  misfits: [Misfits; 5] = [0; 5],
  // How many of the frames were telling.
  pub readonly count: Size = 0,
  // A bit for each value of their low six bits.
  seen: u64 = 0,
  has_top_bit: Bool = false,
  // The telling frames themselves.
  pub readonly witnesses: ProofOnly<List<Levels>> = proof_only([]),
}
  claim @witnesses.size == @count
  claim every format: Format {
    if @allows(format) {
      every levels in @witnesses { format.fits(levels) }
    }
  }

// A format, with the frames that showed it. Only this module can make one.
pub type Verdict { pub readonly format: Format, pub readonly witnesses: ProofOnly<List<Levels>> }
  claim every levels in @witnesses { @format.decode(levels) is :byte(_) }

pub fn Evidence.new() -> Evidence {
  claim result.count == 0

  Evidence {}
}

pub fn Evidence.allows(self, format: Format) -> Bool { @misfits[Int(format)] == 0 }

pub fn Evidence.refutes(self, format: Format) -> Bool { @misfits[Int(format)] == misfits_to_refute }

// Whether some format fits this frame as well as all those before it.
pub fn Evidence.admits(self, levels: Levels) -> Bool {
  Format.all.any(format => format.fits(levels) and (@allows(format) or is_one_pulse(levels)))
}

pub fn Evidence.add(edit self, levels: Levels) {
  claim @witnesses == if is_telling(levels) { old @witnesses + [levels] } else { old @witnesses }
  claim every format: Format {
    @allows(format) == ((old self).allows(format) and (format.fits(levels) or is_one_pulse(levels)))
  }

  // Plugging in a cable can make such a frame, so it mustn't rule out the real format.
  if is_one_pulse(levels) { return }

  @misfits = [
    @misfits_with(levels, :eight_none),
    @misfits_with(levels, :seven_even),
    @misfits_with(levels, :seven_odd),
    @misfits_with(levels, :eight_even),
    @misfits_with(levels, :eight_odd),
  ]

  if not has_single_bit(levels) { return }
  @count += 1
  @witnesses = proof_only(@witnesses + [levels])
  @seen |= 1 << (levels & 63)
  @has_top_bit = @has_top_bit or levels & 0x80 != 0
}

fn Evidence.misfits_with(self, levels: Levels, format: Format) -> Misfits {
  min(@misfits[Int(format)] + Int(not format.fits(levels)), misfits_to_refute)
}

// Returns the format, once there have been enough telling frames and they leave no real doubt.
// `expects_seven_bits` says that the console is known to have no more than that.
pub fn Evidence.verdict(self, enough: Size, expects_seven_bits: Bool = false) -> Verdict? {
  claim if result is some(verdict) {
    verdict.witnesses == @witnesses and @witnesses.size >= enough and @allows(verdict.format)
  }

  if @count < enough { return none }
  Verdict { format: try @clear_format(expects_seven_bits), witnesses: @witnesses }
}

fn Evidence.clear_format(self, expects_seven_bits: Bool) -> Format? {
  if @variety() < least_variety or @may_hide_seven_bits() { return none }

  if @seven_bit_format() is some(format) {
    // Without a top bit, this could as well be ASCII in 8N1 that has had one parity so far.
    is_varied = expects_seven_bits or @variety() >= seven_bit_variety
    return if is_varied and @has_top_bit { format } else { none }
  }

  // A ten-bit format that's left with no seven-bit one has seen both parities, which rules out the
  // eleven-bit ones. So just one of these is possible.
  if @allows(:eight_none) { return :eight_none }
  if @allows(:eight_even) { return :eight_even }
  if @allows(:eight_odd) { :eight_odd } else { none }
}

fn Evidence.variety(self) -> Int { @seen.count_ones() }

// Whether this looks like 8N1 with top bits, but would be seven bits without a few of its frames.
pub fn Evidence.may_hide_seven_bits(self) -> Bool {
  @allows(:eight_none)
    and @has_top_bit
    and @seven_bit_format() is none
    and not (@refutes(:seven_even) and @refutes(:seven_odd))
}

// Whether these frames are so plainly seven bits that any others before them were strays.
pub fn Evidence.outweighs_strays(self) -> Bool {
  @seven_bit_format() is not none and @has_top_bit and @variety() >= variety_against_strays
}

pub fn Evidence.seven_bit_format(self) -> Format? {
  if @allows(:seven_even) { :seven_even } else if @allows(:seven_odd) { :seven_odd } else { none }
}
