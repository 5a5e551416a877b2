test "the bit tricks agree with a count of each frame's pulses" {
  for levels in u16(0)..1024 {
    bits = [false] + List.filled_by(9, i => (levels >> i) & 1 == 1)
    pulses = bits.chunks_by(bit => bit).map(pulse => (pulse[0], pulse.size))
    expect is_one_pulse(levels) == (pulses.count(((is_high, _)) => not is_high) == 1)
    expect falls_in(levels).count_ones() == pulses[1..].count(((is_high, _)) => not is_high)
    expect low_bits_in(levels) == bits.count(is_high => not is_high)
    expect has_single_bit(levels) == pulses[..pulses.size - 1].any(((_, size)) => size == 1)
  }
}
