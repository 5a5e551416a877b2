import ./format { Format }
import ./wire { banner, period_of, pulses_of, spoken }

// Joins a line of eight ticks a bit, and returns the bits that are taken for start bits.
fn start_bits(samples: [Bool], from_bit: Size) -> List<Int> {
  var alignment = Alignment(), bit = from_bit, starts = List<Int>()
  for pulse in pulses_of(samples[from_bit * 8..]) {
    if not pulse.is_high and alignment.expects_start() { starts.push(bit) }
    alignment.observe(pulse, period_of(8.0))
    bit += pulse.ticks / 8
  }

  starts
}

test "the first edge after an idle line is a start bit" {
  expect start_bits(spoken("abc", 8.0, each(Format.all)), from_bit: 0)[0] == 12
}

test "letters with no pause or space can't be aligned" {
  expect start_bits(spoken("abcdefghijklmnop", 8.0), from_bit: 13) == []
}

test "ordinary text can be joined anywhere" {
  expect start_bits(spoken(banner, 8.0, each(Format.all)), from_bit: each(12..34)) != []
}

test "wherever a stream is joined, only real start bits are found" (text: [u8; 30]) {
  format = each(Format.all)
  gap = each(0, 1)
  samples = spoken(text, 8.0, format, gap)
  for from_bit in 12..34 {
    expect start_bits(samples, from_bit).all(bit => (bit - 12) % (format.frame_bits + gap) == 0)
  }
}
