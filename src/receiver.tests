import ./format { Character, Format }
import ./history { Pulse }
import ./wire { banner, characters_of, is_near, levels, period_of, pulses_of, spoken }
import ../simulation { add_noise, add_spikes }

fn Receiver.frames(edit self, pulses: [Pulse], format: Format = :eight_none) -> List<Frame> {
  var frames = List<Frame>()
  for pulse in pulses {
    var ticks: Ticks = pulse.ticks
    while ticks > 0 {
      if @hold(pulse.is_high, edit ticks) is some(frame) { frames.push(frame) }
      if @take_break(format) is some(frame) { frames.push(frame) }
    }
  }

  frames
}

fn frames_of(samples: [Bool], ticks_per_bit: F64, format: Format = :eight_none) -> List<Frame> {
  var receiver = Receiver(period_of(ticks_per_bit))
  receiver.frames(pulses_of(samples), format)
}

fn decoded(samples: [Bool], ticks_per_bit: F64, format: Format = :eight_none) -> List<Character> {
  frames_of(samples, ticks_per_bit, format).map(frame => frame.character(format))
}

test "text is read in each format, with or without gaps" {
  format = each(Format.all)
  speed = each(8.0, 8.68, 104.17)
  samples = spoken(banner, speed, format, gap: each(0, 1, 7))
  expect decoded(samples, speed, format) == characters_of(banner)
  expect frames_of(samples, speed).all(frame => frame.is_well_timed)
}

test "every byte is read from a clock that's 4% off, and the clock is learned" {
  format = each(Format.eight_none, Format.eight_odd)
  speed = each(8.68, 26.04)
  real = speed * each(0.96, 1.04)
  bytes = List.filled_by(256, i => u8(i))

  var receiver = Receiver(period_of(speed))
  frames = receiver.frames(pulses_of(spoken(bytes, real, format)))
  expect frames.map(frame => format.decode(frame.levels)) == characters_of(bytes)
  expect is_near(receiver.clock.period, real, percent: 1.0)
}

test "a spike of an eighth of a bit is outvoted wherever it falls" {
  clean = spoken("aU\r~", 16.0)
  for start in 0..clean.size - 2 {
    var samples = copy clean
    for edit sample in samples[start..start + 2] { sample = not sample }
    expect decoded(samples, 16.0) == characters_of("aU\r~")
  }
}

test "one wrong sample in twenty is outvoted on a slow line" (seed: u16) {
  var samples = spoken(banner, 104.17)
  add_noise(edit samples, 0.05, seed)
  expect decoded(samples, 104.17) == characters_of(banner)
}

test "spikes on an idle line aren't characters" {
  var samples = List.filled(4000, true)
  add_spikes(edit samples, width: each(1, 5, 7), spacing: 100, seed: 1)
  expect decoded(samples, 16.0) == []
}

test "a break is one frame however long it lasts, and may cut a character short" {
  expect decoded(levels("11" + "0".repeat(50) + "11", 16.0), 16.0) == [:line_break]
  expect decoded(levels("1" + "0100000101" + "0".repeat(30), 16.0), 16.0)
    == [:byte('A'), :line_break]
  expect decoded(levels("1" + "011" + "0".repeat(30), 16.0), 16.0)
    == [:framing_error(3), :line_break]
}

test "a break that lasts just one frame is a break" {
  format = each(Format.all)
  expect decoded(levels("11" + "0".repeat(format.frame_bits) + "111", 16.0), 16.0, format)
    == [:line_break]
}

test "a frame says whether it was well timed" {
  expect frames_of(spoken("U", 16.0), 16.0)[0].is_well_timed
  expect not frames_of(spoken("U", 24.0), 16.0)[0].is_well_timed
}

test "a fast square wave can't hold a frame open" {
  var receiver = Receiver(period_of(8.9))
  start = [Pulse { is_high: false, ticks: 9 }]
  wave = List.filled_by(100, i => Pulse { is_high: i % 2 == 0, ticks: 2 })
  frames = receiver.frames(start + wave)
  expect frames.size > 0 and not frames[0].is_well_timed
}

// All but the log, which only proofs have.
fn Receiver.state(self) -> (BitClock, Bool, Ticks, Reading?, Time?) {
  (@clock, @is_high, @lead, @reading, @overrun)
}

type Length = Int where 1 <= it <= 150

test "whole pulses give the same frames as single ticks" (lengths: List<Length>) {
  pulses = List.filled_by(lengths.size, i => Pulse { is_high: i % 2 == 0, ticks: lengths[i] })
  ticks = pulses.flat_map(pulse => List.filled(pulse.ticks, Pulse { ..pulse, ticks: 1 }))

  var by_pulse = Receiver(period_of(9.3)), by_tick = Receiver(period_of(9.3))
  expect by_pulse.frames(pulses) == by_tick.frames(ticks)
  expect by_pulse.state() == by_tick.state()
}
