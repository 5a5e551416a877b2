// Samples for all sixteen pins, on a timer of 1 MHz.
import random
import softuart { line_count }
import softuart/simulation { Device }

pub const timer_rate = 1_000_000
pub const text = "%LINK-3-UPDOWN: Interface GigabitEthernet0/1, changed state to up\r\n"

// Returns one second of samples in which every console talks without a pause. Their clocks differ,
// so their edges don't share ticks.
pub fn chatter(baud: F64) -> List<u16> {
  var samples = List.filled(timer_rate, u16(0xffff))
  for line in 0..line_count {
    ticks_per_bit = F64(timer_rate) / baud * (0.985 + 0.002 * F64(line))
    var device = Device(ticks_per_bit, :eight_none)
    device.pause(12)
    lines_of_text = (0.98 * baud / 10.0).to_int_clamped(0, timer_rate) / text.size
    device.say(text.repeat(lines_of_text))
    for i, is_high in device.record() { samples[i] ^= u16(not is_high) << line }
  }

  samples
}

// Returns one second of samples from pins that aren't connected, and change at random.
pub fn floating(mean_pulse: F64) -> List<u16> {
  var rng = random.new(1), word: u16 = 0xffff
  List.filled_by(timer_rate, _ => {
    for line in 0..line_count { word ^= u16(rng.chance(1.0 / mean_pulse)) << line }
    word
  })
}

// Returns samples in which every console says the same thing at the same moment, so that all
// sixteen lines do their costliest work in the same tick.
pub fn unison(baud: F64, words: Str) -> List<u16> {
  var device = Device(F64(timer_rate) / baud, :eight_none)
  device.pause(12)
  device.say(words)
  device.pause(12)
  device.record().map(is_high => if is_high { u16(0xffff) } else { 0 })
}
