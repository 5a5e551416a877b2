// Helpers for the tests of several modules.
import ./history { Pulse }
import ./clock { Period, tick }
import ./format { Character, Format }
import ./listener { Event }
import ../simulation { Device }

pub const banner = "\r\nUser Access Verification\r\n\r\nUsername: "

// Returns the samples of a console that says something, with an idle line before and after it.
pub fn spoken(
  bytes: [u8],
  ticks_per_bit: F64,
  format: Format = :eight_none,
  gap: Size = 0,
) -> List<Bool> {
  var device = Device(ticks_per_bit, format)
  device.pause(12)
  device.say(bytes, gap)
  device.pause(12)
  device.record()
}

// Returns the samples of some raw bits, where a '0' is low.
pub fn levels(pattern: Str, ticks_per_bit: F64) -> List<Bool> {
  var device = Device(ticks_per_bit, :eight_none)
  device.say_levels(pattern)
  device.record()
}

pub fn pulses_of(samples: [Bool]) -> List<Pulse> {
  var pulses = List<Pulse>()
  for is_high in samples {
    if edit pulses.last() is some(pulse) and pulse.is_high == is_high {
      pulse.ticks += 1
    } else {
      pulses.push(Pulse { is_high, ticks: 1 })
    }
  }

  pulses
}

pub fn period_of(ticks_per_bit: F64) -> Period {
  (ticks_per_bit * F64(tick)).to_int() else panic("a test's speed is a number")
}

pub fn is_near(period: Period, ticks_per_bit: F64, percent: F64) -> Bool {
  (F64(period) / F64(tick) / ticks_per_bit - 1.0).abs() * 100.0 <= percent
}

pub fn characters_of(bytes: [u8]) -> List<Character> { bytes.map(byte => Character.byte(byte)) }

// Adds an event to a transcript, which has all but the bytes in angle brackets.
pub fn transcribe(edit transcript: Text, event: Event) {
  match event {
    :byte(byte) => transcript.push_char(Char(byte))
    :adopted(settings) => transcript.add("<{settings}>")
    else => transcript.add("<{event}>")
  }
}
