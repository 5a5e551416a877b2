// Breaks that a line receives. Its input goes low and stays there, as when its console loses power.
import softuart { Event, Format }
import softuart/simulation { add_spikes }
import ./cable { Cable }

// The frame for `e` in 8N1. Its first two bits are the same in every format.
const frame_of_e = "0101001101"

// Returns a line whose console is about to send some bits of `e`, and then a low.
fn cut_after(bits: Size, low_bits: Size, format: Format = :eight_none) -> Cable {
  var cable = Cable(9600, format)
  cable.transcript.clear()
  cable.console.say_levels(frame_of_e.first_bytes(bits) + "0".repeat(low_bits))
  cable
}

// Returns the events, once the console has come back and printed "ok".
fn Cable.recover(edit self) -> Text {
  @idle(30)
  @print("ok")
  @idle(2)
  @transcript
}

test "a break comes after the character that it cut short, wherever it begins" {
  (bits, first) = each(
    (1, ""),
    (2, "<framing_error(1)>"),
    (3, "<framing_error(1)>"),
    (4, "<framing_error(5)>"),
    (5, "<framing_error(5)>"),
    (6, "<framing_error(5)>"),
    (7, "<framing_error(37)>"),
    (8, "<framing_error(101)>"),
    (9, "<framing_error(101)>"),
    (10, "e"),
  )

  var cable = cut_after(bits, low_bits: 2400)
  expect cable.recover() == "{first}<line_break>ok"
}

test "a break comes out while the line is still low" {
  var cable = cut_after(4, low_bits: 20)
  cable.idle(0)
  expect cable.transcript == "<framing_error(5)><line_break>"
}

test "a low that cuts a character short is a break if it lasts a whole frame" {
  format = each(Format.all)
  var short = cut_after(2, format.frame_bits - 1, format)
  var whole = cut_after(2, format.frame_bits, format)
  expect short.recover() == "<framing_error(1)>ok"
  expect whole.recover() == "<framing_error(1)><line_break>ok"
}

test "noise that's voted out doesn't split a break" (seed: u16) {
  var cable = cut_after(4, low_bits: 100)
  var samples = cable.console.record()
  add_spikes(edit samples, width: 20, spacing: 300, seed)
  cable.hear(samples)
  expect cable.recover() == "<framing_error(5)><line_break>ok"
}

// Plays a low, a high of two fifths of a bit, and another low. Lengths are in tenths of a bit.
fn split_low(first: Int, second: Int, format: Format) -> Text {
  var cable = Cable(9600, format)
  cable.transcript.clear()
  for (tenths, is_high) in [(first, false), (4, true), (second, false)] {
    cable.hear(List.filled(cable.ticks_in(tenths), is_high))
  }

  cable.recover()
}

test "a high that comes between two samples still ends a low" {
  format = each(Format.all)
  expect split_low(10, 300, format) == "<framing_error(0)><line_break>ok"
  expect split_low(50, 60, format) == "<framing_error(0)>ok"
}

test "a break that there's no room for is counted as lost" {
  var cable = Cable(9600)
  cable.console.say("a".repeat(255))
  cable.console.say_levels(frame_of_e.first_bytes(2) + "0".repeat(2400))
  cable.console.pause(30)
  cable.leave_unread()

  for event in List.filled(255, Event.byte('a')) + [:framing_error(1), :lost(1)] {
    expect cable.driver.receive(0) == event
  }

  expect cable.driver.receive(0) is none and cable.driver.lost(0) == 1
}

// Lengths are in tenths of a bit. A shorter high than these is outvoted as noise.
type Low = Int where 1 <= it <= 250
type High = Int where 4 <= it <= 40
type Baud = Int where 19_200 <= it <= 115_200

// These are too few for a search to take them for a console with other settings.
type Pulses = List<(Low, High)> where it.size <= 12

test "each low of a whole frame gives one break in time, and no shorter low gives any" (
  pulses: Pulses,
  baud: Baud,
  format: Format,
) {
  var cable = Cable.silent(baud, format)
  cable.greet()
  frame = 10 * format.frame_bits

  var samples = List<Bool>(), falls = List<Int>()
  for (low, high) in pulses {
    // A low that's within a bit of a whole frame may go either way, so it's played as a whole one.
    is_break = low > frame - 10
    if is_break { falls.push(samples.size) }
    samples.grow_by(cable.ticks_in(if is_break { max(low, frame) } else { low }), false)
    samples.grow_by(cable.ticks_in(high), true)
  }

  samples.grow_by(cable.ticks_in(3 * frame), true)
  var breaks = List<Int>()
  for now, is_high in samples {
    cable.transcript.clear()
    cable.tick(is_high)
    breaks.grow_by(cable.transcript.count("<line_break>"), now)
  }

  expect breaks.size == falls.size
  for i, fall in falls { expect fall < breaks[i] <= fall + cable.ticks_in(2 * frame) }
}

fn Cable.ticks_in(self, tenths_of_bit: Int) -> Size {
  (@console.ticks_per_bit * F64(tenths_of_bit) / 10.0).round().to_int_clamped(1, 1_000_000)
}
