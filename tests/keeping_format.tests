// A line keeps its format through noise and damage, but not when its console really changes.
import random
import softuart { Format }
import softuart/simulation { Device, add_spikes }
import ./cable { Cable }

const warning = "Unauthorized access to this device is prohibited, "
  + "and all connections are monitored and recorded.\r\nUsername: "

// The console prints its warning through spikes, and the line has to keep its settings.
fn Cable.expect_to_outlast_spikes(edit self, width: Size, spacing: Size, seed: Int) {
  var samples = @samples_of(warning)
  add_spikes(edit samples, width, spacing, seed)
  @transcript.clear()
  @hear(samples)
  @expect_to_be_understood()
  expect not @transcript.contains("1>")
}

test "spikes that are voted out leave an 8O1 line as it is" {
  var cable = Cable(9600, :eight_odd)
  cable.expect_to_outlast_spikes(width: 20, spacing: 520, seed: 35)
  expect cable.transcript == warning
}

test "a line with eight bits and parity keeps them through a thousand kinds of light noise" {
  set_time_limit(120s)
  greeted = Cable(9600, each(Format.eight_odd, Format.eight_even))
  hundred = each(0..10)
  for seed in 100 * hundred..100 * (hundred + 1) {
    var cable = copy greeted
    cable.expect_to_outlast_spikes(width: 20, spacing: 520, seed)
  }
}

const bit_ticks = 25

type Gap = Int where 0 <= it <= 2
type SpikeWidth = Int where 4 <= it <= 7
type BitsPerSpike = Int where 4 <= it <= 8

// Each spike comes after its bit has won the vote, and has lost all of its lead by the next bit.
test "noise that's voted out changes nothing that a line receives or sends" (
  format: Format,
  gap: Gap,
  width: SpikeWidth,
  bits_per_spike: BitsPerSpike,
  seed: u16,
) {
  set_time_limit(120s)
  var cable = Cable { console: Device(F64(bit_ticks), format) }, rng = random.new(seed)
  cable.greet()
  cable.transcript.clear()

  text = warning.repeat(10)
  var samples = cable.samples_of(text, gap)
  for bit in 0..samples.size / bit_ticks {
    if rng.below(bits_per_spike) > 0 { continue }
    earliest = bit_ticks / 3 + 1
    start = bit * bit_ticks + earliest + rng.below(bit_ticks - earliest - 2 * width + 1)
    for edit sample in samples[start..start + width] { sample = not sample }
  }

  cable.hear(samples)
  cable.expect_to_be_understood()
  expect cable.transcript == text
}

// The console prints this, with one bit inverted in some of its characters. Returns what the line
// should report. Each of `wrong_bits` counts from the lowest data bit.
fn Cable.print_damaged(edit self, text: Str, wrong_bits: [Int?]) -> Text {
  var expected = "", source = Device(1.0, @console.format)
  for i, byte in text.bytes {
    source.say([byte])
    var levels = source.record()
    if wrong_bits[i] is some(bit) {
      levels[1 + bit] = not levels[1 + bit]
      data_mask: u8 = if source.format.frame_bits == 10 { 0x7f } else { 0xff }
      expected.add("<parity_error({(byte ^ 1 << bit) & data_mask})>")
    } else {
      expected.push_char(Char(byte))
    }

    for is_high in levels {
      @console.say_levels(if is_high { "1" } else { "0" })
    }
  }

  @transcript.clear()
  @idle(0)
  expected
}

test "a seven-bit line reports a wrong bit in every fourth character, and keeps its format" {
  var cable = Cable(9600, each(Format.seven_even, Format.seven_odd))
  wrong_bits = List.filled_by(warning.size, i => if i % 4 == 3 { some(0) } else { none })
  expected = cable.print_damaged(warning, wrong_bits)
  cable.expect_to_be_understood()
  expect cable.transcript == expected
}

test "a seven-bit line keeps its format through spikes of a whole bit" {
  var cable = Cable(9600, :seven_even)
  cable.expect_to_outlast_spikes(width: 104, spacing: 5000, seed: 18)
}

const with_parity = [Format.seven_even, Format.seven_odd, Format.eight_even, Format.eight_odd]

test "wrong bits in about every fifth character are errors, and change nothing else" (seed: u16) {
  var cable = Cable(57_600, each(with_parity)), rng = random.new(seed), next_wrong = 0
  wrong_bits = List.filled_by(warning.size, i => {
    if i < next_wrong { return none }
    next_wrong = i + 3 + rng.below(5)
    some(rng.below(8))
  })

  expected = cable.print_damaged(warning, wrong_bits)
  cable.expect_to_be_understood()
  expect cable.transcript == expected
}

test "a console with parity that changes to 8N1 is found from its greeting" {
  var cable = Cable(9600, each(with_parity))
  cable.greet_as(9600, :eight_none)
  expect cable.settings() == "9600 8N1"
  cable.expect_to_be_understood()
}

test "a console that changes to 8N1 is found though it prints no plain ASCII" (seed: u16) {
  var cable = Cable(57_600, each(Format.seven_even, Format.seven_odd)), rng = random.new(seed)
  cable.console.format = :eight_none
  cable.console.say(
    each(rng.bytes(500), copy "Доступ к этому устройству запрещён. ".repeat(8).bytes)
  )
  cable.expect_to_be_understood()
}
