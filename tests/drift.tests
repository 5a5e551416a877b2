// A console whose clock drifts.
import softuart { Format }
import softuart/simulation { Device, add_noise, add_spikes }
import ./cable { Cable, digits, greeting, is_within }

// Prints a pattern over and over with no pauses, while the bits grow longer by some percent in all.
// Returns what was printed.
fn Cable.drift_through(edit self, pattern: [u8], percent: Int) -> Text {
  count = 2000
  first_bit = @console.ticks_per_bit
  var printed = ""
  for i in 0..count {
    byte = pattern[i % pattern.size]
    @console.ticks_per_bit = first_bit * (1.0 + F64(percent * (i + 1)) / F64(100 * count))
    @console.say([byte])
    @idle(0)
    printed.push_char(Char(byte))
  }

  printed
}

// Every byte has to be received once, with nothing else, and the console has to hear its answer.
fn Cable.expect_to_follow(edit self, pattern: [u8], percent: Int, prompt: Str = "") {
  @transcript.clear()
  printed = @drift_through(pattern, percent)
  @print(prompt)
  @idle(50)
  @expect_answer_is_heard()
  expect @transcript == printed + prompt
  expect @is_following(percent: 1.0)
}

test "a console that drifts through a progress bar is answered at its prompt" {
  var cable = Cable(9600)
  cable.expect_to_follow("!", percent: 6, prompt: "\r\nRouter#")
}

test "a console is followed through a row of one character, or one short line over and over" {
  set_time_limit(120s)
  (baud, format) =
    each((9600, Format.eight_none), (115_200, Format.eight_none), (9600, Format.eight_even))

  var cable = Cable(baud, format)
  if each(false, true) { cable.driver.set_list(0, [format], [baud]) }
  cable.expect_to_follow(each("!", ".", "#", "y\r\n"), percent: each(7, -7))
}

test "a console is followed through a spinner" {
  var cable = Cable(9600, :seven_even)
  cable.expect_to_follow("-\u{8}\\\u{8}|\u{8}/\u{8}", percent: -7)
}

test "a console that drifts by 15% is found again, with one more notice" {
  var cable = Cable(9600)
  _ = cable.drift_through(greeting, percent: 15)
  cable.greet()
  expect cable.notices() == 2 and is_within(1, cable.measured(), of: 8348)
  cable.expect_to_be_understood()
}

type LightNoise = wrong_samples | spikes

// For each seed, the console's bits grow by `drift`, and it prints the text and idles for some
// bits, all through noise that can be voted out.
fn Cable.expect_to_follow_through(
  edit self,
  kind: LightNoise,
  text: Str,
  idle_bits: Size,
  drift: F64,
  seeds: [Int],
) {
  @transcript.clear()
  for seed in seeds {
    @console.ticks_per_bit *= drift
    @console.say(text)
    @console.pause(idle_bits)
    var samples = @console.record()
    match kind {
      :wrong_samples => add_noise(edit samples, 0.05, seed)
      :spikes => add_spikes(edit samples, 20, 1040, seed)
    }

    @hear(samples)
    expect @is_following(percent: 2.0)
  }

  @expect_answer_is_heard()
  expect @transcript == text.repeat(seeds.size)
}

test "a console that drifts is followed through light noise" {
  set_time_limit(120s)
  var cable = Cable(9600, each(Format.all))
  if each(false, true) { cable.driver.set_list(0, speeds: [9600]) }
  (kind, drift, first_seed) = (each(LightNoise.all), each(0.995, 1.005), each(0, 10, 20))
  seeds = List.filled_by(10, i => first_seed + i)
  cable.expect_to_follow_through(kind, digits, idle_bits: 3, drift, seeds)
}

test "a console that repeats itself is followed through light noise" {
  var cable = Cable(9600)
  if each(false, true) { cable.driver.set_list(0, speeds: [9600]) }
  (kind, drift) = (each(LightNoise.all), each(0.997, 1.003))
  seeds = List.filled_by(20, i => i)
  cable.expect_to_follow_through(kind, "!".repeat(20), idle_bits: 0, drift, seeds)
}

test "a console that drifts after noise is followed" {
  var cable = Cable(9600)
  cable.float(seed: 1)
  cable.transcript.clear()
  for _ in 0..14 {
    cable.console.ticks_per_bit *= 1.005
    cable.print(digits)
  }

  cable.expect_answer_is_heard()
  expect cable.transcript == digits.repeat(14)
  expect is_within(1, cable.measured(), of: 8953)
}

// Whether some whole cycles of a square wave, and then an idle line, are this byte's frame.
fn is_made_by_hum(byte: u8, format: Format) -> Bool {
  var console = Device(1.0, format)
  console.say([byte])
  frame = console.record()
  for low in 1..=10 {
    for cycle in low + 1..=11 {
      for cycles in 1..=5 {
        wave = List.filled_by(frame.size, bit => bit % cycle >= low or bit / cycle >= cycles)
        if wave == frame { return true }
      }
    }
  }

  false
}

type Pattern = List<u8> where 1 <= it.size <= 6
type Drift = Int where -7 <= it <= 7

test "whatever a console repeats, it's followed unless hum could have said it all" (
  pattern: Pattern,
  format: Format,
  percent: Drift,
  is_listed: Bool,
) {
  set_time_limit(120s)
  bytes = pattern.map(byte => if format is :seven_even | :seven_odd { byte & 0x7f } else { byte })
  if bytes.all(byte => is_made_by_hum(byte, format)) { return }
  var cable = Cable(57_600, format)
  if is_listed { cable.driver.set_list(0, [format], [57_600]) }
  cable.expect_to_follow(bytes, percent)
}
