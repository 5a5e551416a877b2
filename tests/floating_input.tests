// A line whose input floats, as when its cable is loose, after it has adopted settings.
import softuart { Format, Settings }
import ./cable { Cable, answer, digits, greeting, is_within, second }
import ./noise { Noise }

fn Cable.expect_to_outlast(edit self, seed: Int, longest: Int = 300, ticks: Int = second) {
  settings = @driver.settings(0)
  before = @measured()
  @float(seed, longest, ticks)
  @expect_answer_is_heard()
  expect @driver.settings(0) == settings
  expect is_within(2, @measured(), of: before)
}

test "a console is answered after a second of noise" {
  set_time_limit(120s)
  (baud, format, longest) = each(
    (9600, Format.eight_none, 300),
    (115_200, Format.eight_none, 25),
    (9600, Format.seven_even, 300),
  )

  var cable = Cable(baud, format)
  cable.expect_to_outlast(seed: each(1..=20), longest)
}

test "a console is answered after thirty seconds of noise" {
  set_time_limit(120s)
  var cable = Cable(9600)
  cable.expect_to_outlast(seed: 1, ticks: 30 * second)
}

test "a console is answered during noise" {
  var cable = Cable(9600), noise = Noise(seed: 1, longest: 300)
  before = cable.measured()
  for _ in 0..10 {
    expect cable.driver.send(0, answer) == answer.size
    cable.play(edit noise, second / 10)
    expect is_within(2, cable.measured(), of: before)
  }

  cable.idle(50)
  expect cable.console.heard == answer.repeat(10).bytes and cable.console.errors == 0
  expect cable.driver.settings(0) == Settings { baud: 9600, format: :eight_none }
}

test "noise leaves a line at the speed that its console had drifted to" {
  set_time_limit(120s)
  var cable = Cable(9600)
  for _ in 0..10 {
    cable.console.ticks_per_bit /= 1.005
    cable.print(digits)
  }

  cable.idle(50)
  expect is_within(1, cable.measured(), of: 10_091)
  cable.expect_to_outlast(seed: each(1..=20))
}

test "noise doesn't give a console that has drifted a notice of new settings" {
  var cable = Cable(9600)
  for _ in 0..14 {
    cable.console.ticks_per_bit /= 1.005
    cable.print(digits)
  }

  cable.transcript.clear()
  cable.float(seed: 1, ticks: second / 10)
  cable.greet()
  expect not cable.transcript.contains(" 8N1>")
}

test "a console is answered after noise at each usual speed, in each format" {
  set_time_limit(120s)
  baud = each(300, 1200, 19_200, 57_600, 115_200)
  var cable = Cable(baud, each(Format.all))
  cable.expect_to_outlast(seed: 1, longest: 3 * second / baud, ticks: 1000 * second / baud)
}

type Baud = Int where 4800 <= it <= 115_200
type Percent = Int where -8 <= it <= 8
type Strays = List<u8> where it.size <= 3
type TenthsOfBit = Int where 1 <= it <= 100
type Bits = Int where 0 <= it <= 1000

// Noise may begin with a few valid characters, in any format and at a speed that's a little
// wrong.
data Burst {
  strays: Strays,
  stray_format: Format,
  stray_error: Percent,
  seed: u16,
  longest: TenthsOfBit,
  length: Bits,
}

// The console prints the last so many characters of its greeting, and then the input floats.
// That may happen several times over.
data Episode { said: Said, burst: Burst, times: Times }
type Times = Int where 1 <= it <= 4
type Said = Int where 0 <= it <= greeting.size
type Episodes = List<Episode> where it.size <= 6

fn Cable.disturb(edit self, burst: Burst) {
  bit = @console.ticks_per_bit
  if not burst.strays.is_empty() {
    @hear_strays(burst.strays, burst.stray_format, burst.stray_error)
  }

  longest = (bit * F64(burst.longest) / 10.0).to_int_clamped(1, second)
  @float(burst.seed, longest, ticks: (bit * F64(burst.length)).to_int_clamped(0, second))
}

test "whatever a loose cable does, its console is understood" (baud: Baud, episodes: Episodes) {
  set_time_limit(120s)
  format = each(Format.all)
  var cable = Cable.silent(baud, format)
  cable.greet()
  for episode in episodes {
    for _ in 0..episode.times {
      cable.print(greeting.last_bytes(episode.said))
      before = cable.measured()
      expect cable.driver.send(0, answer) == answer.size
      expected = cable.console.heard + answer.bytes
      cable.disturb(episode.burst)
      cable.idle(12 * answer.size)
      expect cable.console.heard == expected
      cable.expect_answer_is_heard()
      expect is_within(2, cable.measured(), of: before) and is_within(2, cable.measured(), of: baud)
      expect cable.driver.settings(0)?.format == format
    }
  }
}
