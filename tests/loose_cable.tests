// A line whose input floats, as when its cable is loose, after it has adopted settings.
import softuart { Format, Settings }
import softuart/simulation { Device }
import ./cable { Cable, answer, console_at, digits, greeting, is_within, second }
import ./noise { Noise }

fn Cable.expect_to_outlast(edit self, seed: Int, longest: Int = 300, ticks: Int = second) {
  settings = @driver.settings(0)
  before = @measured()
  @float(seed, longest, ticks)
  @expect_answer_is_heard()
  expect @driver.settings(0) == settings
  expect is_within(2, @measured(), of: before)
}

test "a console is answered after a second of noise" {
  set_time_limit(120s)
  (baud, format, longest) = each(
    (9600, Format.eight_none, 300),
    (115_200, Format.eight_none, 25),
    (9600, Format.seven_even, 300),
  )

  var cable = Cable(baud, format)
  cable.expect_to_outlast(seed: each(1..=20), longest)
}

test "a console is answered after thirty seconds of noise" {
  set_time_limit(120s)
  var cable = Cable(9600)
  cable.expect_to_outlast(seed: 1, ticks: 30 * second)
}

test "a console is answered during noise" {
  var cable = Cable(9600), noise = Noise(seed: 1, longest: 300)
  before = cable.measured()
  for _ in 0..10 {
    expect cable.driver.send(0, answer) == answer.size
    cable.play(edit noise, second / 10)
    expect is_within(2, cable.measured(), of: before)
  }

  cable.idle(50)
  expect cable.console.heard == answer.repeat(10).bytes and cable.console.errors == 0
  expect cable.driver.settings(0) == Settings { baud: 9600, format: :eight_none }
}

test "noise leaves a line at the speed that its console had drifted to" {
  set_time_limit(120s)
  var cable = Cable(9600)
  for _ in 0..10 {
    cable.console.ticks_per_bit /= 1.005
    cable.print(digits)
  }

  cable.idle(50)
  expect is_within(1, cable.measured(), of: 10_091)
  cable.expect_to_outlast(seed: each(1..=20))
}

test "noise doesn't give a console that has drifted a notice of new settings" {
  var cable = Cable(9600)
  for _ in 0..14 {
    cable.console.ticks_per_bit /= 1.005
    cable.print(digits)
  }

  cable.transcript.clear()
  cable.float(seed: 1, ticks: second / 10)
  cable.greet()
  expect not cable.transcript.contains(" 8N1>")
}

test "a console is answered after noise at each usual speed, in each format" {
  set_time_limit(120s)
  baud = each(300, 1200, 19_200, 57_600, 115_200)
  var cable = Cable(baud, each(Format.all))
  cable.expect_to_outlast(seed: 1, longest: 3 * second / baud, ticks: 1000 * second / baud)
}

test "noise that ends a search's run doesn't set the speed" {
  var cable = Cable(9600)
  before = cable.measured()
  cable.float(seed: 1, ticks: second / 10)
  cable.print("Username".first_bytes(each(5..=7)))
  cable.disturb(Burst {
    strays: copy "acg".bytes,
    stray_format: :eight_none,
    stray_error: each(-6, 6),
    seed: 1,
    longest: 1,
    length: 0,
  })

  cable.expect_answer_is_heard()
  expect cable.measured() == before
}

test "stray characters that mislead a search's guess and then end its run don't set the speed" {
  var cable = Cable.silent(115_128, :seven_odd)
  cable.greet()
  before = cable.measured()
  errors = Burst {
    strays: [0, 0],
    stray_format: :seven_even,
    stray_error: 0,
    seed: 0,
    longest: 1,
    length: 0,
  }

  slow = Burst { ..errors, strays: [0x1a, 0x11, 0x31], stray_format: :seven_odd, stray_error: 8 }
  for (said, burst) in [("", errors), ("", errors), ("Username: ", slow), ("Username: ", slow)] {
    cable.print(said)
    cable.disturb(burst)
    cable.idle(24 * answer.size)
  }

  expect is_within(2, cable.measured(), of: before)
}

// Plays characters that didn't come from the console. These are valid 8N1 and 7O1, but not 7E1.
fn Cable.stray_odd_bytes(edit self, count: Size) {
  var source = Device(@console.ticks_per_bit, :eight_none)
  source.say("adgk".first_bytes(count))
  @hear(source.record())
}

test "stray characters in separate bursts don't add up to a new format" {
  var cable = Cable(9600, :seven_even)
  strays = each(1, 4)
  for seed in 1..=3 {
    cable.float(seed, ticks: second / 10)
    cable.print("Username: ")
    cable.stray_odd_bytes(strays)
  }

  cable.expect_answer_is_heard()
}

test "stray characters that are followed by a break don't add up to a new format" {
  var cable = Cable(4800, :seven_even)
  for _ in 0..3 {
    cable.print("rname: ")
    cable.disturb(Burst {
      strays: [0, 25],
      stray_format: :eight_even,
      stray_error: 0,
      seed: 0,
      longest: 1,
      length: 0,
    })

    cable.expect_answer_is_heard()
  }
}

test "stray characters on both sides of a console's words don't change its format" {
  var cable = Cable(9600, :seven_even)
  cable.float(seed: 1, ticks: second / 10)
  cable.stray_odd_bytes(1)
  cable.print("Password: Password:")
  cable.stray_odd_bytes(each(1..=3))
  cable.expect_answer_is_heard()
}

test "badly timed noise after a row of dots isn't a change to seven bits" {
  var cable = Cable(9600), source = console_at(9600, :seven_even)
  cable.print(".".repeat(70))

  // Each low pulse is two fifths of a bit too long.
  source.say("abcdefghijklmnop", gap: 1)
  var ticks_high = 1000
  for is_high in source.record() {
    ticks_high = if is_high { ticks_high + 1 } else { 0 }
    cable.tick(ticks_high > 42)
  }

  cable.expect_answer_is_heard()
}

type Baud = Int where 4800 <= it <= 115_200
type Percent = Int where -8 <= it <= 8
type Strays = List<u8> where it.size <= 3
type TenthsOfBit = Int where 1 <= it <= 100
type Bits = Int where 0 <= it <= 1000

// Noise may begin with a few well-formed characters, in any format and at a speed that's a little
// wrong.
data Burst {
  strays: Strays,
  stray_format: Format,
  stray_error: Percent,
  seed: u16,
  longest: TenthsOfBit,
  length: Bits,
}

// The console prints the last so many characters of its greeting, and then the input floats.
// That may happen several times over.
data Episode { said: Said, burst: Burst, times: Times }
type Times = Int where 1 <= it <= 4
type Said = Int where 0 <= it <= greeting.size
type Episodes = List<Episode> where it.size <= 6

fn Cable.disturb(edit self, burst: Burst) {
  bit = @console.ticks_per_bit
  if not burst.strays.is_empty() {
    var source = Device(bit * (1.0 + F64(burst.stray_error) / 100.0), burst.stray_format)
    source.say(burst.strays)
    source.say_levels("0".repeat(24))  // The rest of the noise mustn't lengthen their run.
    @hear(source.record())
  }

  longest = (bit * F64(burst.longest) / 10.0).to_int_clamped(1, second)
  @float(burst.seed, longest, ticks: (bit * F64(burst.length)).to_int_clamped(0, second))
}

test "whatever a loose cable does, its console is understood" (baud: Baud, episodes: Episodes) {
  set_time_limit(120s)
  format = each(Format.all)
  var cable = Cable.silent(baud, format)
  cable.greet()
  for episode in episodes {
    for _ in 0..episode.times {
      cable.print(greeting.last_bytes(episode.said))
      before = cable.measured()
      expect cable.driver.send(0, answer) == answer.size
      expected = cable.console.heard + answer.bytes
      cable.disturb(episode.burst)
      cable.idle(12 * answer.size)
      expect cable.console.heard == expected
      cable.expect_answer_is_heard()
      expect is_within(2, cable.measured(), of: before) and is_within(2, cable.measured(), of: baud)
      expect cable.driver.settings(0)?.format == format
    }
  }
}
