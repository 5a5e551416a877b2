// A console whose clock jumps, or that's set to another speed.
import random
import softuart { Format }
import ./cable { Cable, console_at, greeting, second }

test "a clock that jumps by 6 or 7% with no noise is answered after a short prompt" {
  var cable = Cable(9600, each(Format.eight_none, Format.eight_even))
  cable.console.ticks_per_bit *= each(0.93, 0.94, 1.06, 1.07)
  cable.print("\r\nUsername: ")
  cable.expect_answer_is_heard()
}

test "a console whose clock is 6% from the last one's is answered after a short prompt" {
  var cable = Cable(9600)
  cable.float(seed: 1, ticks: second / 10)
  cable.console.ticks_per_bit *= each(0.94, 1.06)
  cable.print("Username: ")
  cable.expect_answer_is_heard()
}

test "a console at another speed is found after noise" {
  var cable = Cable(9600)
  cable.float(seed: 1)
  cable.idle(1000)
  cable.console = console_at(19_200, :eight_none)
  cable.greet()
  expect cable.transcript.ends_with("<19200 8N1>{greeting}")
  cable.expect_answer_is_heard()
}

test "noise that ended long ago doesn't cost a new console its first words" {
  var cable = Cable(57_600, each(Format.all))
  cable.float(seed: each(1..=8), longest: 60, ticks: 5000)
  for _ in 0..2 {
    cable.greet()
    cable.idle(5000)
  }

  cable.console = console_at(115_200, cable.console.format)
  cable.greet()
  expect cable.transcript.ends_with("<115200 {cable.console.format.label}>{greeting}")
}

test "if nothing is received through two changes of speed, only the last notice is kept" {
  var cable = Cable.silent(9600)
  for baud in [9600, 19_200, 38_400] { cable.greet_unread(baud) }
  cable.idle(1)
  expect cable.transcript.starts_with(greeting) and cable.notices() == 1
  expect cable.transcript.ends_with("<38400 8N1>{greeting}")
}

// Plugs in a console at another speed, which prints this with some idle bits after each character.
fn Cable.change_speed(edit self, baud: Int, text: Str, gap: Size) {
  @console = console_at(baud, @console.format)
  @console.pause(20)
  @console.say(text, gap)
  @idle(0)
}

test "a console that slows to a quarter is found from a prompt that has pauses in it" {
  var cable = Cable(38_400)
  cable.change_speed(9600, "Username: ", gap: each(8, 10, 20, 100))
  cable.expect_to_be_understood()
  expect cable.transcript.ends_with("<9600 8N1>Username: ")
}

test "a console that slows to a third is heard from its first character, through its pauses" {
  var cable = Cable(57_600)
  cable.change_speed(19_200, greeting, gap: 20)
  cable.expect_to_be_understood()
  expect cable.transcript.ends_with("<19200 8N1>{greeting}")
}

test "one last character at the old speed doesn't cost a slower console its first" {
  var cable = Cable(38_400, each(Format.eight_none, Format.eight_odd))
  cable.print(each(" ", "#"))
  cable.idle(50)
  cable.change_speed(19_200, "User Acces", gap: each(9, 60))
  expect cable.transcript.ends_with("<19200 {cable.console.format.label}>User Acces")
}

const speeds = [115_200, 57_600, 38_400, 28_800, 19_200, 14_400, 9600]
const words = "{greeting}admin\r\nPassword: \r\ncore-1>show ip interface brief\r\nhost login: "

type Start = Int where 0 <= it <= words.size - 20
type Length = Int where 10 <= it <= 20
type Gap = Int where 0 <= it <= 100

test "whatever a line with no settings finds, a faster line finds too, from the same character" (
  format: Format,
  start: Start,
  length: Length,
  gap: Gap,
  seed: u16,
) {
  set_time_limit(120s)
  var rng = random.new(seed)
  slower = 1 + rng.below(speeds.size - 1)
  var changed = Cable(speeds[rng.below(slower)], format)
  changed.print(words.last_bytes(rng.below(12)))
  changed.idle(50)

  var fresh = Cable.silent(speeds[slower], format)
  text = words[start..start + length]
  fresh.change_speed(speeds[slower], text, gap)
  fresh.idle(50)
  if fresh.settings() == "none" { return }

  changed.change_speed(speeds[slower], text, gap)
  changed.expect_to_be_understood()
  expect changed.transcript.ends_with(fresh.transcript)
}
