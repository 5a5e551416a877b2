// A console that slows down, and pauses between its characters.
import random
import softuart { Format }
import ./cable { Cable, console_at, greeting }

// Plugs in a console at another speed, which prints this with some idle bits after each character.
fn Cable.change_speed(edit self, baud: Int, text: Str, gap: Size) {
  @console = console_at(baud, @console.format)
  @console.pause(20)
  @console.say(text, gap)
  @idle(0)
}

test "a console that slows to a quarter is found from a prompt that has pauses in it" {
  var cable = Cable(38_400)
  cable.change_speed(9600, "Username: ", gap: each(8, 10, 20, 100))
  cable.expect_to_be_understood()
  expect cable.transcript.ends_with("<9600 8N1>Username: ")
}

test "a console that slows to a third is heard from its first character, through its pauses" {
  var cable = Cable(57_600)
  cable.change_speed(19_200, greeting, gap: 20)
  cable.expect_to_be_understood()
  expect cable.transcript.ends_with("<19200 8N1>{greeting}")
}

test "one last character at the old speed doesn't cost a slower console its first" {
  var cable = Cable(38_400, each(Format.eight_none, Format.eight_odd))
  cable.print(each(" ", "#"))
  cable.idle(50)
  cable.change_speed(19_200, "User Acces", gap: each(9, 60))
  expect cable.transcript.ends_with("<19200 {cable.console.format.label}>User Acces")
}

const speeds = [115_200, 57_600, 38_400, 28_800, 19_200, 14_400, 9600]
const words = "{greeting}admin\r\nPassword: \r\ncore-1>show ip interface brief\r\nhost login: "

type Start = Int where 0 <= it <= words.size - 20
type Length = Int where 10 <= it <= 20
type Gap = Int where 0 <= it <= 100

test "whatever a line with no settings finds, a faster line finds too, from the same character" (
  format: Format,
  start: Start,
  length: Length,
  gap: Gap,
  seed: u16,
) {
  set_time_limit(120s)
  var rng = random.new(seed)
  slower = 1 + rng.below(speeds.size - 1)
  var changed = Cable(speeds[rng.below(slower)], format)
  changed.print(words.last_bytes(rng.below(12)))
  changed.idle(50)

  var fresh = Cable.silent(speeds[slower], format)
  text = words[start..start + length]
  fresh.change_speed(speeds[slower], text, gap)
  fresh.idle(50)
  if fresh.settings() == "none" { return }

  changed.change_speed(speeds[slower], text, gap)
  changed.expect_to_be_understood()
  expect changed.transcript.ends_with(fresh.transcript)
}
