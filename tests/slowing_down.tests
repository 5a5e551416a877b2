// A console that slows down, and pauses between its characters.
import ./cable { Cable, console_at, greeting }

// Plugs in a console at another speed, which prints this with some idle bits after each character.
fn Cable.change_speed(edit self, baud: Int, text: Str, gap: Size) {
  @console = console_at(baud, @console.format)
  @console.pause(20)
  @console.say(text, gap)
  @idle(0)
}

test "a console that slows to a quarter is found from a prompt that has pauses in it" {
  var cable = Cable(38_400)
  cable.change_speed(9600, "Username: ", gap: each(8, 10, 20, 100))
  cable.expect_to_be_understood()
  expect cable.transcript.ends_with("<9600 8N1>Username: ")
}

test "a console that slows to a third is heard from its first character, through its pauses" {
  var cable = Cable(57_600)
  cable.change_speed(19_200, greeting, gap: 20)
  cable.expect_to_be_understood()
  expect cable.transcript.ends_with("<19200 8N1>{greeting}")
}
