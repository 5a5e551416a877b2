// Consoles with seven data bits, and a list of only 7E1 and 7O1, with which a short prompt is
// enough.
import softuart { Format }
import ./cable { Cable, answer, console_at }

const seven_bits = [Format.seven_even, Format.seven_odd]

test "a seven-bit line takes bytes that have a top bit, and sends them without it" {
  var cable = Cable(9600, each(seven_bits))
  expect cable.driver.send(0, [0xc3, 0xa9]) == 2
  cable.idle(50)
  expect cable.console.heard == "C)".bytes and cable.console.errors == 0
}

fn Cable.prompt(edit self, format: Format, text: Str) {
  @queue_answer()
  @console.format = format
  @idle(20)
  @print(text)
}

test "a seven-bit console is adopted from one prompt" {
  (format, prompt) = (each(seven_bits), each("\r\nlogin: ", "\r\nRouter>"))
  var cable = Cable.listing(each(seven_bits.list(), [format]))
  cable.prompt(format, prompt)
  cable.idle(100)
  expect cable.transcript == "<9600 {format.label}>{prompt}"
  expect cable.console.heard == answer.bytes and cable.console.errors == 0
}

test "a prompt that's being held is adopted within a bit of being given the list" {
  (format, prompt) = (each(seven_bits), each("\r\nlogin: ", "\r\nRouter>"))
  var cable = Cable.listing(each(Format.all.list(), [Format.eight_none]))
  cable.prompt(format, prompt)
  cable.idle(1000)
  expect cable.settings() == "none" and cable.refused() == "none" and cable.has_sent_nothing()

  cable.driver.set_list(0, seven_bits)
  cable.idle(1)
  expect cable.transcript == "<9600 {format.label}>{prompt}"
  cable.idle(100)
  expect cable.console.heard == answer.bytes and cable.console.errors == 0
}

test "seven characters are still too few, and so are three different ones" {
  var cable = Cable.listing(seven_bits)
  cable.prompt(each(seven_bits), each("Router>", "abcabcabcabc"))
  cable.idle(1000)
  expect cable.transcript == "" and cable.has_sent_nothing() and cable.refused() == "none"
}

test "a list with any format of eight bits still needs twelve different characters" {
  other = each(Format.eight_none, Format.eight_even, Format.eight_odd)
  var cable = Cable.listing([:seven_even, :seven_odd, other])
  cable.prompt(each(seven_bits), "\r\nlogin: ")
  cable.idle(1000)
  expect cable.transcript == "" and cable.has_sent_nothing()
}

type Ascii = u8 where it < 128
type Baud = Int where 19_200 <= it <= 125_000
type Gap = Int where 0 <= it <= 12

test "plain ASCII in 8N1 never passes for seven bits" (
  bursts: List<List<Ascii>>,
  baud: Baud,
  gap: Gap,
) {
  var cable = Cable.listing(seven_bits)
  cable.console = console_at(baud, :eight_none)
  for burst in bursts {
    cable.idle(20)
    cable.console.say(burst.map(byte => u8(byte)), gap)
  }

  cable.idle(50)
  expect cable.transcript == ""
}

test "ASCII that has only one parity doesn't pass for seven bits either" {
  var cable = Cable.listing(seven_bits)
  cable.prompt(:eight_none, each("abdghkmnsuvy12478", "cefijloqrtwx03569").repeat(5))
  cable.idle(50)
  expect cable.transcript == "" and cable.has_sent_nothing()
}

test "a prompt at the wrong speed or with the wrong parity is refused" {
  var cable = if each(true, false) {
    Cable.listing([:seven_odd])
  } else {
    Cable.listing(seven_bits, [19_200])
  }

  cable.prompt(:seven_even, "\r\nlogin: ")
  cable.idle(100)
  expect cable.transcript == "" and cable.has_sent_nothing() and cable.refused() == "9600 7E1"
}
