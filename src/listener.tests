import random
import ./clock { longest_pulse }
import ./format { Format }
import ./history { Pulse }
import ./wire { banner, is_near, levels, pulses_of, spoken, transcribe }
import ../simulation { Device, add_spikes }

fn listener(capacity: Size = 1000) -> Listener { Listener(960_000, 8, capacity) }

// Calls the listener only at edges and when it asks, as the driver does.
fn Listener.hear(edit self, samples: [Bool]) { @hear_pulses(pulses_of(samples)) }

fn Listener.hear_pulses(edit self, pulses: [Pulse]) {
  for pulse in pulses {
    if pulse.is_high != @history.current.is_high { @flip(fall_ages: 0) }
    var left = pulse.ticks
    while left > 0 {
      ticks = min(left, @ticks_to_wake() else left)
      @hold(ticks)
      left -= ticks
    }
  }
}

fn Listener.transcript(edit self) -> Text {
  var text = ""
  while @next() is some(event) { transcribe(edit text, event) }
  text
}

test "the settings are announced, and then everything that the console said" {
  format = each(Format.all)
  var line = listener()
  line.hear(spoken(banner, 100.0, format))
  expect line.transcript() == "<9600 {format.label}>{banner}"
  expect line.ticks_to_wake() is none
}

test "nothing comes out until enough characters have framed, however slowly they come" {
  var line = Listener(960_000, each(4, 8, 20), 100)
  text = "acegikmoqsuwyACEGIKM".first_bytes(line.characters_to_adopt)
  for byte in text.bytes {
    expect line.settings() is none and line.timing() is none and line.next() is none
    line.hear(spoken([byte], 100.0))
  }

  expect line.transcript() == "<9600 8N1>{text}"
}

type Strays = List<u8> where it.size <= 3

test "a few stray frames don't decide the format of a seven-bit console" (strays: Strays) {
  format = each(Format.seven_even, Format.seven_odd)
  gap = each(0, 2)
  var line = listener(), source = Device(10.0, :eight_none)
  source.pause(12)
  source.say(strays, gap)
  source.format = format
  source.say(banner, gap)
  source.pause(12)
  line.hear(source.record())
  transcript = line.transcript()
  expect transcript.starts_with("<96000 {format.label}>") and transcript.ends_with(banner)
}

test "text with a few top bits is still 8N1, and is heard in full" (strays: Strays) {
  bytes = strays + banner.bytes
  var line = listener()
  line.hear(spoken(bytes, 10.0, gap: each(0, 2)))
  expect line.next() == :adopted(Settings { baud: 96_000, format: :eight_none })
  for byte in bytes { expect line.next() == :byte(byte) }
}

test "line errors come out in their places" {
  var line = listener()
  line.hear(spoken(banner, 100.0, :eight_even))
  _ = line.transcript()

  line.hear(spoken("a", 100.0, :eight_odd))
  line.hear(spoken("b", 100.0, :eight_even))
  line.hear(levels("0" + "10000010" + "0" + "0" + "111", 100.0))
  line.hear(spoken("c", 100.0, :eight_even))
  line.hear(levels("0".repeat(40) + "111", 100.0))
  expect line.transcript() == "<parity_error(97)>b<framing_error(65)>c<line_break>"
}

test "what doesn't fit is counted, both at adoption and after it" {
  var line = listener(capacity: 5)
  line.hear(spoken("Password: secret", 100.0))
  expect line.transcript() == "<9600 8N1>Passw<lost(11)>"
  line.hear(spoken("1234567", 100.0))
  expect line.transcript() == "12345<lost(2)>"
  expect line.inbox.lost == 13
}

test "a long run before adoption isn't lost while the buffer has room" {
  text = ".".repeat(100) + banner
  var line = listener(capacity: each(text.size, 256))
  line.hear(spoken(text, 100.0))
  expect line.transcript() == "<9600 8N1>{text}" and line.inbox.lost == 0
}

test "a run that's longer than the buffer loses just what doesn't fit, and keeps its end" {
  var line = listener(capacity: 256)
  line.hear(spoken(".".repeat(300) + "log", 100.0))
  expect line.transcript() == "<9600 8N1><lost(47)>" + ".".repeat(253) + "log"
}

test "forgetting keeps what was decoded, and doesn't decode it again" {
  var line = listener()
  line.hear(spoken(banner, 100.0))
  expect line.next() is :adopted(_)
  line.forget()
  expect line.settings() is none
  line.hear(spoken("Password: ", 100.0))
  expect line.transcript() == "{banner}<9600 8N1>Password: "
}

test "a line that's forgotten again and again is found each time, from its first character" {
  var line = listener()
  speed = each(8.92, 10.39, 11.98)
  format = each(Format.all)
  text = banner.trim_start()
  for _ in 0..10 {
    line.hear(spoken(text, speed, format))
    expect line.transcript().ends_with(" {format.label}>{text}")
    line.forget()
  }
}

fn locked_at(ticks_per_bit: F64, format: Format = :eight_none) -> Listener {
  var line = listener()
  line.hear(spoken(banner, ticks_per_bit, format))
  expect line.transcript().ends_with(">{banner}")
  line
}

test "a console that changes speed is found again, and its first words are recovered" {
  (before, after) = each((100, 50), (50, 100), (100, 25), (400, 10), (10, 400), (25, 75), (75, 50))
  var line = locked_at(F64(before))
  line.hear(spoken(banner, F64(after)))
  expect line.transcript().ends_with("<{960_000 / after} 8N1>{banner}")
}

test "a console that triples its speed is found from a short prompt" {
  var line = locked_at(50.0)
  line.hear(spoken("\r\nUsername: ", 50.0 / 3.0))
  expect line.transcript().ends_with("<57600 8N1>\r\nUsername: ")
}

test "words that are enough for a line with no settings are enough after a change of speed" {
  set_time_limit(120s)
  locked = locked_at(each(8.0, 12.0, 24.0, 36.0, 48.0, 72.0, 96.0, 144.0, 192.0, 384.0, 1536.0))
  text = "{banner}admin\r\nPassword: \r\ncore-1>show ip interface brief\r\nhost login: "
  for start in 0..text.size - 12 {
    samples = List.filled(2000, true) + spoken(text[start..start + 12], 16.0)
    var fresh = listener(), changed = copy locked
    fresh.hear(samples)
    changed.hear(samples)
    if fresh.has_settings() { expect changed.transcript().ends_with(fresh.transcript()) }
  }
}

test "a console that changes to a format that causes errors is found again" {
  (before, after) = each(
    (Format.eight_none, Format.eight_even),
    (Format.seven_even, Format.eight_none),
    (Format.seven_even, Format.seven_odd),
    (Format.eight_odd, Format.eight_even),
  )

  var line = locked_at(20.0, before)
  line.hear(spoken(banner.repeat(2), 20.0, after))
  _ = line.transcript()
  expect line.settings()?.format == after and line.inbox.decoded == 3 * banner.size
  line.hear(spoken("ok", 20.0, after))
  expect line.transcript() == "ok"
}

test "noise and breaks don't take the settings away, or repeat what was delivered" {
  var line = locked_at(100.0)
  var spikes = List.filled(30_000, true)
  add_spikes(edit spikes, width: 10, spacing: 100, seed: 1)
  line.hear(spikes)
  line.hear(levels(("0".repeat(20) + "1111").repeat(10), 100.0))
  expect line.settings() == Settings { baud: 9600, format: :eight_none }

  line.hear(spoken(banner, 100.0))
  expect line.transcript() == "<line_break>".repeat(10) + banner
  expect line.lock?.trust.is_in_doubt == false
}

test "going back to an earlier speed doesn't repeat what was said at it" {
  var line = locked_at(400.0)
  line.hear(spoken("Password: ", 8.0))
  expect line.settings()?.baud == 115_200
  line.hear(spoken("Welcome back", 400.0))
  expect line.transcript().ends_with("<2400 8N1>Welcome back")
}

// A line at twenty ticks a bit, whose console's last words have been received and followed by
// quiet.
fn resting_after(words: Str, format: Format) -> Listener {
  var line = locked_at(20.0, format)
  line.hear(spoken(words, 20.0, format) + List.filled(1000, true))
  expect line.transcript() == words
  line
}

test "a console that slows by a tenth doesn't have its old words delivered again" {
  var line = resting_after("show ip interf", :seven_odd)
  line.hear(spoken("host ttyS0 host login: ", 22.0, :seven_odd))
  expect line.transcript().ends_with(" 7O1>host ttyS0 host login: ")
}

test "a console's old words don't vouch for hum" {
  var line = resting_after("core-1>show ip interf", :seven_odd)
  line.hear(List.filled_by(4000, i => i % 45 >= 22))
  expect line.settings() == Settings { baud: 48_000, format: :seven_odd }
}

test "whatever comes after a quiet is judged without the words that were received before it" {
  set_time_limit(120s)
  format = each(Format.all)
  resting = resting_after(each("core-1>show ip interf", "Router#", "Username: "), format)
  for percent in -15..=15 {
    stretch = 1.0 + F64(percent) / 100.0
    for words in ["hernet0/1, changed state to up", "host ttyS0 host login: "] {
      var line = copy resting
      line.hear(spoken(words, 20.0 * stretch, format))
      (_, after_notice) = line.transcript().cut_bytes("{format.label}>")
      expect after_notice is none or after_notice is some(text) and words.ends_with(text)
    }

    for bits in 1..=3 {
      var line = copy resting
      ticks = (F64(20 * bits) * stretch).to_int_clamped(1, 100)
      line.hear(List.filled_by(4000, i => i / ticks % 2 == 1))
      expect line.timing() is some(timing)
        and timing.format == format
        and is_near(timing.period, 20.0, percent: 2.0)
    }
  }
}

test "a short word at half the speed is recovered, though it caused no error" {
  var line = resting_after("Router#", :eight_none)
  quiet = List.filled(2000, true)
  line.hear(quiet + spoken("oo", 40.0) + quiet)
  expect not line.transcript().contains("<")
  line.hear(spoken(banner, 40.0))
  expect line.transcript().ends_with(" 8N1>oo{banner}")
}

test "a change to seven bits is noticed, though it causes no errors" {
  (before, after) = each(
    (Format.eight_none, Format.seven_even),
    (Format.eight_none, Format.seven_odd),
    (Format.eight_even, Format.seven_odd),
    (Format.eight_odd, Format.seven_even),
  )

  var line = locked_at(10.0, before)
  line.hear(spoken(banner.repeat(3), 10.0, after, gap: 2))
  expect line.transcript().contains("<96000 {after.label}>")
  line.hear(spoken(banner, 10.0, after))
  expect line.transcript() == banner
}

test "binary data passes unchanged, and leaves the settings alone" (seed: u16) {
  format = each(Format.eight_none, Format.eight_even, Format.eight_odd)
  var line = locked_at(8.68, format), rng = random.new(seed)
  bytes = rng.bytes(300) + List.filled(100, u8(0xff)) + List.filled(100, u8(0))
  line.hear(spoken(bytes, 8.68, format))
  for byte in bytes { expect line.next() == :byte(byte) }
  expect line.next() is none
}

test "the slowest console is read, with the longest pause before it" {
  pulses = pulses_of(spoken(banner, 1.0, :eight_odd))
  var line = Listener(1 << 20, 8, 100)
  line.hold(longest_pulse)
  line.hear_pulses(pulses.map(pulse => Pulse { ..pulse, ticks: pulse.ticks << 20 }))
  expect line.transcript() == "<1 8O1>{banner}"
}

test "the slowest console gives one break when it's cut short, however long it stays down" {
  pulses = pulses_of(spoken(banner, 1.0, :eight_odd) + [false, true])
  var line = Listener(1 << 20, 8, 100)
  line.hear_pulses(pulses.map(pulse => Pulse { ..pulse, ticks: pulse.ticks << 20 }))
  line.hear_pulses(List.filled(3, Pulse { is_high: false, ticks: longest_pulse }))
  expect line.transcript() == "<1 8O1>{banner}<framing_error(1)><line_break>"
  expect line.ticks_to_wake() is none
}

type ShortPulse = Int where 1 <= it <= 120

test "a console is read again after any garbage" (short: List<ShortPulse>, long: List<Ticks>) {
  var line = if each(true, false) { locked_at(10.0) } else { listener() }
  lengths = short.map(ticks => Int(ticks)) + long.map(ticks => max(ticks, 1))
  line.hear_pulses(List.filled_by(lengths.size, i => Pulse {
    is_high: i % 2 == 1,
    ticks: lengths[i],
  }))

  line.hear(spoken(banner.repeat(2), 31.0))
  expect line.transcript().ends_with(banner)
}
