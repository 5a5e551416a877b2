// Helpers for tests of one console, through the public calls.
import softuart { Driver, Format, Settings }
import softuart/simulation { Device }
import ../src/wire { transcribe }
import ./noise { Noise }

pub const timer_rate = 1_000_000
pub const second = timer_rate
pub const greeting = "User Access Verification\r\nUsername: "
pub const answer = "admin\r"
pub const digits = "0123456789 abcdef"

// A console on line 0, whose events are received as they come.
pub data Cable {
  driver: Driver = Driver(timer_rate),
  console: Device,
  is_output_high: Bool = true,
  // The events, with all but the bytes in angle brackets.
  transcript: Text = "",
}

// A console that hasn't spoken yet.
pub fn Cable.silent(baud: Int, format: Format = :eight_none) -> Cable {
  Cable { console: console_at(baud, format) }
}

// A console that has greeted the line, at a speed that's its own name.
pub fn Cable.new(baud: Int, format: Format = :eight_none) -> Cable {
  var cable = Cable.silent(baud, format)
  cable.greet()
  expect cable.transcript == "<{baud} {format.label}>{greeting}"
  cable
}

// A silent console, on a line that has been given a list.
pub fn Cable.listing(formats: [Format] = Format.all, speeds: [Int]? = none) -> Cable {
  var cable = Cable.silent(9600)
  cable.driver.set_list(0, formats, speeds)
  cable
}

pub fn console_at(baud: Int, format: Format) -> Device {
  Device(F64(timer_rate) / F64(baud), format)
}

// Gives a console its greeting to say, with some idle bits on each side.
pub fn queue_greeting(edit console: Device, before: Size = 20, after: Size = 50) {
  console.pause(before)
  console.say(greeting)
  console.pause(after)
}

// The driver hears the console, unless it's given some noise instead.
pub fn Cable.tick(edit self, noise: Bool? = none) {
  from_console = @console.tick(@is_output_high)
  @pass(noise else from_console)
}

// Passes a tick for the driver alone.
pub fn Cable.pass(edit self, is_input_high: Bool) {
  @is_output_high = @driver.tick(0xfffe | u16(is_input_high)) & 1 == 1
  while @driver.receive(0) is some(event) { transcribe(edit @transcript, event) }
}

// The driver hears these samples instead of the console.
pub fn Cable.hear(edit self, samples: [Bool]) {
  for is_high in samples { @tick(is_high) }
}

// The same, through a wire that makes each low `delay` ticks too long.
pub fn Cable.hear_with_late_rises(edit self, samples: [Bool], delay: Size) {
  var ticks_high = delay
  for is_high in samples {
    ticks_high = if is_high { ticks_high + 1 } else { 0 }
    @tick(ticks_high > delay)
  }
}

pub fn Cable.play(edit self, edit noise: Noise, ticks: Int) {
  for _ in 0..ticks { @tick(noise.next_level()) }
}

// The input floats for some ticks, and is then idle.
pub fn Cable.float(edit self, seed: Int, longest: Int = 300, ticks: Int = second) {
  var noise = Noise(seed, longest)
  @play(edit noise, ticks)
  @idle(50)
}

// Plays characters that didn't come from the console, and then a long low, so that any noise after
// them can't lengthen their run.
pub fn Cable.hear_strays(edit self, bytes: [u8], format: Format, percent_slow: Int = 0) {
  var source = Device(@console.ticks_per_bit * (1.0 + F64(percent_slow) / 100.0), format)
  source.say(bytes)
  source.say_levels("0".repeat(24))
  @hear(source.record())
}

// Returns the samples of a new console that's set as this one is, and says these bytes.
pub fn Cable.samples_of(self, bytes: [u8], gap: Size = 0) -> List<Bool> {
  var source = Device(@console.ticks_per_bit, @console.format)
  source.say(bytes, gap)
  source.record()
}

pub fn Cable.idle(edit self, bits: Size) {
  @console.pause(bits)
  while @console.is_talking() { @tick() }
}

pub fn Cable.print(edit self, text: Str) {
  @console.say(text)
  @idle(0)
}

pub fn Cable.greet(edit self) {
  queue_greeting(edit @console)
  @idle(0)
}

// Plugs in another console, which greets.
pub fn Cable.greet_as(edit self, baud: Int, format: Format = :eight_none) {
  @console = console_at(baud, format)
  @greet()
}

// The console says all that it has queued, and the events are left in the driver.
pub fn Cable.leave_unread(edit self) {
  for is_high in @console.record() { _ = @driver.tick(0xfffe | u16(is_high)) }
}

// Like `greet_as`, but the events are left in the driver.
pub fn Cable.greet_unread(edit self, baud: Int) {
  @console = console_at(baud, :eight_none)
  queue_greeting(edit @console)
  @leave_unread()
}

pub fn Cable.queue_answer(edit self) { expect @driver.send(0, answer) == answer.size }

pub fn Cable.has_sent_nothing(self) -> Bool {
  @driver.unsent(0) == answer.size and @console.heard == [] and @console.errors == 0
}

// How many notices of settings the transcript has.
pub fn Cable.notices(self) -> Int {
  Format.all.sum(format => @transcript.count(" {format.label}>"))
}

pub fn Cable.settings(self) -> Text { label_of(@driver.settings(0)) }

pub fn Cable.refused(self) -> Text { label_of(@driver.refused(0)) }

fn label_of(settings: Settings?) -> Text { settings.map(known => "{known}") else "none" }

pub fn Cable.measured(self) -> Int { @driver.measured_baud(0) else panic("the line has settings") }

// Whether the measured speed is less than this far from the one that the console has now.
pub fn Cable.is_following(self, percent: F64) -> Bool {
  (F64(@measured()) * @console.ticks_per_bit / F64(timer_rate) - 1.0).abs() * 100.0 < percent
}

pub fn is_within(percent: Int, value: Int, of: Int) -> Bool {
  (value - of).abs() * 100 <= percent * of
}

pub fn Cable.expect_answer_is_heard(edit self) {
  expected = @console.heard + answer.bytes
  expect @driver.send(0, answer) == answer.size
  @idle(12 * answer.size)
  expect @console.heard == expected and @console.errors == 0
}

// The console has been left waiting at its prompt, and can read what's typed there.
pub fn Cable.expect_to_be_understood(edit self) {
  @idle(50)
  @expect_answer_is_heard()
}
