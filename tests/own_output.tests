// A line whose input picks up its own output, or whose console echoes it.
import random
import softuart { Format }
import ./cable { Cable, answer, console_at, is_within }

// The cable is loose, and the input is the output of the tick before.
fn Cable.poll_itself(edit self, command: [u8], times: Size, baud: Int) {
  for _ in 0..times {
    expect @driver.send(0, command) == command.size
    while @driver.unsent(0) > 0 {
      @tick(@is_output_high)
      expect is_within(2, @measured(), of: baud)
    }
  }
}

// The input is the output of the tick before, until all has been sent and two more frames are over.
fn Cable.loop_back(edit self) {
  @transcript.clear()
  while @driver.unsent(0) > 0 or @driver.has_break(0) { @tick(@is_output_high) }
  for _ in 0..2100 { @tick(@is_output_high) }
}

test "a line's own output is received like a console's, with no error and no notice" {
  var cable = Cable(9600)
  commands = "show version\r".repeat(3)
  expect cable.driver.send(0, commands) == 39
  cable.loop_back()
  expect cable.transcript == commands
}

test "a line's own break is received as one break, ahead of the bytes that waited for it" {
  var cable = Cable(9600)
  cable.driver.send_break(0, 100)
  cable.queue_answer()
  cable.loop_back()
  expect cable.transcript == "<line_break>{answer}" and cable.settings() == "9600 8N1"
}

test "a line that hears five thousand of its own commands is still understood" {
  set_time_limit(120s)
  var cable = Cable(115_200)
  cable.poll_itself("show version\r", times: 5000, baud: 115_200)
  cable.console = console_at(115_200, :eight_none)
  cable.expect_to_be_understood()
}

test "glitches on a loose cable don't let the line's own output move its speed" {
  set_time_limit(120s)
  var cable = Cable(115_200, each(Format.eight_none, Format.eight_even, Format.eight_odd))
  var rng = random.new(1)
  for _ in 0..3000 {
    expect cable.driver.send(0, "show version\r") == 13
    while cable.driver.unsent(0) > 0 { cable.pass(cable.is_output_high != (rng.below(300) == 0)) }
    expect is_within(2, cable.measured(), of: 115_200)
  }
}

type Command = List<u8> where 1 <= it.size <= 12
type Baud = Int where 57_600 <= it <= 125_000
type Delay = Int where 1 <= it <= 60
type Pause = Int where 0 <= it <= 12

// The cable may come loose during a character, which can leave the line out of step with itself.
test "whatever a line sends, hearing it never moves its speed" (
  command: Command,
  format: Format,
  baud: Baud,
  delay: Delay,
  pause: Pause,
  seed: u16,
) {
  set_time_limit(120s)
  var cable = Cable.silent(baud, format), wire = Deque<Bool>()
  cable.greet()
  before = cable.measured()
  for _ in 1..delay { wire.push_back(true) }

  var rng = random.new(seed), ticks_idle = 0
  comes_loose = rng.below(200)
  for tick in 0..50_000 {
    ticks_idle = if cable.driver.unsent(0) == 0 { ticks_idle + 1 } else { 0 }
    if ticks_idle > pause { expect cable.driver.send(0, command) == command.size }
    wire.push_back(cable.is_output_high or tick < comes_loose)
    cable.tick(wire.pop_front())
    expect is_within(1, cable.measured(), of: before)
  }

  expect cable.driver.settings(0)?.format == format
}

// The console echoes this text thirty times, `latency` bits after it has heard each character, and
// its bits grow by `drift` each time.
fn Cable.expect_echo(edit self, text: Str, latency: F64, drift: F64) {
  var wire = Deque<Bool>(), echoed = 0
  for _ in 0..=(latency * @console.ticks_per_bit).to_int_clamped(0, 100) { wire.push_back(true) }

  @transcript.clear()
  for _ in 0..30 {
    @console.ticks_per_bit *= drift
    expect @driver.send(0, text) == text.size
    while @driver.unsent(0) > 0 or @console.is_talking() {
      wire.push_back(@console.tick(@is_output_high))
      @pass(wire.pop_front() else true)
      if echoed < @console.heard.size {
        @console.say([@console.heard[echoed]])
        echoed += 1
      }
    }
  }

  @hear(wire.map(is_high => is_high))
  @expect_to_be_understood()
  expect @transcript == text.repeat(30)
}

// After half a bit, the echo of one character is in step with the sending of the next.
const latencies = [0.0, 0.5, 0.7, 3.0]

test "a console that echoes what's typed is read, and followed as it drifts" {
  set_time_limit(120s)
  var cable = Cable(each(38_400, 115_200), each(Format.eight_none, Format.seven_even))
  text = each("show version\r".repeat(4), "!".repeat(52))
  cable.expect_echo(text, each(latencies), drift: each(0.998, 1.002))
  expect cable.is_following(percent: 1.0)
}

// These come as fast as they're sent, so the time between them always seems to fit the line's
// speed.
test "an echo is followed though each character's last fall is only two bits from its start" {
  var cable = Cable(each(57_600, 115_200), :seven_even)
  cable.expect_echo("a".repeat(50), each(latencies), drift: each(0.998, 1.002))
}
