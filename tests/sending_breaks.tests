// A break that a line is asked to send.
import softuart { Driver, Format, Options, Pins }
import softuart/simulation { Device, Rack }
import ./cable { Cable, answer, console_at, greeting, is_within, queue_greeting, timer_rate }
import ./probe { Probe }

test "a break is low from the next tick for its length, on its own pin alone" {
  var driver = Cable(9600).driver
  driver.send_break(0, 250)
  for _ in 0..100_000 { expect driver.tick(0xffff) == 0xfffe }
  expect driver.has_break(0) and driver.unsent(0) == 0 and not driver.has_break(1)
  for _ in 0..150_000 { expect driver.tick(0xffff) == 0xfffe }
  for _ in 0..2000 { expect driver.tick(0xffff) == 0xffff }
  expect not driver.has_break(0)
  for _ in 0..10_000 { expect driver.tick(0xffff) == 0xffff }
}

test "bytes wait for a break and a frame of high, whether they're queued before it or during it" {
  var probe = Probe(9600)
  is_queued_first = each(true, false)
  if is_queued_first { probe.cable.queue_answer() }
  probe.send_break(100)
  probe.wait(50_000)
  if not is_queued_first { probe.cable.queue_answer() }
  probe.wait(50_000)
  expect probe.unsent() == 6

  probe.wait(10_000)
  expect probe.pulses[..2] == [0, 100_000] and is_within(1, probe.pulses[2], of: 1042)
  expect probe.has_delivered(answer, breaks: 1)
}

test "a break is low for two frames at least" {
  (baud, format, low) = each(
    (9600, Format.eight_none, 2083),
    (9600, Format.eight_even, 2292),
    (300, Format.eight_none, 66_667),
  )

  var probe = Probe(baud, format)
  probe.send_break(1)
  probe.wait(2 * low)
  expect probe.pulses is [0, ticks, _] and is_within(1, ticks, of: low)
}

test "the shortest break keeps its length if that's over two frames" {
  var probe = Probe(115_200)
  probe.send_break(1)
  probe.wait(3000)
  expect probe.pulses == [0, 1000, 2000]
}

test "a length outside the limits is rejected, and the longest is sent" {
  set_time_limit(120s)
  var driver = Cable(9600).driver
  for length in [0, 10_001, -1, Int.min_value(), Int.max_value()] {
    expect driver.send_break(0, length) fails :length_out_of_range(length)
    expect not driver.has_break(0) and driver.tick(0xffff) == 0xffff
  }

  driver.send_break(0, 10_000)
  for _ in 0..10_000_000 { expect driver.tick(0xffff) == 0xfffe }
  expect driver.tick(0xffff) == 0xffff
}

test "neither a second break nor discarding changes the first" {
  var probe = Probe(9600)
  probe.send_break(100)
  probe.wait(50_000)
  expect probe.send_break(500) fails :break_not_over
  probe.cable.queue_answer()
  expect probe.cable.driver.discard_unsent(0) == 6
  probe.wait(52_000)
  expect probe.pulses == [0, 100_000, 2000]

  probe.send_break(500)
  probe.wait(510_000)
  expect probe.pulses == [0, 100_000, 2000, 500_000, 10_000]
}

test "a break lasts from the call to the end of its high" {
  var probe = Probe(9600)
  probe.send_break(3)
  while probe.has_break() {
    expect probe.send_break(5) fails :break_not_over
    probe.wait(1)
  }

  probe.send_break(5)
  probe.wait(6000)
  expect probe.pulses is [0, 3000, high, 5000, 1000] and is_within(1, high, of: 1042)
}

fn run_for(edit driver: Driver, edit rack: Rack, ticks: Size) {
  with Pins = edit rack {
    for _ in 0..ticks { driver.on_timer() }
  }
}

test "during a break, its line goes on receiving and another goes on sending" {
  var driver = Driver(timer_rate), rack = Rack(console_at(9600, :eight_none))
  for line in 0..2 { queue_greeting(edit rack.devices[line]) }
  run_for(edit driver, edit rack, 50_000)
  while driver.receive(0) is not none {}

  driver.send_break(0, 250)
  queue_greeting(edit rack.devices[0])
  expect driver.send(1, answer) == 6
  run_for(edit driver, edit rack, 50_000)
  expect driver.has_break(0) and greeting.size == 36
  for byte in greeting.bytes { expect driver.receive(0) == :byte(byte) }
  expect driver.receive(0) is none
  expect rack.devices[1].heard == answer.bytes and rack.devices[1].errors == 0
}

// A line whose console has greeted it, on a timer of any rate.
fn greeted(rate: Int, baud: Int, options: Options = Options {}) -> Probe {
  console = Device(F64(rate) / F64(baud), :eight_none)
  var cable = Cable { driver: Driver(rate, options), console }
  cable.greet()
  Probe { cable }
}

test "a break is right to a tick when a millisecond isn't a whole number of them" {
  (milliseconds, low) = each((250, 11_025), (21, 927))
  var probe = greeted(rate: 44_100, baud: 1200)
  probe.send_break(milliseconds)
  probe.wait(low + 1000)
  expect probe.pulses == [0, low, 1000]
}

test "a break needs no room in the send buffer, and takes none" {
  var probe = greeted(timer_rate, 9600, Options { send_capacity: 6 })
  is_full_first = each(true, false)
  if is_full_first { probe.cable.queue_answer() }
  probe.send_break(5)
  if not is_full_first { probe.cable.queue_answer() }
  probe.wait(15_000)
  expect probe.has_delivered(answer, breaks: 1)
}

test "a character that has begun finishes first, and no byte is lost, repeated or reordered" {
  var probe = Probe(115_200, each(Format.all))
  probe.cable.queue_answer()
  probe.wait(each(0..600))
  begun = answer.size - (copy probe.cable.driver).discard_unsent(0)
  probe.send_break(1)

  // A frame is at most 96 ticks, so this is well into the low.
  probe.wait(500)
  expect probe.cable.console.heard == answer.bytes[..begun] and probe.unsent() == 6 - begun
  probe.wait(1400)
  expect probe.pulses.has(1000) and probe.has_delivered(answer, breaks: 1)
}

test "a break that waits for a character begins as its stop bit ends" {
  var probe = greeted(rate: 960_000, baud: 9600)
  _ = probe.cable.driver.send(0, [0, 0])
  probe.wait(each(1, 450, 901, 1000))
  probe.send_break(5)
  probe.wait(8000)
  expect probe.pulses[..6] == [0, 900, 100, 4800, 1000, 900]
}

test "a line with no settings rejects a break, and doesn't send it later" {
  var probe = Probe { cable: Cable.silent(9600) }
  expect probe.send_break(100) fails :no_settings
  queue_greeting(edit probe.cable.console)
  probe.wait(60_000)
  expect probe.cable.settings() == "9600 8N1" and probe.pulses == [60_000] and not probe.has_break()
}

fn rejection_of(milliseconds: Int) -> Text {
  var driver = Driver(timer_rate)
  driver.send_break(0, milliseconds) catch error { return "{error}" }
  "accepted"
}

test "the error for a rejected break says why a new line can't send it" {
  expect rejection_of(milliseconds: 0) == "a break lasts from 1 to 10000 ms, not 0"
  expect rejection_of(milliseconds: 100) == "a line can't send a break until it has settings"
}

fn Probe.lose_settings(edit self) {
  if each(true, false) { @cable.driver.forget(0) } else { @cable.driver.set_list(0, speeds: [300]) }
}

test "a break that hasn't begun is dropped if its line loses its settings" {
  var probe = Probe(9600)
  probe.cable.queue_answer()
  probe.wait(each(0, 500))
  probe.send_break(100)
  probe.lose_settings()
  probe.wait(1042)
  expect not probe.has_break()

  probe.cable.driver.set_list(0)
  queue_greeting(edit probe.cable.console)
  probe.wait(60_000)
  expect probe.has_delivered(answer, breaks: 0)
}

test "a break that has begun finishes though its line loses its settings, and finds them again" {
  var probe = Probe(9600)
  probe.cable.queue_answer()
  probe.send_break(100)
  probe.wait(1)
  probe.lose_settings()
  probe.cable.driver.set_list(0)
  is_found = each(true, false)
  if is_found { queue_greeting(edit probe.cable.console) }
  probe.wait(110_000)
  expect probe.pulses[..2] == [0, 100_000] and not probe.has_break()
  if is_found {
    expect is_within(1, probe.pulses[2], of: 1042) and probe.has_delivered(answer, breaks: 1)
  } else {
    expect probe.pulses.size == 3 and probe.unsent() == 6
  }
}

test "a console that slows down just after a break begins still takes it for one" {
  var probe = Probe(115_200)
  probe.cable.console = console_at(1200, :eight_none)
  queue_greeting(edit probe.cable.console)
  var ahead = copy probe.cable, ticks_to_adopt = 0
  while ahead.settings() != "1200 8N1" {
    ahead.tick()
    ticks_to_adopt += 1
  }

  probe.wait(ticks_to_adopt - 500)
  probe.send_break(1)
  probe.cable.queue_answer()
  probe.wait(80_000)
  expect is_within(1, probe.pulses[1], of: 16_667) and is_within(1, probe.pulses[2], of: 8333)
  expect probe.has_delivered(answer, breaks: 1)
}
