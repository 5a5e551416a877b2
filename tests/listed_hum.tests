// Hum that stops and starts, on lines that have a list.
import random
import softuart { Driver, Pins, line_count }
import softuart/simulation { Rack }
import ./cable { answer, console_at, is_within, queue_greeting, second, timer_rate }

// Each line's hum goes on and off at random, after `burst` ticks on average.
data Hum { hertz: Int, burst: Int, ticks: Int }

fn Driver.converse(edit self, edit rack: Rack, idle_bits: Size) {
  for edit console in rack.devices { console.pause(idle_bits) }
  while rack.devices.any(console => console.is_talking()) {
    with Pins = edit rack { @on_timer() }
  }
}

fn Driver.play(edit self, hum: Hum, seed: Int) {
  var rng = random.new(seed), humming: u16 = 0xffff
  for tick in 0..hum.ticks {
    if rng.below(hum.burst) < line_count { humming ^= 1 << rng.below(line_count) }
    is_low = tick * hum.hertz % second < second / 2
    _ = @tick(if is_low { ~humming } else { 0xffff })
  }
}

// Sixteen consoles greet, and have to hear their answers after the hum.
fn expect_to_outlast(hum: Hum, baud: Int, seed: Int) {
  var driver = Driver(timer_rate), rack = Rack(console_at(baud, :eight_none))
  for line, edit console in rack.devices {
    driver.set_list(line, speeds: [9600, 115_200])
    queue_greeting(edit console)
  }

  driver.converse(edit rack, idle_bits: 0)
  for line in 0..line_count { expect driver.receive(line) is some(:adopted(_)) }

  driver.play(hum, seed)
  driver.converse(edit rack, idle_bits: 50)
  for line in 0..line_count { expect driver.send(line, answer) == answer.size }
  driver.converse(edit rack, idle_bits: 12 * answer.size)

  for line, console in rack.devices {
    expect console.heard == answer.bytes and console.errors == 0
    expect driver.measured_baud(line) is some(measured) and is_within(2, measured, of: baud)
    while driver.receive(line) is some(event) { expect event is not :adopted(_) }
  }
}

test "every console is answered after ten seconds of mains hum" {
  set_time_limit(120s)
  hum = Hum { hertz: each(50, 60), burst: second / 5, ticks: 10 * second }
  expect_to_outlast(hum, baud: 9600, seed: 1)
}

test "every console is answered after a second of hum at 3 kHz" {
  set_time_limit(120s)
  hum = Hum { hertz: 3000, burst: 3000, ticks: second }
  expect_to_outlast(hum, baud: 9600, seed: each(1..=3))
}

// A cycle of hum reads as two bits. These are near enough for the line's own clock to read them.
test "hum that's just beyond a listed speed isn't followed as drift" {
  set_time_limit(120s)
  baud = each(9600, 115_200)
  bit = second / baud
  hertz = baud * each(89, 91, 110, 112) / 200
  expect_to_outlast(Hum { hertz, burst: each(3, 10) * bit, ticks: 10_000 * bit }, baud, seed: 1)
}

test "a console that speaks after hum is found by a line with no settings" {
  set_time_limit(120s)
  var driver = Driver(timer_rate), rack = Rack(console_at(9600, :eight_none))
  for line, edit console in rack.devices {
    driver.set_list(line, speeds: [9600, 115_200])
    expect driver.send(line, answer) == answer.size
    queue_greeting(edit console, before: 70, after: 0)
  }

  hertz = each(300, 3000, 30_000)
  driver.play(Hum { hertz, burst: 10 * second / hertz, ticks: 500 * second / hertz }, seed: 1)
  expect List.filled_by(line_count, line => driver.refused(line) is not none).has(true)
  driver.converse(edit rack, idle_bits: 12 * answer.size)
  for line, console in rack.devices {
    expect driver.settings(line)?.baud == 9600 and driver.refused(line) is none
    expect console.heard == answer.bytes and console.errors == 0
  }
}
