import random
import ./simulation { Device, Rack, add_noise, add_spikes }
import ./src/wire { banner, pulses_of, transcribe }

const timer_rate = 960_000

fn device_at(baud: F64, format: Format = :eight_none) -> Device {
  var device = Device(F64(timer_rate) / baud, format)
  device.pause(12)
  device
}

// Runs one device on a line, until it and the driver have both been quiet for a while.
fn Driver.converse(edit self, line: Line, edit device: Device) {
  var levels = @outputs.levels, quiet = 0.0
  while quiet < 3.0 * device.ticks_per_bit {
    is_high = device.tick(has_line(levels, line))
    levels = @tick(~(u16(not is_high) << line))
    is_busy = device.is_talking() or @outputs.sending(line) is not none
    quiet = if is_busy { 0.0 } else { quiet + 1.0 }
  }
}

fn Driver.transcript(edit self, line: Line) -> Text {
  var text = ""
  while @receive(line) is some(event) { transcribe(edit text, event) }
  text
}

test "sixteen consoles with different settings are all read and answered at once" {
  speeds = [115_200, 57_600, 38_400, 19_200]
  var rack = Rack(device_at(9600.0)), driver = Driver(timer_rate)
  for line, edit device in rack.devices {
    error = F64(line - 8) * 0.004
    device = device_at(F64(speeds[line % 4]) * (1.0 + error), Format.all[line % 5])
    device.say("{banner}{line}", gap: line % 3)
    _ = driver.send(line, "admin{line}\r")
  }

  with Pins = edit rack {
    for _ in 0..35_000 { driver.on_timer() }
  }

  for line, device in rack.devices {
    expect driver.transcript(line) == "<{speeds[line % 4]} {device.format.label}>{banner}{line}"
    expect device.heard == "admin{line}\r".bytes and device.errors == 0
  }
}

test "nothing is sent until a speed is adopted" {
  var driver = Driver(timer_rate), device = device_at(57_600.0)
  expect driver.send(3, "hello") == 5
  device.say(banner)
  while driver.settings(3) is none {
    expect device.is_talking()
    expect driver.tick(~(u16(not device.tick(true)) << 3)) == 0xffff
  }

  expect driver.unsent(3) == 5
  driver.converse(3, edit device)
  expect device.heard == "hello".bytes and driver.unsent(3) == 0
}

test "a send takes only what fits, and what's waiting can be discarded" {
  var driver = Driver(timer_rate, Options { send_capacity: 4 }), device = device_at(57_600.0)
  expect driver.send(0, "reload") == 4 and driver.send(0, "!") == 0
  expect driver.discard_unsent(0) == 4
  device.say(banner)
  driver.converse(0, edit device)
  expect device.heard == []
}

test "a clock that drifts by 7% is followed, in both directions" {
  drift = each(0.995, 1.005)
  var driver = Driver(timer_rate), device = device_at(57_600.0)
  device.say(banner)
  for _ in 0..14 {
    driver.converse(0, edit device)
    device.ticks_per_bit /= drift
    device.say("0123456789 abcdef")
  }

  driver.converse(0, edit device)
  _ = driver.send(0, banner)
  driver.converse(0, edit device)
  expect driver.transcript(0)
    == "<57600 8N1>" + banner + "0123456789 abcdef".repeat(14).first_bytes(216) + "<lost(22)>"
  expect driver.lost(0) == 22
  expect device.heard == banner.bytes and device.errors == 0
  expect driver.measured_baud(0) is some(baud)
    and (F64(baud) / (57_600.0 * drift.powi(14)) - 1.0).abs() < 0.01
}

test "forgetting a line's settings lets the character that has begun finish" {
  var driver = Driver(timer_rate), device = device_at(96_000.0)
  device.say(banner)
  driver.converse(0, edit device)
  _ = driver.send(0, "ab")
  for _ in 0..each(1, 15, 55, 99) { _ = device.tick(has_line(driver.tick(0xffff), 0)) }

  driver.forget(0)
  driver.converse(0, edit device)
  expect device.heard == "a".bytes and device.errors == 0 and driver.unsent(0) == 1

  var other = device_at(38_400.0, :seven_odd)
  other.say(banner)
  driver.converse(0, edit other)
  expect other.heard == "b".bytes and other.errors == 0
}

test "idle lines have no alarms, and the count of ticks may wrap" {
  var driver = Driver(timer_rate), device = device_at(57_600.0)
  driver.now = u64.max_value() - 3000
  device.say(banner)
  _ = driver.send(9, "hello")
  driver.converse(9, edit device)
  expect driver.transcript(9) == "<57600 8N1>{banner}" and device.heard == "hello".bytes
  expect driver.listeners.all(listener => listener.ticks_to_wake() is none)
}

test "a block gives the same levels as its samples do one at a time" {
  var device = device_at(57_600.0), by_block = Driver(timer_rate), by_tick = Driver(timer_rate)
  device.say(banner)
  samples = device.record().map(is_high => 0xfffe | u16(is_high))
  _ = by_block.send(0, "hello")
  _ = by_tick.send(0, "hello")

  var levels = List.filled(samples.size, u16(0))
  by_block.run(samples, edit levels)
  expect levels == samples.map(sample => by_tick.tick(sample)) and levels.has(0xfffe)
}

// Returns samples from a pin that isn't connected.
fn floating(size: Size, mean_pulse: F64, seed: Int) -> List<Bool> {
  var rng = random.new(seed), is_high = true
  List.filled_by(size, _ => {
    if rng.chance(1.0 / mean_pulse) { is_high = not is_high }
    is_high
  })
}

fn Driver.replay(edit self, samples: [Bool]) {
  for is_high in samples { _ = @tick(0xfffe | u16(is_high)) }
}

test "floating pins are never adopted, and don't disturb the line beside them" (seed: u16) {
  var device = device_at(115_200.0), rng = random.new(seed)
  var noisy = Driver(timer_rate), quiet = Driver(timer_rate), noise: u16 = 0
  device.say(banner)
  for line in 0..line_count {
    _ = noisy.send(line, "hello")
    _ = quiet.send(line, "hello")
  }

  for is_high in device.record() + List.filled(20, true) {
    for line in 1..line_count { noise ^= u16(rng.below(3 * line) == 0) << line }
    expect noisy.tick(noise | u16(is_high)) == quiet.tick(0xfffe | u16(is_high))
  }

  expect noisy.transcript(0) == "<115200 8N1>{banner}"
  for line in 1..line_count {
    expect noisy.settings(line) is none and noisy.receive(line) is none
  }
}

test "a console that's plugged into a floating pin is heard from its first character" (seed: u16) {
  var driver = Driver(timer_rate), device = device_at(115_200.0)
  driver.replay(floating(5000, mean_pulse: 15.0, seed) + List.filled(20_000, true))
  device.say(banner)
  driver.converse(0, edit device)

  // Three of the seeds end their noise with four or more good frames. Nothing tells those from
  // characters, so they come out ahead of the banner.
  transcript = driver.transcript(0)
  expect transcript.starts_with("<115200 8N1>") and transcript.ends_with(banner)
}

test "a console is found and read through noise" {
  seed = each(0..5)
  format = each(Format.all)
  var driver = Driver(timer_rate), device = device_at(19_200.0 * 1.03, format)
  device.say(banner)
  device.pause(12)
  var samples = device.record()
  if each(true, false) {
    add_noise(edit samples, 0.01, seed)
  } else {
    add_spikes(edit samples, 5, 1200, seed)
  }

  driver.replay(samples)
  expect driver.transcript(0) == "<19200 {format.label}>{banner}"
}

test "the tail of some noise isn't delivered, though it happens to frame correctly" {
  var driver = Driver(timer_rate), device = device_at(115_200.0)
  driver.replay(
    floating(5000, mean_pulse: 15.0, seed: each(283, 134, 195, 3354)) + List.filled(20_000, true)
  )
  device.say(banner)
  driver.converse(0, edit device)
  expect driver.transcript(0) == "<115200 8N1>{banner}"
}

test "a short gap in noise doesn't make the frames after it trusted" {
  var driver = Driver(timer_rate), device = device_at(115_200.0)
  seed = each(32_591, 33_929, 43_262, 2297, 4865)
  driver.replay(floating(5000, mean_pulse: 15.0, seed) + List.filled(20_000, true))
  device.say(banner)
  driver.converse(0, edit device)
  expect driver.transcript(0) == "<115200 8N1>{banner}"
}

test "a console that speaks soon after noise may only have its first words missed" {
  var driver = Driver(timer_rate), device = device_at(115_200.0)
  driver.replay(floating(5000, mean_pulse: 15.0, each(0..40)) + List.filled(each(0, 3000), true))
  device.say(banner)
  driver.converse(0, edit device)
  expect driver.transcript(0).strip_prefix("<115200 8N1>") is some(text)
    and banner.ends_with(text)
    and text.ends_with("Username: ")
}

// What comes out when a console prints its banner 50 to 150 bits after some noise.
fn heard_soon_after_noise(format: Format, seed: Int) -> Text {
  var driver = Driver(timer_rate), device = device_at(115_200.0, format)
  driver.replay(floating(5000, mean_pulse: 15.0, seed))
  device.pause(40 + seed % 100)
  device.say(banner)
  driver.converse(0, edit device)
  driver.transcript(0)
}

test "a console is heard in full though noise has used up the search's ration" {
  expect heard_soon_after_noise(:seven_even, seed: each(17, 22, 32, 90)) == "<115200 7E1>{banner}"
}

test "a console that speaks soon after noise is found, and nearly always heard in full" {
  set_time_limit(120s)
  format = each(Format.all)
  var in_full = 0
  for seed in 0..300 {
    transcript = heard_soon_after_noise(format, seed)
    expect transcript.starts_with("<115200 {format.label}>") and transcript.ends_with(banner[3..])
    in_full += Int(transcript.ends_with(banner))
  }

  // Noise may leave a guess that's close enough to keep, but misreads up to three characters.
  expect in_full >= 270
}

test "a cable that's plugged in during a character doesn't turn 7E1 into 8N1" {
  var driver = Driver(timer_rate), device = device_at(57_600.0, :seven_even)
  _ = driver.send(0, "admin\r")
  device.say(banner)

  // The pin is idle until partway through a character, so a data bit looks like its start.
  for _ in 0..472 { _ = device.tick(has_line(driver.tick(0xffff), 0)) }
  driver.converse(0, edit device)
  transcript = driver.transcript(0)
  expect transcript.starts_with("<57600 7E1>")
    and transcript.ends_with("Verification\r\n\r\nUsername: ")
  expect device.heard == "admin\r".bytes and device.errors == 0
}

test "a new speed that's adopted while sending takes effect between two characters" {
  var driver = Driver(timer_rate), device = device_at(9600.0)
  device.say("Password: ")
  driver.converse(0, edit device)

  // Each NUL is one low pulse of nine bits, so a change partway through would show in its length.
  var faster = device_at(96_000.0), levels = List<Bool>()
  faster.pause(each(0..10) * 10)
  faster.say(banner)
  for _ in 0..5000 {
    _ = driver.send(0, [0])
    levels.push(has_line(driver.tick(0xfffe | u16(faster.tick(true))), 0))
  }

  lows = pulses_of(levels).filter(pulse => not pulse.is_high).map(pulse => pulse.ticks)
  var lengths = copy lows[..lows.size - 1]
  lengths.dedup()
  expect lengths == [900, 90]
}

type PulseLength = Int where 1 <= it <= 120

test "whatever a line has heard, it's left alone once its pin is still" (
  lengths: List<PulseLength>,
) {
  var driver = Driver(timer_rate), device = device_at(96_000.0)
  if each(true, false) {
    device.say(banner)
    driver.converse(0, edit device)
  }

  for i, ticks in lengths { driver.replay(List.filled(ticks, i % 2 == 1)) }

  // A pin that's stuck low is still too. This is longer than a frame at any speed in those pulses.
  still = List.filled(3000, each(true, false))
  driver.replay(still)
  last_heard = driver.heard_until
  driver.replay(still)
  expect driver.heard_until == last_heard and driver.listeners[0].ticks_to_wake() is none
}

test "a slow line is looked at only a few times a character, and its neighbors never" {
  var driver = Driver(timer_rate), device = device_at(2400.0, each(Format.all)), looks = 0
  device.say(banner)
  driver.converse(0, edit device)
  device.say(banner, gap: each(0, 5))
  samples = device.record()
  for is_high in samples {
    driver.replay([is_high])
    looks += Int(driver.heard_until[0] == driver.now)
  }

  expect looks <= pulses_of(samples).size + 2 * banner.size
  expect driver.heard_until[1..].all(time => time == 0)
}

test "a byte can be received within two bits of its stop bit, with no edge after it" (byte: u8) {
  format = each(Format.eight_none, Format.eight_even)
  var driver = Driver(timer_rate), device = device_at(each(115_200.0, 38_400.0), format)
  device.say(banner)
  driver.converse(0, edit device)
  _ = driver.transcript(0)
  device.say([byte], gap: 2)
  driver.replay(device.record())
  expect driver.receive(0) == :byte(byte)
}
