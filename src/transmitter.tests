import ./format { Format }
import ./wire { banner, period_of }
import ../simulation { Device }

fn timing(ticks_per_bit: F64, format: Format = :eight_none) -> Timing {
  Timing { period: period_of(ticks_per_bit), format }
}

// Sends at most some bits to a device, and returns how many ticks that took.
fn Transmitter.send_to(edit self, edit device: Device, timing: Timing?, bits: Size = 1000) -> Int {
  var total = 0
  for _ in 0..bits {
    ticks = @step(timing) else break
    for _ in 0..ticks { _ = device.tick(@is_high()) }
    total += ticks
  }

  total
}

test "a device understands what's sent, and fractions of a tick don't add up" {
  format = each(Format.all)
  var transmitter = Transmitter(100), device = Device(8.68, format)
  expect transmitter.enqueue(banner) == banner.size

  ticks = transmitter.send_to(edit device, timing(8.68, format))
  expect device.heard == banner.bytes and device.errors == 0
  expect (F64(ticks) - 8.68 * F64(banner.size * format.frame_bits)).abs() < 1.0
}

test "bytes wait until there are settings" {
  var transmitter = Transmitter(2), device = Device(10.0, :eight_none)
  expect transmitter.enqueue("abc") == 2
  expect transmitter.step(none) is none and transmitter.is_high()
  _ = transmitter.send_to(edit device, timing(10.0))
  expect device.heard == "ab".bytes
}

test "a character finishes as it began, and the next one has the new settings" {
  var transmitter = Transmitter(2), device = Device(10.0, :eight_odd)
  _ = transmitter.enqueue("ab")
  before = each(1..11)
  _ = transmitter.send_to(edit device, timing(10.0, :eight_odd), bits: before)
  _ = transmitter.send_to(edit device, timing(30.0, :seven_even), bits: 11 - before)
  expect device.heard == "a".bytes

  device.ticks_per_bit = 30.0
  device.format = :seven_even
  _ = transmitter.send_to(edit device, timing(30.0, :seven_even))
  expect device.heard == "ab".bytes and device.errors == 0
}

test "discarding spares the character that has begun" {
  var transmitter = Transmitter(5), device = Device(10.0, :eight_none)
  _ = transmitter.enqueue("abc")
  _ = transmitter.send_to(edit device, timing(10.0), bits: 3)
  expect transmitter.discard() == 2
  _ = transmitter.send_to(edit device, timing(10.0))
  expect device.heard == "a".bytes and device.errors == 0
}

test "a break comes between the character that has begun and the bytes that are waiting" {
  var transmitter = Transmitter(3), device = Device(10.0, :eight_none)
  _ = transmitter.enqueue("abc")
  before = each(1..=10)
  _ = transmitter.send_to(edit device, timing(10.0), bits: before)
  transmitter.add_break(OutgoingBreak(5, timer_rate: 100_000, timing(10.0)))
  _ = transmitter.send_to(edit device, timing(10.0), bits: 10 - before)
  expect device.heard == "a".bytes and device.errors == 0

  expect transmitter.step(timing(10.0)) == 500 and not transmitter.is_high()
  expect transmitter.step(timing(10.0)) == 100 and transmitter.is_high()
  _ = transmitter.send_to(edit device, timing(10.0))
  expect device.heard == "abc".bytes and device.errors == 0 and transmitter.outgoing_break is none
}
