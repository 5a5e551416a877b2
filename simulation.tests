fn drawn(samples: [Bool]) -> Text {
  samples.map(is_high => if is_high { "1" } else { "0" }).join("")
}

test "a frame is a start bit, the data from its lowest bit, the parity and a stop bit" {
  var device = Device(1.0, :seven_even)
  device.say("C", gap: 2)
  expect drawn(device.record()) == "0" + "1100001" + "1" + "1" + "11"
}

test "a bit needn't last a whole number of ticks" {
  var device = Device(2.5, :eight_none)
  device.say_levels("010")
  expect drawn(device.record()) == "00011000"
}

test "two devices with the same settings understand each other" (bytes: [u8; 4]) {
  format = each(Format.all)
  var speaker = Device(8.68, format), listener = Device(8.68, format)
  speaker.say(bytes)
  for sample in speaker.record() { _ = listener.tick(sample) }

  mask: u8 = if data_bits(format) == 7 { 0x7f } else { 0xff }
  expect listener.heard == bytes.map(byte => byte & mask) and listener.errors == 0
}

test "a device counts the frames that have the wrong parity" {
  var speaker = Device(8.0, :eight_odd), listener = Device(8.0, :eight_even)
  speaker.say("abc")
  for sample in speaker.record() { _ = listener.tick(sample) }
  expect listener.heard == [] and listener.errors == 3
}

test "noise and spikes invert as many samples as they should" {
  var noisy = List.filled(10_000, true), spiky = List.filled(1000, true)
  add_noise(edit noisy, 0.1, seed: 1)
  add_spikes(edit spiky, width: 3, spacing: 100, seed: 1)
  expect 900 < noisy.count(is_high => not is_high) < 1100
  expect spiky.count(is_high => not is_high) == 30
}
