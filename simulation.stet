// Simulated consoles, for trying the driver without a board.
//
// A device is an ordinary UART that knows its own settings. It shares only the table of formats
// with the driver, so that each is a check on the other.

pub module

import random
import ./softuart { Pins, line_count }
import ./src/format

pub type Format = format.Format

pub type TicksPerBit = F64 where 1.0 <= it <= 1e12

pub type Device {
  // Either may be changed at any time, to make the clock drift or to reconfigure the console.
  pub ticks_per_bit: TicksPerBit,
  pub format: Format,
  // What has been received correctly, and how many frames were wrong.
  pub readonly heard: List<u8> = [],
  pub readonly errors: Int = 0,
  outgoing: Deque<Bool> = Deque(),
  // How much of the first outgoing bit has been sent, from 0 to 1.
  progress: F64 = 0.0,
  was_high: Bool = true,
  incoming: Incoming? = none,
}

type Incoming { ticks: F64 = 0.0, bits: List<Bool> = [] }

pub fn Device.new(ticks_per_bit: TicksPerBit, format: Format) -> Device {
  Device { ticks_per_bit, format }
}

// Queues bytes to send, with a number of idle bits after each.
pub fn Device.say(edit self, bytes: [u8], gap: Size = 0) {
  for byte in bytes {
    for bit in frame_of(byte, @format) { @outgoing.push_back(bit) }
    @pause(gap)
  }
}

pub fn Device.pause(edit self, bits: Size) {
  for _ in 0..bits { @outgoing.push_back(true) }
}

// Queues raw levels, such as a break or a damaged frame. A '0' is low, and anything else is high.
pub fn Device.say_levels(edit self, levels: Str) {
  for level in levels.bytes { @outgoing.push_back(level != '0') }
}

pub fn Device.is_talking(self) -> Bool { not @outgoing.is_empty() }

// Passes one tick of the driver's timer. Takes the level that the device hears, and returns the one
// that it sends.
pub fn Device.tick(edit self, is_high: Bool) -> Bool {
  @listen(is_high)
  level = @outgoing.first() else return true
  @progress += 1.0 / @ticks_per_bit
  if @progress >= 1.0 {
    @progress -= 1.0
    @outgoing.pop_front()
  }

  level
}

// Returns a sample for each tick, until the device has nothing left to say.
pub fn Device.record(edit self) -> List<Bool> {
  var samples = List<Bool>()
  while @is_talking() { samples.push(@tick(true)) }
  samples
}

// Samples the middle of each bit, timed from the start edge.
fn Device.listen(edit self, is_high: Bool) {
  if @incoming is none and @was_high and not is_high { @incoming = Incoming {} }
  @was_high = is_high

  edit incoming = @incoming else return
  incoming.ticks += 1.0
  if incoming.ticks < (F64(incoming.bits.size) + 0.5) * @ticks_per_bit { return }
  incoming.bits.push(is_high)
  if incoming.bits.size < @format.frame_bits { return }

  var byte: u8 = 0
  for i in 0..data_bits(@format) { byte |= u8(incoming.bits[1 + i]) << i }
  if incoming.bits == frame_of(byte, @format) { @heard.push(byte) } else { @errors += 1 }
  @incoming = none
}

fn frame_of(byte: u8, format: Format) -> List<Bool> {
  data = List.filled_by(data_bits(format), i => (byte >> i) & 1 == 1)
  is_odd = data.count(bit => bit) % 2 == 1
  parity: List<Bool> = match format {
    :eight_none => []
    :seven_even | :eight_even => [is_odd]
    :seven_odd | :eight_odd => [not is_odd]
  }

  [false] + data + parity + [true]
}

table data_bits(format: Format) -> Size {
  :seven_even or :seven_odd                => 7
  :eight_none or :eight_even or :eight_odd => 8
}

// A device on each line, wired to the driver's pins.
pub data Rack { devices: [Device; line_count], driven: u16 = 0xffff }

// Every device starts as a copy of this one.
pub fn Rack.new(device: Device) -> Rack { Rack { devices: [device; line_count] } }

pub Rack is Pins {
  fn sample(edit self) -> u16 {
    var word: u16 = 0
    for line, edit device in @devices {
      word |= u16(device.tick((@driven >> line) & 1 == 1)) << line
    }

    word
  }

  fn drive(edit self, levels: u16) { @driven = levels }
}

// Inverts each sample with some probability. The same seed gives the same noise.
pub fn add_noise(edit samples: [Bool], probability: F64, seed: Int) {
  require 0.0 <= probability <= 1.0

  var rng = random.new(seed)
  for edit sample in samples {
    if rng.chance(probability) { sample = not sample }
  }
}

// Inverts `width` samples in a row, at a random place in the first half of each `spacing` samples.
pub fn add_spikes(edit samples: [Bool], width: Size, spacing: Size, seed: Int) {
  require 0 < width <= spacing / 2

  var rng = random.new(seed)
  for stretch in 0..samples.size / spacing {
    start = stretch * spacing + rng.below(spacing / 2)
    for edit sample in samples[start..start + width] { sample = not sample }
  }
}
