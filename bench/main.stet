// Times the driver with all sixteen lines under each kind of load, on a timer of 1 MHz.
import random
import softuart { Driver, line_count }
import softuart/simulation { Device }

const timer_rate = 1_000_000
const seconds = 10
const text = "%LINK-3-UPDOWN: Interface GigabitEthernet0/1, changed state to up\r\n"

// The program reads and refills the buffers after each block.
const block_size = 10_000

// Returns one second of samples in which every console talks without a pause. Their clocks differ,
// so their edges don't share ticks.
fn chatter(baud: F64) -> List<u16> {
  var samples = List.filled(timer_rate, u16(0xffff))
  for line in 0..line_count {
    ticks_per_bit = F64(timer_rate) / baud * (0.985 + 0.002 * F64(line))
    var device = Device(ticks_per_bit, :eight_none)
    device.pause(12)
    lines_of_text = (0.98 * baud / 10.0).to_int_clamped(0, timer_rate) / text.size
    device.say(text.repeat(lines_of_text))
    for i, is_high in device.record() { samples[i] ^= u16(not is_high) << line }
  }

  samples
}

// Returns one second of samples from pins that aren't connected, and change at random.
fn floating(mean_pulse: F64) -> List<u16> {
  var rng = random.new(1), word: u16 = 0xffff
  List.filled_by(timer_rate, _ => {
    for line in 0..line_count { word ^= u16(rng.chance(1.0 / mean_pulse)) << line }
    word
  })
}

fn measure(name: Str, samples: [u16], is_sending: Bool = false) {
  var driver = Driver(timer_rate), levels = List.filled(block_size, u16(0))
  var received = 0, sent = 0, others = 0
  start = Clock.monotonic()
  for _ in 0..seconds {
    for block in samples.chunks(block_size) {
      driver.run(block, edit levels)
      for line in 0..line_count {
        while driver.receive(line) is some(event) {
          if event is :byte(_) { received += 1 } else if event is not :adopted(_) { others += 1 }
        }

        while is_sending and driver.unsent(line) < 150 { sent += driver.send(line, text) }
      }
    }
  }

  nanoseconds = (Clock.monotonic() - start).float_seconds() * 1e9 / F64(seconds * timer_rate)
  cost = "{name.pad_end(22)}{nanoseconds.to_fixed(1).pad_start(7)} ns a tick"
  Console.print("{cost}, {received} bytes in, {sent} out, {others} errors")
}

fn main() {
  measure("idle", List.filled(timer_rate, u16(0xffff)))
  measure("9600 in", chatter(9600.0))
  measure("9600 in and out", chatter(9600.0), is_sending: true)
  measure("115200 in", chatter(115_200.0))
  measure("115200 in and out", chatter(115_200.0), is_sending: true)
  measure("floating", floating(mean_pulse: 15.0))
}
