// Times the driver with all sixteen lines under each kind of load, on a timer of 1 MHz.
import softuart { Driver, line_count }
import ./loads { chatter, floating, text, timer_rate }

const seconds = 10

// The program reads and refills the buffers after each block.
const block_size = 10_000

fn measure(name: Str, samples: [u16], is_sending: Bool = false) {
  var driver = Driver(timer_rate), levels = List.filled(block_size, u16(0))
  var received = 0, sent = 0, others = 0
  start = Clock.monotonic()
  for _ in 0..seconds {
    for block in samples.chunks(block_size) {
      driver.run(block, edit levels)
      for line in 0..line_count {
        while driver.receive(line) is some(event) {
          if event is :byte(_) { received += 1 } else if event is not :adopted(_) { others += 1 }
        }

        while is_sending and driver.unsent(line) < 150 { sent += driver.send(line, text) }
      }
    }
  }

  nanoseconds = (Clock.monotonic() - start).float_seconds() * 1e9 / F64(seconds * timer_rate)
  cost = "{name.pad_end(22)}{nanoseconds.to_fixed(1).pad_start(7)} ns a tick"
  Console.print("{cost}, {received} bytes in, {sent} out, {others} errors")
}

fn main() {
  measure("idle", List.filled(timer_rate, u16(0xffff)))
  measure("9600 in", chatter(9600.0))
  measure("9600 in and out", chatter(9600.0), is_sending: true)
  measure("115200 in", chatter(115_200.0))
  measure("115200 in and out", chatter(115_200.0), is_sending: true)
  measure("floating", floating(mean_pulse: 15.0))
}
