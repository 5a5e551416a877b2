// Finds the longest single tick under each kind of load, from a new driver that has bytes to send.
import softuart { Driver, line_count }
import ./loads { chatter, floating, text, timer_rate, unison }

// Each tick's best time in this many runs leaves out the machine's own interruptions.
const runs = 20

fn measure(name: Str, samples: [u16]) {
  var best = List.filled(samples.size, 1s)
  for _ in 0..runs {
    var driver = Driver(timer_rate)
    for line in 0..line_count { _ = driver.send(line, text) }
    for i, sample in samples {
      start = Clock.monotonic()
      _ = driver.tick(sample)
      best[i] = min(best[i], Clock.monotonic() - start)
    }
  }

  // The clock counts whole microseconds, so a best time is rounded down.
  longest = (best.max() else panic("there are samples")) + 1us
  slow = best.count(time => time >= 1us)
  Console.print(
    "{name.pad_end(22)}under {longest.micros()} us, and {slow} of {samples.size} ticks took 1 us or more"
  )
}

fn main() {
  measure("115200", chatter(115_200.0)[..100_000])
  measure("floating", floating(mean_pulse: 15.0)[..100_000])
  measure("115200 in unison", unison(115_200.0, text.repeat(15)))
  measure("256 dots in unison", unison(115_200.0, ".".repeat(256) + text))
}
