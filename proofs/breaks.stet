// What a break must never do to its console, or to the bytes that are waiting.
//
// These are about ticks. The other calls are proved to leave a break as it is.

part of softuart

// How many ticks a break has held the pin low, or high, counting the latest.
spec fn low_so_far(sender: Sender) -> Int {
  if sender.line_break is some(:low(low)) { low.ticks - sender.ticks_left + 1 } else { 0 }
}

spec fn high_so_far(sender: Sender) -> Int {
  if sender.line_break is some(:high(high)) { high.ticks - sender.ticks_left + 1 } else { 0 }
}

// Whether some ticks are this many frames or more, to within one tick.
spec fn spans(ticks: Int, frames: Int, timing: Timing) -> Bool {
  (ticks + 1) * clock.tick > frames * timing.format.frame_bits * timing.period
}

// How long a break's low will last at least, if it isn't over.
spec fn promised_low(sender: Sender) -> Int {
  match sender.line_break {
    some(:asked(ticks)) => ticks
    some(:low(low)) => low.ticks
    else => 0
  }
}

// Returns whether the line's pin is high.
fn tick_with_break(edit driver: Driver, line: Line, sample: u16) -> Bool {
  proved require driver.is_on_schedule() and driver.has_break(line)
  spec before = (old driver).sender(line)

  // It never touches the bytes that are waiting.
  claim if driver.has_break(line) { driver.sender(line).waiting == before.waiting }

  // On a line with settings, it falls as soon as no character is on the pin.
  claim if before.line_break is some(:asked(_))
      and before.bits.size <= 1
      and before.ticks_left <= 1
      and (old driver).settings(line) is not none {
    not result
      and low_so_far(driver.sender(line)) == 1
      and promised_low(driver.sender(line)) >= promised_low(before)
  }

  // The low is unbroken for as long as was asked, and for two of the frames that the line has when
  // it ends. No character is low for even one.
  claim if before.line_break is some(:low(_)) {
    if result {
      low_so_far(before) >= promised_low(before)
        and high_so_far(driver.sender(line)) == 1
        and if driver.listeners[line].timing() is some(timing) {
          spans(low_so_far(before), 2, timing)
        }
    } else {
      low_so_far(driver.sender(line)) == low_so_far(before) + 1
        and promised_low(driver.sender(line)) >= promised_low(before)
    }
  }

  // The console then gets a frame of high, so that it can't miss the next start bit.
  claim if before.line_break is some(:high(_)) {
    if driver.has_break(line) {
      result and high_so_far(driver.sender(line)) == high_so_far(before) + 1
    } else if driver.listeners[line].timing() is some(timing) {
      spans(high_so_far(before), 1, timing)
    }
  }

  has_line(driver.tick(sample), line)
}
