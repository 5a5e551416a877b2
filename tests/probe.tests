// Measures the pulses on a cable's output pin.
import softuart { Format }
import ./cable { Cable }

pub data Probe {
  cable: Cable,
  // Each pulse's length in ticks, from the first high. That's 0 if the pin was low at once.
  pulses: List<Int> = [0],
}

pub fn Probe.new(baud: Int, format: Format = :eight_none) -> Probe {
  Probe { cable: Cable(baud, format) }
}

pub fn Probe.wait(edit self, ticks: Size) {
  for _ in 0..ticks {
    @cable.tick()
    if @cable.is_output_high == (@pulses.size % 2 == 0) { @pulses.push(0) }
    @pulses[@pulses.size - 1] += 1
  }
}

pub fn Probe.send_break(edit self, milliseconds: Int) { @cable.driver.send_break(0, milliseconds) }

pub fn Probe.has_break(self) -> Bool { @cable.driver.has_break(0) }

pub fn Probe.unsent(self) -> Int { @cable.driver.unsent(0) }

// The console has heard these bytes. It counts a break as one wrong frame.
pub fn Probe.has_delivered(self, bytes: [u8], breaks: Int) -> Bool {
  @cable.console.heard == bytes and @cable.console.errors == breaks and @unsent() == 0
}
