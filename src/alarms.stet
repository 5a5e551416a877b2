// One alarm for each line, on a timing wheel. A tick with nothing due costs a single load.
//
// Times are counts of ticks that wrap around, so only their differences mean anything.

must only panic explicitly

import ./lines { Line, line_count, mask_of, take_line }

pub type Alarms {
  // Each slot has the lines whose alarms have that low byte.
  slots: [u16; 256] = [0; 256],
  times: [u64; line_count] = [0; line_count],
}

pub fn Alarms.new() -> Alarms { Alarms {} }

// Replaces the line's alarm, if it has one.
pub fn Alarms.set(edit self, line: Line, time: u64) {
  @cancel(line)
  @times[line] = time
  @slots[u8.wrap(time)] |= mask_of(line)
}

pub fn Alarms.cancel(edit self, line: Line) { @slots[u8.wrap(@times[line])] &= ~mask_of(line) }

// Returns the lines that are due now, and turns their alarms off.
pub inline fn Alarms.take_due(edit self, now: u64) -> u16 {
  var candidates = @slots[u8.wrap(now)], due: u16 = 0
  while candidates != 0 {
    decreases candidates

    line = take_line(edit candidates)
    if @times[line] == now {
      due |= mask_of(line)
      @cancel(line)
    }
  }

  due
}
