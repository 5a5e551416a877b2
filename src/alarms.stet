// One alarm for each line, on a timing wheel. A tick with nothing due costs a single load.
//
// Times are counts of ticks that wrap around, so only their differences mean anything.

must only panic explicitly

import ./lines { Line, has_line, line_count, take_line, with_line }

pub type Alarms {
  // Each slot has the lines whose alarms have that low byte.
  slots: [u16; 256] = [0; 256],
  times: [u64; line_count] = [0; line_count],
}
  claim every slot in 0..256 {
    every line in 0..line_count {
      if has_line(@slots[slot], line) { slot == Int(u8.wrap(@times[line])) }
    }
  }

// When the line's alarm is due, or none if it's off.
pub spec fn Alarms.time_of(self, line: Line) -> u64? {
  if has_line(@slots[u8.wrap(@times[line])], line) { @times[line] } else { none }
}

pub fn Alarms.new() -> Alarms {
  claim every line in 0..line_count { result.time_of(line) is none }

  Alarms {}
}

// Replaces the line's alarm, if it has one.
pub fn Alarms.set(edit self, line: Line, time: u64) {
  claim @time_of(line) == time
  claim every other in 0..line_count {
    other == line or @time_of(other) == (old self).time_of(other)
  }

  @cancel(line)
  @times[line] = time
  slot = u8.wrap(time)
  @slots[slot] = with_line(@slots[slot], line, true)
}

pub fn Alarms.cancel(edit self, line: Line) {
  claim @time_of(line) is none
  claim every other in 0..line_count {
    other == line or @time_of(other) == (old self).time_of(other)
  }

  slot = u8.wrap(@times[line])
  @slots[slot] = with_line(@slots[slot], line, false)
}

// Returns the lines that are due now, and turns their alarms off.
pub inline fn Alarms.take_due(edit self, now: u64) -> u16 {
  claim every line in 0..line_count {
    has_line(result, line) == ((old self).time_of(line) == now)
      and @time_of(line) == if has_line(result, line) { none } else { (old self).time_of(line) }
  }

  var candidates = @slots[u8.wrap(now)], due: u16 = 0
  while candidates != 0 {
    decreases candidates
    invariant every line in 0..line_count {
      has_line(due, line) == ((old self).time_of(line) == now and not has_line(candidates, line))
        and @time_of(line) == (if has_line(due, line) { none } else { (old self).time_of(line) })
        and if has_line(candidates, line) { @time_of(line) is not none }
    }

    line = take_line(edit candidates)
    if @times[line] == now {
      due = with_line(due, line, true)
      @cancel(line)
    }
  }

  due
}
