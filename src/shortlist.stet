// The formats and speeds that a line may adopt.

must only panic explicitly

import ./clock { longest_period, shortest_period, tick }
import ./format { Format }
import ./settings { Baud, TimerRate, is_close_to }

const most_speeds = 16

pub type ListError = no_formats | no_speeds | too_many_speeds | speed_out_of_range(Int)

pub ListError is Shown {
  fn text(self) -> Text {
    match self {
      :no_formats => "a list needs at least one format"
      :no_speeds => "a list needs at least one speed, unless it allows any"
      :too_many_speeds => "a list can't have more than {most_speeds} different speeds"
      :speed_out_of_range(baud) => "a bit at {baud} baud wouldn't last from 7 to 2^20 ticks"
    }
  }
}

// These are arrays, so that giving a line a list doesn't allocate.
pub type Shortlist {
  format_slots: [Format; 5] = Format.all,
  format_count: Size = 5,
  // With none of these, any speed is allowed.
  speed_slots: [Baud; most_speeds] = [0; most_speeds],
  speed_count: Size = 0,
} where format_count <= 5 and speed_count <= most_speeds
  claim every i in 0..@speed_count {
    every j in 0..i { @speed_slots[j] < @speed_slots[i] }
  }

pub spec fn is_within_six_percent(measured: Int, baud: Int) -> Bool {
  94 * baud <= 100 * measured <= 106 * baud
}

pub fn Shortlist.everything() -> Shortlist {
  claim result.speeds() is none and every format: Format { result.formats().has(format) }

  Shortlist {}
}

// Order and repeats don't matter. If `speeds` is none, any speed is allowed.
pub fn Shortlist.new(formats: [Format], speeds: [Int]?, timer_rate: TimerRate) -> Shortlist
    fails ListError {
  claim if succeeds {
    not formats.is_empty()
      and every format: Format { result.formats().has(format) == formats.has(format) }
  }

  claim if succeeds {
    match speeds {
      some(given) => result.speeds() is some(listed)
        and (every baud in given { listed.has(baud) })
        and every baud in listed {
          given.has(baud) and 7 * baud <= timer_rate <= baud * 1_048_576
        }
      none => result.speeds() is none
    }
  }

  // Nothing is rejected without cause, though this doesn't count the speeds that differ.
  claim if fails {
    formats.is_empty()
      or (speeds is some(given)
        and (not (1 <= given.size <= 16)
          or any baud in given { not (7 * baud <= timer_rate <= baud * 1_048_576) }))
  }

  if formats.is_empty() { fail :no_formats }
  var list = Shortlist { format_count: 0 }
  for format in Format.all {
    if formats.has(format) {
      list.format_slots[list.format_count] = format
      list.format_count += 1
    }
  }

  bauds = speeds else return list
  if bauds.is_empty() { fail :no_speeds }
  for baud in bauds {
    if not can_time(baud, timer_rate) { fail :speed_out_of_range(baud) }
    list.add_speed(baud)
  }

  list
}

// Whether a bit at this speed lasts as long as a bit clock needs, and no longer than it can count.
fn can_time(baud: Int, timer_rate: TimerRate) -> Bool {
  1 <= baud <= timer_rate
    and baud * (shortest_period / tick) <= timer_rate
    and timer_rate <= baud * (longest_period / tick)
}

fn Shortlist.add_speed(edit self, baud: Baud) fails ListError {
  claim @format_slots == old @format_slots and @format_count == old @format_count
  claim @speed_count <= old @speed_count + 1 and (succeeds or old @speed_count == most_speeds)
  claim if succeeds {
    every other: Baud {
      @has_speed(other) == (other == baud or (old self).has_speed(other))
    }
  }

  if @has_speed(baud) { return }
  if @speed_count == most_speeds { fail :too_many_speeds }

  var slot = @speed_count
  while slot > 0 and @speed_slots[slot - 1] > baud {
    decreases slot

    @speed_slots[slot] = @speed_slots[slot - 1]
    slot -= 1
  }

  @speed_slots[slot] = baud
  @speed_count += 1
}

fn Shortlist.has_speed(self, baud: Baud) -> Bool { @speed_slots[..@speed_count].has(baud) }

// Each once, in the order of `Format.all`.
pub fn Shortlist.formats(self) -> [Format] { @format_slots[..@format_count] }

// Each once, lowest first, or none if any speed is allowed.
pub fn Shortlist.speeds(self) -> [Int]? {
  if @speed_count == 0 { none } else { @speed_slots[..@speed_count] }
}

pub fn Shortlist.has_only_seven_bits(self) -> Bool {
  @formats().all(format => format is :seven_even | :seven_odd)
}

pub fn Shortlist.allows(self, measured: Baud, format: Format) -> Bool {
  @formats().has(format) and @allows_speed(measured)
}

pub fn Shortlist.allows_speed(self, measured: Baud) -> Bool {
  claim result == match @speeds() {
    some(speeds) => any baud in speeds { is_within_six_percent(measured, baud) }
    none => true
  }

  @speed_count == 0 or @nearest(measured) is not none
}

// Returns the nearest of the listed speeds that this one is within 6% of, and the lower on a tie.
pub fn Shortlist.nearest(self, measured: Baud) -> Baud? {
  claim is_nearest(result, measured, @speed_slots[..@speed_count])

  var best: Baud? = none
  for baud in @speed_slots[..@speed_count] {
    is_nearer = if best is some(other) {
      (measured - baud).abs() < (measured - other).abs()
    } else {
      true
    }

    if is_nearer and is_close_to(measured, baud) { best = baud }
  }

  best
}

spec fn is_nearest(choice: Baud?, measured: Int, speeds: [Baud]) -> Bool {
  best = choice else return every baud in speeds { not is_within_six_percent(measured, baud) }
  speeds.has(best) and is_within_six_percent(measured, best) and every baud in speeds {
    if is_within_six_percent(measured, baud) {
      (measured - best).abs() < (measured - baud).abs()
        or ((measured - best).abs() == (measured - baud).abs() and best <= baud)
    }
  }
}
