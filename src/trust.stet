// How well a line's settings are working. While they're in doubt, the line searches for others.

must only panic explicitly

import ./clock { Period, tick }
import ./history { Pulse }
import ./origin { Origin }
import ./pace { Pace }
import ./receiver { Frame }
import ./shape { is_telling }

// Signs of the wrong settings add to a score, and telling characters take away from it. The
// settings are in doubt from when it reaches `doubtful` until it's back to zero. One error is
// enough, since the whole prompt of a faster console may last only a few frames.
const for_error = 8
const for_bad_timing = 4
const for_outvoted_pulse = 1
const for_good_frame = -2
const doubtful = for_error
const most_trouble = 48

type Trouble = Int where 0 <= it <= most_trouble

// This is longer than any pulse of a console that's slower but might be read with no errors.
const quiet_bits = 30

// A run that's enough to adopt has about this many pulses.
const pulses_of_run = 40

// A console that's far too fast for the settings seldom gives the line this many telling characters
// in such a run.
const telling_to_read_well = 2

pub type Trust {
  trouble: Trouble = 0,
  pub readonly is_in_doubt: Bool = false,
  // A bit for each pulse since the last error or quiet, newest lowest, which is set if a telling
  // character was read during it.
  read_well: u64 = 0,
}

pub fn Trust.new() -> Trust { Trust {} }

// Counts a frame for or against the settings. A slower console makes valid frames too, but no
// telling ones, so only those count for them.
pub fn Trust.judge(edit self, frame: Frame, is_valid: Bool, origin: Origin, pace: Pace) {
  is_proof = frame.is_well_timed and is_telling(frame.levels)
  @read_well = if is_valid { @read_well | u64(is_proof) } else { 0 }

  // A search can confirm a jump of the console's clock sooner than the pace would believe it.
  if not is_valid or not pace.is_understood_at(pace.latest()) {
    @score(for_error)
  } else if not origin.is_at_speed {
    @score(for_bad_timing)
  } else if is_proof {
    @score(for_good_frame)
  }
}

pub fn Trust.end_pulse(edit self, pulse: Pulse, period: Period) {
  @read_well = if is_quiet(pulse, period) { 0 } else { @read_well <<% 1 }
}

// A much faster console may cause no errors at all, because each of its pulses is outvoted.
pub fn Trust.note_outvoted(edit self) { @score(for_outvoted_pulse) }

// A search has settled the doubt.
pub fn Trust.restore(edit self) {
  @trouble = 0
  @is_in_doubt = false
}

// Whether the latest pulses have made some telling characters, with no error since.
pub fn Trust.is_reading_well(self) -> Bool {
  (@read_well % (1 << pulses_of_run)).count_ones() >= telling_to_read_well
}

// Whether this pulse is a quiet that followed characters with nothing wrong in them, of which
// some were telling.
pub fn Trust.has_rested(self, pulse: Pulse, period: Period) -> Bool {
  is_quiet(pulse, period) and @trouble == 0 and @read_well != 0
}

fn is_quiet(pulse: Pulse, period: Period) -> Bool {
  pulse.is_high and pulse.ticks * tick >= quiet_bits * period
}

fn Trust.score(edit self, points: Int) {
  require -most_trouble <= points <= most_trouble

  @trouble = (@trouble + points).clamp(0, most_trouble)
  @is_in_doubt = @trouble >= doubtful or (@is_in_doubt and @trouble > 0)
}
