// Decides when a line's console has changed its format, but not its speed. That shows in two ways.
//
// Most changes cause errors, which put the settings in doubt and start a search. But noise can put
// a search out of step, and what it reads then may be valid in some other format for many
// characters. So its word alone never changes the format. It takes all three of these:
// 1. The search finds a run that isn't in the line's format. That run may span the change, and 7E1
//    followed by 7O1 looks like 8N1, so it only begins a recheck.
// 2. During the recheck, the search finds a second run, with enough frames that refute the format.
// 3. The errors that the line has read itself are grounds for the second run's format.
//
// A change to seven bits may cause no errors, only wrong top bits. The line's own frames show that,
// with no search, once a long run of them would all fit seven bits.

must only panic explicitly

import ./evidence { Evidence, Verdict }
import ./format { Format, Levels }
import ./origin { Origin }
import ./receiver { Frame }
import ./shape { is_one_pulse }

// It takes this many characters in a row to show seven bits, which binary data won't match by
// chance.
const seven_bit_run = 64

// This many badly timed frames in a row are a floating input, and not a console in another format.
const floating_run = 3

type BadlyTimedRun = Int where 0 <= it <= floating_run

pub type FormatWatch {
  // A search has found a first run in another format, and has begun again.
  is_rechecking: Bool = false,
  badly_timed_frames: BadlyTimedRun = 0,
  pub readonly grounds: Grounds = Grounds(),
  // The latest frames that would all fit a format of seven bits.
  seven_bit_frames: Evidence = Evidence(),
}

// What a search's run says about the format. A change that's `suspected` needs a recheck, and one
// that's `unconfirmed` needs more of the recheck's run.
pub type Change = unchanged | suspected | unconfirmed | confirmed

pub fn FormatWatch.new() -> FormatWatch { FormatWatch {} }

// `evidence` is that of a search's run, which is in the format `found`.
pub fn FormatWatch.weigh(self, evidence: Evidence, found: Format, present: Format) -> Change {
  if evidence.allows(present) { return :unchanged }
  if not @is_rechecking { return :suspected }
  if evidence.refutes(present) and @grounds.call_for(found, present) {
    :confirmed
  } else {
    :unconfirmed
  }
}

pub fn FormatWatch.begin_recheck(edit self) { @is_rechecking = true }

// A recheck is over once the line has acted on a run, whether it took that run or refused it.
pub fn FormatWatch.end_recheck(edit self) { @is_rechecking = false }

// Takes each frame that the line reads. `is_in_doubt` is whether its settings are, after that
// frame.
pub fn FormatWatch.observe(
  edit self,
  frame: Frame,
  present: Format,
  origin: Origin,
  is_in_doubt: Bool,
) {
  @grounds.add(frame.levels, present)

  // A frame at another speed can count against seven bits, but not for them.
  var extended = @seven_bit_frames
  extended.add(frame.levels)
  if extended.seven_bit_format() is none {
    @seven_bit_frames = Evidence()
  } else if origin.is_at_speed {
    @seven_bit_frames = extended
  }

  // The first run no longer counts if the input floats, or the line is reading well again.
  @badly_timed_frames = if frame.is_well_timed {
    0
  } else {
    min(@badly_timed_frames + 1, floating_run)
  }

  if @badly_timed_frames == floating_run or not is_in_doubt { @end_recheck() }
}

// Returns the format of a long run of seven-bit frames, if there is one, and begins another run.
pub fn FormatWatch.take_seven_bit_verdict(edit self, enough: Size) -> Verdict? {
  verdict = try @seven_bit_frames.verdict(max(enough, seven_bit_run))
  @seven_bit_frames = Evidence()
  verdict
}

// The line has changed its format, so the errors that it read in the old one no longer count.
pub fn FormatWatch.note_change(edit self) { @grounds = Grounds() }

// This many errors that another format would explain are grounds for it.
const errors_to_change = 4

// Seven bits with a wrong one are still valid 8N1. About half of a console's characters are errors
// if it has really changed, and few are valid with a top bit. If it hasn't, it's the other way
// round.
const errors_beyond_damage = 12

type Count = Int where 0 <= it <= errors_beyond_damage

// For each format, the errors that it would explain, since the last frame that it wouldn't.
pub type Grounds { counts: [Count; 5] = [0; 5] }

fn Grounds.new() -> Grounds {
  claim every format: Format {
    every present: Format { not result.call_for(format, present) }
  }

  Grounds {}
}

// Takes a frame that was read by a line in the `present` format.
fn Grounds.add(edit self, levels: Levels, present: Format) {
  // Only an error that another format would explain is grounds for that format.
  claim every format: Format {
    is_explained = format.fits(levels) and not present.fits(levels)
    @counts[Int(format)] <= (old @counts)[Int(format)] + Int(is_explained)
  }

  // Nearly every frame ends here, as a valid one with no grounds to take away.
  is_error = not present.fits(levels)
  if not is_error and @counts.sum() == 0 { return }

  // Plugging in a cable can make a frame of one pulse.
  if is_one_pulse(levels) { return }
  for format in Format.all {
    edit count = @counts[Int(format)]
    if not format.fits(levels) {
      count = 0
    } else if is_error {
      count = min(count + 1, errors_beyond_damage)
    } else if could_be_damage(present, format) and levels & 0x80 != 0 {
      count = max(count - 1, 0)
    }
  }
}

pub fn Grounds.call_for(self, format: Format, present: Format) -> Bool {
  needed = if could_be_damage(present, format) { errors_beyond_damage } else { errors_to_change }
  @counts[Int(format)] >= needed
}

// Whether every character with a wrong data bit would be valid in the other format.
fn could_be_damage(present: Format, other: Format) -> Bool {
  present is :seven_even | :seven_odd and other is :eight_none
}
