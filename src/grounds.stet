// What a line's own reading says against its format.
//
// A search reads the line afresh, and noise can put it out of step. What it reads then may be valid
// in some other format for many characters. So its word alone never changes the format.

must only panic explicitly

import ./evidence { is_one_pulse }
import ./format { Format, Levels }

const errors_to_change = 4

type Count = Int where 0 <= it <= errors_to_change

// For each format, the errors that it would explain, since the last frame that it wouldn't.
pub type Grounds { counts: [Count; 5] = [0; 5] }

pub fn Grounds.new() -> Grounds {
  claim every format: Format { not result.call_for(format) }

  Grounds {}
}

// Takes a frame that was read by a line in the `present` format.
pub fn Grounds.add(edit self, levels: Levels, present: Format) {
  // Only an error that another format would explain is grounds for that format.
  claim every format: Format {
    is_explained = format.fits(levels) and not present.fits(levels)
    @counts[Int(format)] <= (old @counts)[Int(format)] + Int(is_explained)
  }

  is_error = not present.fits(levels)

  // Plugging in a cable can make a frame of one pulse.
  if is_one_pulse(levels) or (not is_error and @counts == [0; 5]) { return }
  for format in Format.all {
    edit count = @counts[Int(format)]
    count = if format.fits(levels) { min(count + Int(is_error), errors_to_change) } else { 0 }
  }
}

pub fn Grounds.call_for(self, format: Format) -> Bool { @counts[Int(format)] == errors_to_change }
