// What a line's own reading says against its format.
//
// A search reads the line afresh, and noise can put it out of step. What it reads then may be valid
// in some other format for many characters. So its word alone never changes the format.

must only panic explicitly

import ./format { Format, Levels }
import ./shape { is_one_pulse }

const errors_to_change = 4

// Seven bits with a wrong one are still valid 8N1. About half of a console's characters are errors
// if it has really changed, and few are valid with a top bit. If it hasn't, it's the other way
// round.
const errors_beyond_damage = 12

type Count = Int where 0 <= it <= errors_beyond_damage

// For each format, the errors that it would explain, since the last frame that it wouldn't.
pub type Grounds { counts: [Count; 5] = [0; 5] }

pub fn Grounds.new() -> Grounds {
  claim every format: Format {
    every present: Format { not result.call_for(format, present) }
  }

  Grounds {}
}

// Takes a frame that was read by a line in the `present` format.
pub fn Grounds.add(edit self, levels: Levels, present: Format) {
  // Only an error that another format would explain is grounds for that format.
  claim every format: Format {
    is_explained = format.fits(levels) and not present.fits(levels)
    @counts[Int(format)] <= (old @counts)[Int(format)] + Int(is_explained)
  }

  is_error = not present.fits(levels)

  // Plugging in a cable can make a frame of one pulse.
  if is_one_pulse(levels) or (not is_error and @counts == [0; 5]) { return }
  for format in Format.all {
    edit count = @counts[Int(format)]
    if not format.fits(levels) {
      count = 0
    } else if is_error {
      count = min(count + 1, errors_beyond_damage)
    } else if could_be_damage(present, format) and levels & 0x80 != 0 {
      count = max(count - 1, 0)
    }
  }
}

pub fn Grounds.call_for(self, format: Format, present: Format) -> Bool {
  needed = if could_be_damage(present, format) { errors_beyond_damage } else { errors_to_change }
  @counts[Int(format)] >= needed
}

// Whether every character with a wrong data bit would be valid in the other format.
fn could_be_damage(present: Format, other: Format) -> Bool {
  present is :seven_even | :seven_odd and other is :eight_none
}
