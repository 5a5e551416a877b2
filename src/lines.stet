// Sixteen lines as the bits of one word.

must only panic explicitly

pub const line_count = 16

pub type Line = Int where 0 <= it < line_count

fn mask_of(line: Line) -> u16 { 1 << line }

pub fn has_line(word: u16, line: Line) -> Bool { (word >> line) & 1 == 1 }

pub fn with_line(word: u16, line: Line, is_set: Bool) -> u16 {
  claim every other in 0..16 {
    has_line(result, other) == if other == line { is_set } else { has_line(word, other) }
  }

  (word & ~mask_of(line)) | u16(is_set) << line
}

// Removes the lowest line from a word, and returns it.
pub fn take_line(edit word: u16) -> Line {
  require word != 0
  claim word < old word and has_line(old word, result)
  claim every other in 0..16 {
    has_line(word, other) == (other != result and has_line(old word, other))
  }

  line = word.trailing_zeros()
  word &= word - 1
  line
}
