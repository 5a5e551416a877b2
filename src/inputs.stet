// Finds the edges of all sixteen input pins at once, and drops glitches of one or two ticks.
//
// Each line has a count of how far a new level leads the old, and changes when that reaches three.
// So a clean edge is always two ticks late. The counts are kept a bit to a word, which makes the
// vote a few instructions for all of the lines.

must only panic explicitly

import ./lines { Line, has_line, line_count }

pub type Inputs { levels: u16 = 0xffff, leads_by_one: u16 = 0, leads_by_two: u16 = 0 }
  claim @leads_by_two & ~@leads_by_one == 0

// One line's part of the words.
pub spec data Vote { is_high: Bool = true, lead: Int = 0 }

pub spec fn Inputs.vote(self, line: Line) -> Vote {
  Vote {
    is_high: has_line(@levels, line),
    lead: Int(has_line(@leads_by_one, line)) + Int(has_line(@leads_by_two, line)),
  }
}

pub spec fn Vote.after(self, is_high: Bool) -> Vote {
  lead = if is_high == @is_high { max(@lead - 1, 0) } else { @lead + 1 }
  if lead == 3 { Vote { is_high } } else { Vote { ..self, lead } }
}

pub fn Inputs.new() -> Inputs {
  claim every line in 0..line_count { result.vote(line) == Vote {} }

  Inputs {}
}

// Whether a sample would change nothing. Skipping those spares an idle tick from waiting on the
// words that the one before it stored.
pub fn Inputs.is_still(self, sample: u16) -> Bool {
  claim if result {
    every line in 0..line_count { @vote(line).after(has_line(sample, line)) == @vote(line) }
  }

  (sample ^ @levels) | @leads_by_one == 0
}

// Takes one sample of the pins, and returns the lines whose level has changed.
pub inline fn Inputs.edges(edit self, sample: u16) -> u16 {
  claim every line in 0..line_count {
    @vote(line) == (old self).vote(line).after(has_line(sample, line))
      and has_line(result, line) == (@vote(line).is_high != (old self).vote(line).is_high)
  }

  differs = sample ^ @levels
  edges = differs & @leads_by_two
  (@leads_by_one, @leads_by_two) =
    ((differs | @leads_by_two) & ~edges, differs & @leads_by_one & ~edges)
  @levels ^= edges
  edges
}
