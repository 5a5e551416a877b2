// Finds the edges of all sixteen input pins at once, and drops glitches of one or two ticks.
//
// Each line has a count of how far a new level leads the old, and changes when that reaches three.
// So a clean edge is always two ticks late. The counts are kept a bit to a word, which makes the
// vote a few instructions for all of the lines.

must only panic explicitly

pub type Inputs { levels: u16 = 0xffff, leads_by_one: u16 = 0, leads_by_two: u16 = 0 }

pub fn Inputs.new() -> Inputs { Inputs {} }

// Takes one sample of the pins, and returns the lines whose level has changed.
pub inline fn Inputs.edges(edit self, sample: u16) -> u16 {
  differs = sample ^ @levels
  edges = differs & @leads_by_two
  (@leads_by_one, @leads_by_two) =
    ((differs | @leads_by_two) & ~edges, differs & @leads_by_one & ~edges)
  @levels ^= edges
  edges
}
