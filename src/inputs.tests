import ./lines { has_line }

test "a glitch of two ticks is dropped, and a pulse of three keeps its length" {
  var inputs = Inputs()
  samples: List<u16> = [0xfffe, 0xfffc, 0xfffd, 0xfffd, 0xffff, 0xffff, 0xffff, 0xffff]
  expect samples.map(sample => inputs.edges(sample)) == [0, 0, 0, 2, 0, 0, 2, 0]
}

test "the word agrees with a plain counter for each line" (samples: List<u16>) {
  var inputs = Inputs(), levels = [true; 16], leads = [0; 16]
  for sample in samples {
    edges = inputs.edges(sample)
    for line in 0..16 {
      leads[line] = if has_line(sample, line) == levels[line] {
        max(leads[line] - 1, 0)
      } else {
        leads[line] + 1
      }

      expect has_line(edges, line) == (leads[line] == 3)
      if leads[line] == 3 {
        levels[line] = not levels[line]
        leads[line] = 0
      }
    }
  }
}
