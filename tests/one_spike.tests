// One spike can put a line out of step with a console that leaves part of a bit between characters.
import random
import softuart { Format }
import softuart/simulation { Device }
import ./cable { Cable, is_within }

// Returns the samples of this cable's console, with `gap` bits of idle after each character.
fn Cable.spaced(self, bytes: [u8], gap: F64) -> List<Bool> {
  var samples = List<Bool>(), source = Device(1.0, @console.format), end = 0.0
  for byte in bytes {
    source.say([byte])
    for is_high in source.record() {
      end += @console.ticks_per_bit
      while F64(samples.size) < end { samples.push(is_high) }
    }

    end += gap * @console.ticks_per_bit
    while F64(samples.size) < end { samples.push(true) }
  }

  samples
}

// The console prints a row and a prompt. The input is high for half a bit, from `offset` ticks into
// the row's sixth character.
fn Cable.expect_to_outlast_spike(edit self, row: Str, gap: F64, offset: Size) {
  var samples = @spaced(row.repeat(66) + "\r\nRouter>", gap)
  start = @spaced(row.repeat(5), gap).size + offset
  samples[start..start + 52].fill(true)
  @hear(samples)
  @expect_to_be_understood()
  expect is_within(2, @measured(), of: 9600)
}

test "a spike in the start bit of a space doesn't move the sending speed" {
  var cable = Cable(9600)
  cable.expect_to_outlast_spike(" ", gap: 0.25, offset: 26)
}

test "a spike at any place in a character of a row doesn't move the sending speed" {
  set_time_limit(120s)
  (greeted, row, gap) = (Cable(9600), each(" ", "0", "."), each(0.2, 0.25, 0.3))
  for offset in 0..1070 by 13 {
    var cable = copy greeted
    cable.expect_to_outlast_spike(row, gap, offset)
  }
}

// Each of these keeps a receiver wrong once it's out of step.
const rows = [
  " ", "0", ".", "-", "=", "!", "#", "*", "_", "x", "a", "\r\n", "0123456789", "console",
]

// The seed picks a row, a gap and a spike.
fn Cable.expect_to_outlast_any_spike(edit self, seed: Int) {
  var rng = random.new(seed)
  before = @measured()
  row = rows[rng.below(rows.size)]
  var samples = @spaced(row.repeat(100 / row.size), gap: 0.4 * rng.float())

  bit = @console.ticks_per_bit.to_int_clamped(1, 100)
  start = rng.below(100 * bit)
  is_high = not samples[start]
  samples[start..start + 1 + rng.below(3 * bit)].fill(is_high)
  for sample in samples {
    @tick(sample)
    expect is_within(2, @measured(), of: before)
  }

  @expect_to_be_understood()
}

// A few misread rows look just like a console at another speed, so `stet test --for` can draw a
// spike that fails. README.md gives that limit's size.
test "one spike in a drawn row with a drawn gap leaves the speed within 2%, but for a rare limit" (
  format: Format,
  seed: u16,
) {
  set_time_limit(120s)
  var cable = Cable(each(38_400, 57_600), format)
  cable.expect_to_outlast_any_spike(seed)
}

test "a search that's out of step with a gap of a third of a bit doesn't move the speed" {
  var cable = Cable(38_400)
  cable.expect_to_outlast_any_spike(seed: each(2870, 5695, 41_393, 64_727))
}

test "a spike doesn't move the speed when characters come a whole number of ticks apart" {
  var cable = Cable(57_600)
  cable.expect_to_outlast_any_spike(seed: each(381, 821, 2673, 9459))
}

test "a console that drifts is followed through a row that one spike has put out of step" {
  var cable = Cable(38_400)
  (row, gap, drift) = (each(" ", "0", ".", "!"), each(0.0, 0.1, 0.25), each(0.9994, 1.0006))
  for i in 0..100 {
    cable.console.ticks_per_bit *= drift
    var samples = cable.spaced(row.repeat(10), gap)
    if i == 1 { samples[6..19].fill(true) }
    cable.hear(samples)
  }

  cable.expect_to_be_understood()
  expect cable.is_following(percent: 2.0)
}

test "a clock that really jumps in a row isn't taken for a spike, though the gaps make up for it" {
  var cable = Cable(38_400)
  cable.console.ticks_per_bit *= each(0.96, 0.97)
  cable.hear(cable.spaced("!".repeat(100), gap: each(0.05, 0.1, 0.15)))
  expect cable.is_following(percent: 1.0)
}
