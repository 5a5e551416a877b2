import ./clock { longest_period }
import ./wire { period_of }

const fast = Timing { period: period_of(10.0), format: :eight_none }
const slow = Timing { period: period_of(100.0), format: :eight_even }

// Takes a step with each timing, and says what the pin does after it.
fn steps(milliseconds: Milliseconds, timings: [Timing?], timer_rate: TimerRate = 100_000) -> Text {
  var outgoing = OutgoingBreak(milliseconds, timer_rate, fast), words = List<Text>()
  for timing in timings {
    words.push(
      if outgoing.step(timing) is some(ticks) { "{outgoing.stage} {ticks}" } else { "over" }
    )
  }

  words.join(", ")
}

test "a break is low for its length or two frames, and then high for one" {
  expect steps(50, [fast, fast, fast]) == "low 5000, high 100, over"
  expect steps(1, [fast, fast, fast]) == "low 200, high 100, over"
}

test "a break goes by the settings that its line has when it begins" {
  expect steps(1, [slow, slow, slow]) == "low 2200, high 1100, over"
  expect steps(1, [none]) == "over"
}

test "longer frames stretch the level that's on the pin, and shorter ones don't cut it" {
  expect steps(1, [fast, slow, slow, slow]) == "low 200, low 2000, high 1100, over"
  expect steps(1, [fast, fast, slow, slow]) == "low 200, high 100, high 1000, over"
  expect steps(1, [slow, fast, fast]) == "low 2200, high 100, over"
}

test "a break that has begun finishes with the last settings that its line had" {
  expect steps(1, [slow, none, none]) == "low 2200, high 1100, over"
}

test "the longest break fits, on the fastest timer and at the slowest speed" {
  slowest = Timing { period: longest_period, format: :eight_odd }
  expect steps(10_000, [slowest, slowest], 1_000_000_000) == "low 10000000000, high 11534336"
  expect steps(1, [slowest], timer_rate: 1) == "low 23068672"
}
