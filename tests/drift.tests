// A console whose clock drifts while it repeats itself.
import softuart { Format }
import ./cable { Cable, is_within, timer_rate }

// Prints a pattern over and over with no pauses, while the bits grow longer by some percent in all.
// Every byte has to be received once, with nothing else, and the console has to hear its answer.
fn Cable.expect_to_follow(edit self, pattern: Str, percent: Int, prompt: Str = "") {
  count = 2000
  first_bit = @console.ticks_per_bit
  text = pattern.repeat(count).first_bytes(count)
  @transcript.clear()
  for i in 0..count {
    @console.ticks_per_bit = first_bit * (1.0 + F64(percent * (i + 1)) / F64(100 * count))
    @print(text[i..i + 1])
  }

  @print(prompt)
  @idle(50)
  @expect_answer_is_heard()
  expect @transcript == text + prompt
  baud = (F64(timer_rate) / @console.ticks_per_bit).to_int_clamped(0, timer_rate)
  expect is_within(1, @measured(), of: baud)
}

test "a console that drifts through a progress bar is answered at its prompt" {
  var cable = Cable(9600)
  cable.expect_to_follow("!", percent: 6, prompt: "\r\nRouter#")
}

test "a console is followed through a row of one character, or one short line over and over" {
  set_time_limit(120s)
  (baud, format) =
    each((9600, Format.eight_none), (115_200, Format.eight_none), (9600, Format.eight_even))

  var cable = Cable(baud, format)
  cable.expect_to_follow(each("!", ".", "#", "y\r\n"), percent: each(7, -7))
}

test "a console is followed through a spinner" {
  var cable = Cable(9600, :seven_even)
  cable.expect_to_follow("-\u{8}\\\u{8}|\u{8}/\u{8}", percent: -7)
}
