// A few characters that noise makes by chance, beside a console's own.
import softuart/simulation { Device }
import ./cable { Cable, answer, console_at, is_within, second }

test "noise that ends a search's run doesn't set the speed" {
  var cable = Cable(9600)
  before = cable.measured()
  cable.float(seed: 1, ticks: second / 10)
  cable.print("Username".first_bytes(each(5..=7)))
  cable.hear_strays("acg", :eight_none, percent_slow: each(-6, 6))
  cable.expect_to_be_understood()
  expect cable.measured() == before
}

test "stray characters that mislead a search's guess and then end its run don't set the speed" {
  var cable = Cable.silent(115_128, :seven_odd)
  cable.greet()
  before = cable.measured()
  for _ in 0..2 {
    cable.hear_strays([0, 0], :seven_even)
    cable.idle(50 + 24 * answer.size)
  }

  for _ in 0..2 {
    cable.print("Username: ")
    cable.hear_strays([0x1a, 0x11, 0x31], :seven_odd, percent_slow: 8)
    cable.idle(50 + 24 * answer.size)
  }

  expect is_within(2, cable.measured(), of: before)
}

// Plays characters that didn't come from the console. These are valid 8N1 and 7O1, but not 7E1.
fn Cable.stray_odd_bytes(edit self, count: Size) {
  var source = Device(@console.ticks_per_bit, :eight_none)
  source.say("adgk".first_bytes(count))
  @hear(source.record())
}

test "stray characters in separate bursts don't add up to a new format" {
  var cable = Cable(9600, :seven_even)
  strays = each(1, 4)
  for seed in 1..=3 {
    cable.float(seed, ticks: second / 10)
    cable.print("Username: ")
    cable.stray_odd_bytes(strays)
  }

  cable.expect_answer_is_heard()
}

test "stray characters that are followed by a break don't add up to a new format" {
  var cable = Cable(4800, :seven_even)
  for _ in 0..3 {
    cable.print("rname: ")
    cable.hear_strays([0, 25], :eight_even)
    cable.expect_to_be_understood()
  }
}

test "stray characters on both sides of a console's words don't change its format" {
  var cable = Cable(9600, :seven_even)
  cable.float(seed: 1, ticks: second / 10)
  cable.stray_odd_bytes(1)
  cable.print("Password: Password:")
  cable.stray_odd_bytes(each(1..=3))
  cable.expect_answer_is_heard()
}

test "badly timed noise after a row of dots isn't a change to seven bits" {
  var cable = Cable(9600), source = console_at(9600, :seven_even)
  cable.print(".".repeat(70))

  // Each low pulse is two fifths of a bit too long.
  source.say("abcdefghijklmnop", gap: 1)
  cable.hear_with_late_rises(source.record(), delay: 42)
  cable.expect_answer_is_heard()
}
