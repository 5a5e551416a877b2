// Giving a line a list, and reading it back.
import softuart { Driver, Format, Settings, line_count }
import ./cable { Cable, answer, greeting, timer_rate }

test "each line has its own list, which starts with everything and outlasts forgetting" {
  var driver = Driver(timer_rate)
  driver.set_list(3, [:eight_odd, :seven_even, :eight_odd], [115_200, 9600, 115_200])
  driver.forget(3)
  expect driver.listed_formats(3) == [:seven_even, :eight_odd]
  expect driver.listed_speeds(3) is some(speeds) and speeds == [9600, 115_200]
  for line in 0..line_count {
    expect line == 3
      or (driver.listed_formats(line) == Format.all and driver.listed_speeds(line) is none)
  }
}

// The console is halfway through the second character of its answer.
fn answering() -> Cable {
  var cable = Cable(9600)
  cable.queue_answer()
  cable.idle(15)
  cable
}

test "a list that doesn't allow a line's settings drops them, after the character that has begun" {
  var cable = answering()
  if each(true, false) {
    cable.driver.set_list(0, speeds: [115_200])
  } else {
    cable.driver.set_list(0, [:seven_even])
  }

  expect cable.settings() == "none"
  cable.idle(100)
  expect cable.console.heard == "ad".bytes and cable.console.errors == 0
  expect cable.settings() == "none" and cable.driver.unsent(0) == 4
}

test "what a list left unsent goes to the next console" {
  var cable = answering()
  cable.driver.set_list(0, speeds: [115_200])
  cable.idle(100)
  cable.greet_as(115_200)
  expect cable.transcript == "<9600 8N1>{greeting}<115200 8N1>{greeting}"
  expect cable.console.heard == "min\r".bytes and cable.console.errors == 0
}

test "a list that allows a line's settings disturbs neither its reading nor its sending" {
  var cable = answering()
  cable.console.say(greeting)
  for _ in 0..each(0, 50, 333, 1000) { cable.tick() }
  cable.driver.set_list(0, [:eight_none], [9600])
  cable.idle(100)
  expect cable.console.heard == answer.bytes and cable.console.errors == 0
  expect cable.transcript == "<9600 8N1>{greeting}{greeting}"
}

test "a rejected list changes nothing, and one that renames the settings gives a notice" {
  var cable = Cable.listing(speeds: [56_000, 115_200])
  cable.greet_as(56_000)
  expect cable.transcript == "<56000 8N1>{greeting}"
  measured = cable.measured()

  expect cable.driver.set_list(0, formats: []) fails :no_formats
  expect cable.driver.set_list(0, speeds: List<Int>()) fails :no_speeds
  expect cable.driver.set_list(0, speeds: List.filled_by(17, i => 300 + i)) fails :too_many_speeds
  expect cable.driver.set_list(0, speeds: [0]) fails :speed_out_of_range(0)
  expect cable.driver.set_list(0, speeds: [142_858]) fails :speed_out_of_range(142_858)
  expect cable.driver.listed_formats(0) == Format.all and cable.settings() == "56000 8N1"
  expect cable.driver.listed_speeds(0) is some(speeds) and speeds == [56_000, 115_200]

  cable.driver.set_list(0)
  cable.expect_answer_is_heard()
  expect cable.transcript == "<56000 8N1>{greeting}<57600 8N1>" and cable.measured() == measured
  expect cable.driver.set_list(1, speeds: [142_857]) succeeds
}

fn rejection_of(formats: [Format], speeds: [Int]? = none) -> Text {
  var driver = Driver(timer_rate)
  driver.set_list(0, formats, speeds) catch error { return "{error}" }
  "accepted"
}

test "the error for a rejected list says what's wrong with it" {
  expect rejection_of(formats: []) == "a list needs at least one format"
  expect rejection_of(Format.all, speeds: [200_000])
    == "a bit at 200000 baud wouldn't last from 7 to 2^20 ticks"
}

test "a notice that's renamed before it's received stays ahead of its characters" {
  var cable = Cable.silent(56_000)
  cable.greet_unread(56_000)

  edit driver = cable.driver
  driver.set_list(0, speeds: [56_000])
  expect driver.receive(0) == :adopted(Settings { baud: 56_000, format: :eight_none })
  for byte in greeting.bytes { expect driver.receive(0) == :byte(byte) }
  expect driver.receive(0) is none
}

test "a refusal is cleared by forgetting or by a list, unless the list is rejected" {
  var cable = Cable.listing(speeds: [9600])
  if each(true, false) { cable.greet() }
  cable.greet_as(19_200)
  expect cable.driver.set_list(0, formats: []) fails :no_formats
  expect cable.refused() == "19200 8N1"

  if each(true, false) { cable.driver.forget(0) } else { cable.driver.set_list(0, speeds: [9600]) }
  cable.idle(1000)
  expect cable.refused() == "none"
}
