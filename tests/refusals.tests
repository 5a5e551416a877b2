// What a line with a list adopts, and what it refuses.
import softuart { Format }
import ./cable { Cable, answer, console_at, greeting, is_within }

test "a speed that isn't listed is refused, and a listed one is then adopted" {
  var cable = Cable.listing(speeds: [9600])
  cable.queue_answer()
  cable.greet_as(19_200)
  expect cable.transcript == "" and cable.driver.lost(0) == 0 and cable.has_sent_nothing()
  expect cable.refused() == "19200 8N1" and cable.settings() == "none"

  cable.greet_as(9600)
  expect cable.transcript == "<9600 8N1>{greeting}" and cable.refused() == "none"
  expect cable.console.heard == answer.bytes and cable.console.errors == 0
}

test "a console within 6% of a listed speed is named for it, and answered at its own" {
  baud = each(9100, 10_100)
  var cable = Cable.listing(speeds: [9600])
  cable.greet_as(baud)
  expect cable.transcript == "<9600 8N1>{greeting}" and is_within(1, cable.measured(), of: baud)
  cable.expect_answer_is_heard()
}

test "a console that's further off is refused" {
  baud = each(8950, 10_250)
  var cable = Cable.listing(speeds: [9600])
  cable.greet_as(baud)
  expect cable.transcript == "" and cable.settings() == "none"
  expect cable.driver.refused(0) is some(refused) and is_within(1, refused.baud, of: baud)
}

test "8N1 is refused by a line that lists seven bits" {
  var cable = Cable.listing([:seven_even, :seven_odd])
  cable.queue_answer()
  for _ in 0..5 { cable.greet() }
  expect cable.transcript == "" and cable.has_sent_nothing() and cable.refused() == "9600 8N1"
}

test "a list of one speed and one format sets nothing" {
  var cable = Cable.listing([:eight_none], [9600])
  cable.queue_answer()
  cable.idle(20)
  cable.print("Router>")
  cable.idle(1000)
  expect cable.settings() == "none" and cable.transcript == "" and cable.has_sent_nothing()
}

test "a change to any format that isn't listed is refused" {
  (before, after) = (each(Format.all), each(Format.all))
  var cable = Cable.listing([before])
  cable.greet_as(9600, before)
  cable.console.format = after
  for _ in 0..4 { cable.greet() }
  expect cable.transcript.count("<9600") == 1 and cable.settings() == "9600 {before.label}"
  expect cable.refused() == if after == before { "none" } else { "9600 {after.label}" }
}

test "a change to any format that's listed is adopted, and clears the refusal" {
  (before, after) = (each(Format.all), each(Format.all))
  var cable = Cable.listing([before, after], [9600])
  cable.greet_as(9600, before)
  cable.greet_as(38_400, before)
  expect cable.refused() == "38400 {before.label}"
  for _ in 0..4 { cable.greet_as(9600, after) }
  expect cable.settings() == "9600 {after.label}"
  expect cable.refused() == if after == before { "38400 {before.label}" } else { "none" }
  cable.expect_answer_is_heard()
}

test "a line that refuses another speed goes on reading and sending at its own" {
  baud = each(2400, 8950, 10_250, 19_200, 115_200)
  var cable = Cable.listing(speeds: [9600])
  cable.greet()
  for _ in 0..4 { cable.greet_as(baud) }
  expect cable.driver.refused(0) is some(refused) and is_within(1, refused.baud, of: baud)
  expect cable.settings() == "9600 8N1" and cable.driver.lost(0) == 0

  cable.console = console_at(9600, :eight_none)
  cable.expect_answer_is_heard()
  cable.greet()
  expect cable.transcript.ends_with(greeting) and cable.transcript.count(" 8N1>") == 1
}

test "a clock that jumps to a listed speed is followed" {
  (speeds, baud) =
    each(([9600].list(), 9150), ([9600].list(), 10_100), ([9600, 10_300].list(), 10_300))
  var cable = Cable.listing(speeds: speeds)
  cable.greet()
  cable.greet_as(baud)
  expect cable.driver.settings(0)?.baud == speeds.last() and cable.refused() == "none"
  cable.expect_answer_is_heard()
}

test "a refusal leaves a notice that hasn't been received" {
  var cable = Cable.listing(speeds: [9600])
  for baud in [9600, 19_200] { cable.greet_unread(baud) }
  cable.idle(1)
  expect cable.refused() == "19200 8N1" and cable.transcript.starts_with("<9600 8N1>{greeting}")
}

// A line that lists 9600, whose console has drifted to 8972.
fn drifted() -> Cable {
  var cable = Cable.listing(speeds: [9600])
  cable.greet()
  first_bit = cable.console.ticks_per_bit
  for n in 1..=2000 {
    cable.console.ticks_per_bit = first_bit * (1.0 + 0.07 * F64(n) / 2000.0)
    cable.print("!")
  }

  cable
}

test "drift is followed beyond the list, and the same list then keeps the settings" {
  var cable = drifted()
  cable.console.say_levels("0".repeat(30))
  cable.greet()
  expect cable.transcript == "<9600 8N1>{greeting}{"!".repeat(2000)}<line_break>{greeting}"
  expect cable.refused() == "none" and is_within(1, cable.measured(), of: 8972)

  cable.driver.set_list(0, speeds: [9600])
  expect cable.settings() == "9600 8N1"
  cable.expect_answer_is_heard()
}

test "a change of format is refused while the console has drifted beyond the list" {
  var cable = drifted()
  cable.console.format = each(Format.seven_even, Format.eight_even)
  for _ in 0..4 { cable.greet() }
  expect cable.settings() == "9600 8N1" and cable.driver.refused(0)?.format == cable.console.format

  // The change to seven bits causes no errors, so its speed isn't measured again.
  if cable.console.format is :seven_even {
    expect cable.refused() == "9600 7E1"
  } else {
    expect cable.driver.refused(0) is some(refused) and is_within(1, refused.baud, of: 8972)
  }
}

const chatter = "%LINK-3-UPDOWN: Interface GigabitEthernet0/1, changed state to up\r\ncore-1>"

test "wherever a refused console stops, the next is heard from its first character and no sooner" {
  set_time_limit(120s)
  ((refused_baud, refused_format), (baud, format)) = each(
    ((125_000, Format.eight_none), (115_200, Format.eight_none)),
    ((57_600, Format.eight_none), (115_200, Format.eight_none)),
    ((115_200, Format.seven_even), (115_200, Format.eight_none)),
    ((115_200, Format.eight_even), (115_200, Format.eight_none)),
    ((115_200, Format.eight_none), (115_200, Format.seven_even)),
    ((115_200, Format.seven_odd), (115_200, Format.seven_even)),
  )

  for size in 20..chatter.size {
    var cable = Cable.listing([format], [baud])
    cable.console = console_at(refused_baud, refused_format)
    for _ in 0..5 {
      cable.idle(20)
      cable.print(chatter[..size])
    }

    expect cable.driver.refused(0)?.format == refused_format
    cable.greet_as(baud, format)
    expect cable.transcript == "<{baud} {format.label}>{greeting}"
  }
}

test "a refused console that's put right without a pause is found" {
  var cable = Cable.listing([each(Format.seven_even, Format.eight_odd)], [9600])
  cable.idle(20)
  cable.print(chatter)
  cable.console.format = cable.driver.listed_formats(0)[0]
  cable.print(chatter)
  cable.idle(50)
  expect cable.settings() == "9600 {cable.console.format.label}"
  expect cable.transcript.ends_with(chatter.last_bytes(40))
}

test "a console that comes back from a refused parity isn't taken for 8N1" {
  set_time_limit(120s)
  for size in 20..chatter.size {
    var cable = Cable.listing([:seven_even, :eight_none])
    cable.greet_as(57_600, :seven_even)
    for _ in 0..2 { cable.greet_as(57_600, :seven_odd) }
    cable.print(chatter[..size])
    cable.idle(20)
    cable.print("Router#")
    expect cable.refused() == "57600 7O1"

    cable.greet_as(57_600, :seven_even)
    expect cable.settings() == "57600 7E1" and cable.transcript.count("<57600") == 1
    cable.expect_answer_is_heard()
  }
}
