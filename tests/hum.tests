// Square waves on a line that has settings and no list.
import softuart { Format }
import ./cable { Cable, greeting, is_within, timer_rate }

// A square wave, such as a floating pin picks up from a clock beside it.
fn Cable.hum(edit self, low_ticks: Size, high_ticks: Size, cycles: Size = 200) {
  for _ in 0..cycles {
    for _ in 0..low_ticks { @tick(false) }
    for _ in 0..high_ticks { @tick(true) }
  }

  @idle(50)
}

test "a console is answered after hum whose pulses are nearly a bit long" {
  var cable = Cable(9600)
  (low_ticks, high_ticks) = each((97, 97), (112, 112), (194, 97), (112, 224))
  cable.hum(low_ticks, high_ticks)
  cable.expect_answer_is_heard()
  expect is_within(2, cable.measured(), of: 9600)
}

type HundredthsOfBit = Int where 30 <= it <= 900

// At so few ticks a bit, rounding to ticks makes a steady wave's pulses differ the most.
test "steady hum that beats against the timer doesn't move the speed" (
  low: HundredthsOfBit,
  high: HundredthsOfBit,
  format: Format,
) {
  var cable = Cable(115_200, format)
  before = cable.measured()
  for tick in 0..10_000 {
    cable.tick(tick * 115_200 * 100 / timer_rate % (low + high) >= low)
    expect is_within(2, cable.measured(), of: before)
  }

  cable.idle(50)
  cable.expect_answer_is_heard()
}

// A wave that's far faster than the console's bits. Its cycle is in thousandths of a tick.
fn Cable.expect_to_outlast_buzz(edit self, cycle: Int) {
  before = @measured()
  for tick in 0..20_000 { @tick(tick * 1000 % cycle >= cycle / 2) }
  @idle(50)
  @expect_answer_is_heard()
  expect is_within(2, @measured(), of: before)
}

test "a console is answered after hum that's too fast to read" {
  var cable = Cable(57_600)
  cable.expect_to_outlast_buzz(cycle: each(7544, 7583, 8457, 8845))
}

// README.md gives the limit for waves whose pulses are shorter than three ticks.
test "no wave that's too fast to read changes how a line sends" {
  set_time_limit(120s)
  greeted = Cable(each(38_400, 57_600), each(Format.eight_none, Format.seven_even))
  for cycle in 6000..13_000 by 23 {
    var cable = copy greeted
    cable.expect_to_outlast_buzz(cycle)
  }
}

test "a console is answered after hum that keeps stopping and starting" {
  var cable = Cable(9600)
  for burst in 0..60 { cable.hum(97, 97, cycles: 2 + burst % 9) }
  cable.expect_answer_is_heard()
}

test "a console is answered after hum that runs on from its words" {
  var cable = Cable(9600, :seven_odd)
  cable.print("core-1>show ip interf")
  cable.hum(119, 119)
  cable.expect_answer_is_heard()
}

test "no square wave changes how a line sends, or how it reads its console afterward" {
  set_time_limit(120s)
  greeted = Cable(57_600, each(Format.all))

  // Each pulse lasts from half a bit to five bits.
  for low_ticks in 9..90 by 2 {
    for high_ticks in 9..90 by 7 {
      var cable = copy greeted
      cable.hum(low_ticks, high_ticks, cycles: 100)
      expect is_within(2, cable.measured(), of: greeted.measured())
      cable.expect_answer_is_heard()
      cable.greet()
      expect cable.transcript.ends_with(greeting)
    }
  }
}

test "no square wave changes how a line sends if it comes in bursts, or right after words" {
  set_time_limit(120s)
  var talking = Cable(38_400, each(Format.all))
  talking.print(each("core-1>show ip interf", "Password: "))
  is_in_bursts = each(false, true)
  for ticks in 13..130 {
    var cable = copy talking
    if is_in_bursts {
      for burst in 0..30 { cable.hum(ticks, ticks, cycles: 1 + burst * 7 % 11) }
    } else {
      cable.hum(ticks, ticks)
    }

    expect is_within(2, cable.measured(), of: talking.measured())
    cable.expect_answer_is_heard()
  }
}
