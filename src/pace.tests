import ./clock { tick }

const slow = 104 * tick
const fast = 100 * tick

fn Pace.hear(edit self, count: Int, measured: Period) {
  for _ in 0..count { @extend_run(measured) }
}

fn settled() -> Pace {
  var pace = Pace(slow)
  pace.hear(long_run, slow)
  pace
}

test "a measurement is believed eight characters later" {
  var pace = settled()
  pace.hear(8, fast)
  expect pace.period == slow and pace.latest() == fast
  pace.hear(1, fast)
  expect pace.period == fast
}

test "after an error it takes sixteen characters, and shorter runs don't add up" {
  var pace = settled()
  for _ in 0..3 {
    pace.end_run()
    expect pace.latest() == slow
    pace.hear(15, fast)
    expect pace.period == slow
  }

  pace.hear(1, fast)
  expect pace.period == fast
}

test "a badly timed character takes one back" {
  var pace = settled()
  for _ in 0..100 {
    pace.hear(1, fast)
    pace.shorten_run()
  }

  expect pace.period == slow and pace.latest() == slow
}

test "stray characters in the middle of a run are never believed" {
  var pace = settled()
  pace.hear(each(1..=8), fast)
  for _ in 0..long_run {
    pace.hear(1, slow)
    expect pace.period == slow
  }
}
