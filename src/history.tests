import ./format { Format }
import ./wire { banner, is_near, pulses_of, spoken }
import ../simulation { add_spikes }

fn guess_from(samples: [Bool]) -> Period? {
  var history = History(), guess: Period? = none
  for pulse in pulses_of(samples) {
    history.hold(pulse.ticks)
    history.flip()
    guess = history.improve(guess)
  }

  guess
}

fn is_guessed(samples: [Bool], ticks_per_bit: F64, percent: F64) -> Bool {
  guess_from(samples) is some(period) and is_near(period, ticks_per_bit, percent)
}

test "pulses are found by their age, and the oldest are dropped" {
  var history = History()
  for ticks in 1..=200 {
    history.hold(ticks)
    history.flip()
  }

  history.hold(7)
  expect history.size() == 128
  expect history.back(0) == Pulse { is_high: true, ticks: 7 }
  expect history.back(1) == Pulse { is_high: false, ticks: 200 }
  expect history.back(128) == Pulse { is_high: true, ticks: 73 }
}

test "a few characters give the speed to within 2%" {
  speed = each(8.0, 8.68, 13.35, 104.17, 833.3)
  expect is_guessed(
    spoken("login: ", speed, each(Format.all), gap: each(0, 3)),
    speed,
    percent: 2.0,
  )
}

test "text whose pulses are mostly two bits long isn't taken for half the speed" {
  expect is_guessed(spoken("3333ffff3333", 20.0), 20.0, percent: 1.0)
}

test "a spike in every other character doesn't mislead it" (seed: u16) {
  var samples = spoken(banner, 104.17)
  add_spikes(edit samples, width: 12, spacing: 2000, seed)
  expect is_guessed(samples, 104.17, percent: 3.0)
}

test "the guess moves to a new speed, whether it's faster or slower" {
  (first, second) = each((10.0, 20.0), (20.0, 10.0), (10.0, 120.0), (120.0, 10.0))
  expect is_guessed(spoken(banner, first) + spoken(banner, second), second, percent: 1.0)
}

test "pulses that are too short for any speed give no guess" {
  expect guess_from(List.filled_by(300, i => i / 3 % 2 == 0)) is none
}

test "pulses that spikes have cut in two don't suggest twice the speed" {
  var samples = spoken(banner, 104.17)
  add_spikes(edit samples, width: 12, spacing: 2000, seed: each(25, 1486, 1501))
  expect is_guessed(samples, 104.17, percent: 3.0)
}
