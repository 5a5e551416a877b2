// A line keeps its format through noise and damage, but not when its console really changes.
import softuart { Format }
import softuart/simulation { add_spikes }
import ./cable { Cable }

const warning = "Unauthorized access to this device is prohibited, "
  + "and all connections are monitored and recorded.\r\nUsername: "

// The console prints its warning through spikes, and the line has to keep its settings.
fn Cable.expect_to_outlast_spikes(edit self, width: Size, spacing: Size, seed: Int) {
  var samples = @samples_of(warning)
  add_spikes(edit samples, width, spacing, seed)
  @transcript.clear()
  @hear(samples)
  @expect_to_be_understood()
  expect not @transcript.contains("1>")
}

test "spikes that are voted out leave an 8O1 line as it is" {
  var cable = Cable(9600, :eight_odd)
  cable.expect_to_outlast_spikes(width: 20, spacing: 520, seed: 35)
  expect cable.transcript == warning
}

test "a line with eight bits and parity keeps them through a thousand kinds of light noise" {
  set_time_limit(120s)
  greeted = Cable(9600, each(Format.eight_odd, Format.eight_even))
  hundred = each(0..10)
  for seed in 100 * hundred..100 * (hundred + 1) {
    var cable = copy greeted
    cable.expect_to_outlast_spikes(width: 20, spacing: 520, seed)
  }
}
