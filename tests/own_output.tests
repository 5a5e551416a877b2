// A line whose input picks up its own output, or whose console echoes it.
import ./cable { Cable, console_at, is_within }

// The cable is loose, and the input is the output of the tick before.
fn Cable.poll_itself(edit self, command: [u8], times: Size, baud: Int) {
  for _ in 0..times {
    expect @driver.send(0, command) == command.size
    while @driver.unsent(0) > 0 {
      @tick(@is_output_high)
      expect is_within(2, @measured(), of: baud)
    }
  }
}

test "a line that hears five thousand of its own commands is still understood" {
  set_time_limit(120s)
  var cable = Cable(115_200)
  cable.poll_itself("show version\r", times: 5000, baud: 115_200)
  cable.console = console_at(115_200, :eight_none)
  cable.expect_to_be_understood()
}
