// The first settings of a line with no list, whose console or wire is unusual.
import softuart { Format }
import ./cable { Cable, greeting, queue_greeting }

test "a console that's near no standard speed is named for its own, in each format" {
  format = each(Format.all)
  var cable = Cable.silent(31_250, format)
  cable.greet()
  expect cable.transcript == "<31250 {format.label}>{greeting}"
  cable.expect_to_be_understood()
}

fn greeted_with_late_rises(delay: Size) -> Cable {
  var cable = Cable.silent(9600)
  queue_greeting(edit cable.console)
  cable.hear_with_late_rises(cable.console.record(), delay)
  cable
}

test "a console is found through a wire that delays every rise by a tenth of a bit" {
  var cable = greeted_with_late_rises(delay: 10)
  expect cable.transcript == "<9600 8N1>{greeting}"
  cable.expect_to_be_understood()
}

test "a wire that delays every rise by a fifth of a bit makes its console look silent" {
  cable = greeted_with_late_rises(delay: 21)
  expect cable.transcript == "" and cable.settings() == "none" and cable.refused() == "none"
}
