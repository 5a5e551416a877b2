// Logs in to a simulated rack of sixteen consoles, without being told how any of them is set up.
import softuart { Driver, Format, Line, Pins, line_count }
import softuart/simulation { Device, Rack }

const timer_rate = 1_000_000
const speeds = [9600, 115_200, 19_200, 2400, 57_600, 38_400, 1200]

// Each console has its own speed and format, and a clock that's up to 3% off. The last is silent.
fn build_rack() -> Rack {
  var rack = Rack(Device(100.0, :eight_none))
  for line in 0..line_count - 1 {
    baud = F64(speeds[line % speeds.size]) * (0.97 + 0.004 * F64(line))
    var device = Device(F64(timer_rate) / baud, Format.all[line % Format.all.size])
    device.pause(20)
    device.say("Welcome to switch-{line}. login: ")
    rack.devices[line] = device
  }

  rack
}

// Adds what a line has received to its screen, and answers the prompt when it appears.
fn serve(edit driver: Driver, line: Line, edit screen: Text) {
  while driver.receive(line) is some(event) {
    match event {
      :byte(byte) => screen.push_char(Char(byte))
      :adopted(_) => continue
      :parity_error(_) | :framing_error(_) => screen.add("?")
      :line_break => screen.add("[break]")
      :lost(count) => screen.add("[{count} lost]")
    }

    if screen.ends_with("login: ") and driver.send(line, "admin") < "admin".size {
      screen.add("[no room to answer]")
    }
  }
}

fn report() -> List<Text> {
  var rack = build_rack(), driver = Driver(timer_rate), screens = List<Text>.filled(line_count, "")
  with Pins = edit rack {
    // Half a second passes, and the program looks at the lines each millisecond.
    for _ in 0..500 {
      for _ in 0..timer_rate / 1000 { driver.on_timer() }
      for line, edit screen in screens { serve(edit driver, line, edit screen) }
    }
  }

  List.filled_by(line_count, line => {
    name = "{line}".pad_start(2)
    (some(settings), some(baud)) = (driver.settings(line), driver.measured_baud(line))
      else return "{name}  silent, so nothing was sent"

    found = "{"{settings}".pad_start(10)}  measured {"{baud}".pad_start(6)}"
    "{name}  {found}  {screens[line]}{rack.devices[line].heard.utf8_lossy()}"
  })
}

fn main() {
  for row in report() { Console.print(row) }
}
