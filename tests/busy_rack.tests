// Traffic, sends, discards, breaks, lists and `forget` on all sixteen lines at once.
import random
import softuart { BreakError, Driver, Event, Format, Line, Options, Pins, line_count }
import softuart/simulation { Device, Rack }
import ./cable { greeting, queue_greeting, timer_rate }

// Small buffers, so that both are often full.
const options = Options { receive_capacity: 24, send_capacity: 12 }

fn any_console(edit rng: random.Rng) -> Device {
  var console = Device(8.6 + 6.0 * rng.float(), Format.all[rng.below(Format.all.size)])
  console.pause(12 + rng.below(30))
  console
}

fn any_rack(edit rng: random.Rng) -> Rack {
  var rack = Rack(any_console(edit rng))
  for edit console in rack.devices {
    console = any_console(edit rng)
    queue_greeting(edit console, before: 0, after: 3)
  }

  rack
}

fn any_text(edit rng: random.Rng) -> List<u8> { rng.bytes(rng.below(16)).map(byte => byte & 0x7f) }

// Each of these speeds is near some of the consoles', and none is near them all.
fn any_speeds(edit rng: random.Rng) -> List<Int>? {
  if rng.below(3) == 0 { return none }
  List.filled_by(1 + rng.below(16), _ => 66_000 + rng.below(54_000))
}

fn sample_of(edit rack: Rack) -> u16 {
  with Pins = edit rack { Pins.sample() }
}

fn is_high(word: u16, line: Line) -> Bool { (word >> line) & 1 == 1 }

fn try_break(edit driver: Driver, line: Line, milliseconds: Int) -> BreakError? {
  driver.send_break(line, milliseconds) catch error { return error }
  none
}

test "each line of a busy rack does just what it would do alone" (seed: u16) {
  set_time_limit(120s)
  var rng = random.new(seed), rack = any_rack(edit rng)
  var driver = Driver(timer_rate, options), adoptions = 0

  // Each of these has one of the rack's lines on its line 0, and nothing on the others.
  var lone = List.filled(line_count, Driver(timer_rate, options))

  for _ in 0..800 {
    line = rng.below(line_count)
    edit alone = lone[line]
    edit console = rack.devices[line]
    match rng.below(21) {
      0..=4 => {
        text = any_text(edit rng)
        expect driver.send(line, text) == alone.send(0, text)
      }
      5 => expect driver.discard_unsent(line) == alone.discard_unsent(0)
      6 => {
        driver.forget(line)
        alone.forget(0)
      }
      7 => console = any_console(edit rng)
      8 => console.say_levels("0".repeat(rng.below(30)) + "1")
      9..=12 => console.say(greeting.last_bytes(rng.below(greeting.size)), gap: rng.below(3))
      13 => {
        formats = List.filled_by(1 + rng.below(10), _ => Format.all[rng.below(Format.all.size)])
        speeds = any_speeds(edit rng)
        driver.set_list(line, formats, speeds)
        alone.set_list(0, formats, speeds)
      }
      14 => {
        length = rng.below(3)
        expect driver.has_break(line) == alone.has_break(0)
        expect try_break(edit driver, line, length) == try_break(edit alone, 0, length)
      }
      else => for _ in 0..rng.below(12) {
        event = driver.receive(line)
        expect event == alone.receive(0)
        adoptions += Int(event is some(:adopted(_)))
      }
    }

    floating = u16(rng.below(8) == 0) << line
    for _ in 0..rng.below(25) {
      sample = sample_of(edit rack) ^ (u16(rng.below(1 << 16)) & floating)
      rack.driven = driver.tick(sample)
      for each_line, edit one in lone {
        levels = one.tick(0xfffe | u16(is_high(sample, each_line)))
        expect levels == 0xfffe | u16(is_high(rack.driven, each_line))
      }
    }
  }

  expect adoptions >= 4
  for line, edit alone in lone {
    expect driver.settings(line) == alone.settings(0) and driver.lost(line) == alone.lost(0)
    expect driver.measured_baud(line) == alone.measured_baud(0)
    expect driver.unsent(line) == alone.unsent(0) and driver.refused(line) == alone.refused(0)
    while alone.receive(0) is some(event) { expect driver.receive(line) == event }
    expect driver.receive(line) is none
  }
}

// What a line's console has said and has been sent, and how much of the first is accounted for.
data Ledger {
  said: List<u8> = copy greeting.bytes,
  accepted: List<u8> = [],
  reported: Int = 0,
  lost: Int = 0,
  breaks: Int = 0,
}

fn Ledger.check(edit self, event: Event) {
  match event {
    :adopted(_) => {}
    :lost(count) => {
      @reported += count
      @lost += count
    }
    else => {
      expect event == :byte(@said[@reported])
      @reported += 1
    }
  }
}

test "in a busy rack, every byte arrives once and in order, or is counted as lost" (seed: u16) {
  set_time_limit(120s)
  var rng = random.new(seed), rack = any_rack(edit rng)
  var driver = Driver(timer_rate, options), ledgers = List.filled(line_count, Ledger {})

  for _ in 0..1200 {
    line = rng.below(line_count)
    edit ledger = ledgers[line]
    edit console = rack.devices[line]
    match rng.below(21) {
      0..=5 => {
        text = any_text(edit rng)
        ledger.accepted.extend(text[..driver.send(line, text)])
      }
      6 => ledger.accepted.truncate(ledger.accepted.size - driver.discard_unsent(line))
      // A stream that's joined in the middle is partly skipped, so this waits for a pause. It
      // also waits for any break, so that none is dropped and they can be counted.
      7..=9 => if not console.is_talking() and not driver.has_break(line) {
        driver.forget(line)
        queue_greeting(edit console, before: 60, after: 3)
        ledger.said.extend(greeting)
      }
      10..=11 => if not console.is_talking() {
        text = any_text(edit rng)
        console.say(text, gap: rng.below(3))
        console.pause(3)
        ledger.said.extend(text)
      }
      12 => ledger.breaks += Int(try_break(edit driver, line, 1) is none)
      else => for _ in 0..rng.below(12) { ledger.check(driver.receive(line) else break) }
    }

    for _ in 0..rng.below(25) { rack.driven = driver.tick(sample_of(edit rack)) }
  }

  while rack.devices.any(console => console.is_talking()) {
    rack.driven = driver.tick(sample_of(edit rack))
  }

  for line in 0..line_count {
    while driver.has_break(line) { rack.driven = driver.tick(sample_of(edit rack)) }
  }

  for _ in 0..2500 { rack.driven = driver.tick(sample_of(edit rack)) }

  for line, edit ledger in ledgers {
    while driver.receive(line) is some(event) { ledger.check(event) }
    expect ledger.reported == ledger.said.size and ledger.lost == driver.lost(line)
    expect rack.devices[line].heard == ledger.accepted and driver.unsent(line) == 0

    // A console counts a break as one wrong frame.
    expect rack.devices[line].errors == ledger.breaks
  }
}
