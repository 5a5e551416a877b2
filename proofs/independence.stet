// What happens on one line never changes what another receives or sends.
//
// Take two drivers that agree about one line, and may differ in any way on the other fifteen. They
// go on agreeing, and give the same answers and levels for that line, whatever is called.

part of softuart

spec fn agree(a: Driver, b: Driver, line: Line) -> Bool {
  a.is_on_schedule()
    and b.is_on_schedule()
    and a.now == b.now
    and a.timer_rate == b.timer_rate
    and identical(a.hearer(line), b.hearer(line))
    and a.sender(line) == b.sender(line)
}

// Returns whether the line's pin is given the same level.
fn tick_both(edit a: Driver, edit b: Driver, line: Line, sample_a: u16, sample_b: u16) -> Bool {
  proved require agree(a, b, line) and has_line(sample_a, line) == has_line(sample_b, line)
  claim result and agree(a, b, line)

  has_line(a.tick(sample_a), line) == has_line(b.tick(sample_b), line)
}

type Call =
  | send(List<u8>)
  | discard_unsent
  | send_break(Int)
  | receive
  | forget
  | set_list(List<Format>, List<Int>?)

type Answer = count(Size) | event(Event?) | bad_break(BreakError) | bad_list(ListError) | nothing

fn answer(edit driver: Driver, line: Line, call: Call) -> Answer {
  match call {
    :send(bytes) => :count(driver.send(line, bytes))
    :discard_unsent => :count(driver.discard_unsent(line))
    :send_break(milliseconds) => {
      driver.send_break(line, milliseconds) catch error { return :bad_break(error) }
      :nothing
    }
    :receive => :event(driver.receive(line))
    :forget => {
      driver.forget(line)
      :nothing
    }
    :set_list(formats, speeds) => {
      driver.set_list(line, formats, speeds) catch error { return :bad_list(error) }
      :nothing
    }
  }
}

// Returns whether the call has the same answer.
fn call_both(edit a: Driver, edit b: Driver, line: Line, call: Call) -> Bool {
  proved require agree(a, b, line)
  claim result and agree(a, b, line)

  // The calls that can fail have their own proofs, since they're too much for one search.
  match call {
    :send_break(milliseconds) => break_both(edit a, edit b, line, milliseconds)
    :set_list(formats, speeds) => list_both(edit a, edit b, line, formats, speeds)
    :send(bytes) => a.send(line, bytes) == b.send(line, bytes)
    :discard_unsent => a.discard_unsent(line) == b.discard_unsent(line)
    :receive => a.receive(line) == b.receive(line)
    :forget => answer(edit a, line, :forget) == answer(edit b, line, :forget)
  }
}

fn break_both(edit a: Driver, edit b: Driver, line: Line, milliseconds: Int) -> Bool {
  proved require agree(a, b, line)
  claim result and agree(a, b, line)

  call = Call.send_break(milliseconds)
  answer(edit a, line, call) == answer(edit b, line, call)
}

fn list_both(
  edit a: Driver,
  edit b: Driver,
  line: Line,
  formats: List<Format>,
  speeds: List<Int>?,
) -> Bool {
  proved require agree(a, b, line)
  claim result and agree(a, b, line)

  call = Call.set_list(formats, speeds)
  answer(edit a, line, call) == answer(edit b, line, call)
}

fn call_on_another_line(edit a: Driver, b: Driver, line: Line, other: Line, call: Call) {
  proved require agree(a, b, line) and other != line
  claim agree(a, b, line)

  _ = answer(edit a, other, call)
}
