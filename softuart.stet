// Sixteen serial ports, made from plain pins and one timer.
//
// Call `on_timer` at a steady rate, of at least eight ticks for each bit of the fastest console.
// Each line finds its console's speed and format from what the console prints.

pub module

must only panic explicitly

part proofs/breaks, proofs/independence

import ./src/alarms { Alarms }
import ./src/clock { longest_pulse }
import ./src/format
import ./src/hearer { Hearer }
import ./src/inputs { Inputs }
import ./src/lines { has_line, take_line }
import ./src/listener { Listener }
import ./src/outgoing_break { Milliseconds, OutgoingBreak }
import ./src/outputs { Outputs, carries_on }
import ./src/own_output { Falls, note_falls }
import ./src/sender { Sender }
import ./src/settings { baud_of }
import ./src/shortlist { Shortlist }
import ./src/timing { Timing }

pub const line_count = lines.line_count

pub type Line = lines.Line
pub type BreakError = outgoing_break.BreakError
pub type Event = listener.Event
pub type Format = format.Format
pub type ListError = shortlist.ListError
pub type Settings = settings.Settings
pub type TimerRate = settings.TimerRate

// The board. Bit n of each word is line n, and 1 is high, which is the level of an idle line.
pub port Pins {
  sample() -> u16
  drive(levels: u16)
}

pub type Capacity = Size where it >= 1

// Fewer than four can't show the variety that tells a console from hum.
pub type CharactersToAdopt = Size where it >= 4

pub data Options {
  // How many characters in a row have to frame correctly before a speed is adopted.
  characters_to_adopt: CharactersToAdopt = 8,
  // How many characters each line keeps for `receive`, and how many bytes it takes from `send`.
  receive_capacity: Capacity = 256,
  send_capacity: Capacity = 256,
}

pub type Driver {
  timer_rate: TimerRate,
  // A count of ticks, which wraps around.
  now: u64 = 0,
  inputs: Inputs = Inputs(),
  listeners: [Listener; line_count],
  // When each listener was last brought up to date, and when it next has to be.
  heard_until: [u64; line_count] = [0; line_count],
  alarms: Alarms = Alarms(),
  outputs: Outputs,
  falls_by_line: [Falls; line_count] = [Falls {}; line_count],
}
  // Whatever is called, a character that has begun keeps its speed and format to its stop bit.
  // `run` is many ticks, in which a character may end.
  claim every pub method except [run] {
    every line in 0..line_count {
      carries_on((old @outputs).sending(line), @outputs.sending(line))
    }
  }

  // No character or break begins on a line that has no settings.
  claim every pub method {
    every line in 0..line_count {
      if @settings(line) is none { @outputs.has_begun_nothing(old @outputs, line) }
    }
  }

  claim every pub method {
    if (old self).is_on_schedule() { @is_on_schedule() }
  }

  // Time passes only in ticks, and only these other three calls change what's waiting.
  claim every pub method except [on_timer, run, tick, send, discard_unsent, send_break] {
    every line in 0..line_count { @sender(line) == (old self).sender(line) }
  }

  // Sending touches nothing that's received, including a notice.
  claim every pub method except [on_timer, run, tick, receive, forget, set_list] {
    identical(@listeners, old @listeners)
  }

  // Only `forget` and `set_list` take a line's settings away.
  claim every pub method except [forget, set_list] { keeps_settings(old @listeners, @listeners) }

  // Only `set_list` changes a list.
  claim every method except [set_list] { keeps_lists(old @listeners, @listeners) }

  // Only `receive` takes a character out, and none is lost that a buffer has room for.
  claim every method except [receive] { only_takes_in(old @listeners, @listeners) }

// Every line that has something to do has an alarm for it. A new driver starts like this, and each
// call keeps it so. It isn't a claim on the type, since it doesn't hold partway through a tick.
spec fn Driver.is_on_schedule(self) -> Bool {
  every line in 0..line_count {
    @outputs.is_on_schedule(line, @listeners[line].has_settings(), @now)
  }
}

spec fn Driver.sender(self, line: Line) -> Sender { @outputs.sender(line, @now) }

spec fn Driver.hearer(self, line: Line) -> Hearer {
  Hearer {
    vote: @inputs.vote(line),
    listener: @listeners[line],
    heard_until: @heard_until[line],
    alarm: @alarms.time_of(line),
    output_falls: @falls_by_line[line],
  }
}

// No pin has left its level, and no line has an alarm.
spec fn Driver.is_idle(self, sample: u16) -> Bool {
  every line in 0..line_count {
    has_line(sample, line) == @inputs.vote(line).is_high
      and @alarms.time_of(line) is none
      and @outputs.alarm(line) is none
  }
}

spec fn Driver.is_silent(self, line: Line) -> Bool { @outputs.is_idle(line) }

// This is the only call that allocates.
pub fn Driver.new(timer_rate: TimerRate, options: Options = Options {}) -> Driver {
  claim every line in 0..line_count { result.settings(line) is none and result.is_silent(line) }
  claim every line in 0..line_count {
    result.listed_speeds(line) is none
      and every format: Format { result.listed_formats(line).has(format) }
  }

  claim result.is_on_schedule()
  claim every listener in result.listeners {
    listener.characters_to_adopt == options.characters_to_adopt
      and listener.inbox.log == []
      and listener.inbox.capacity() == options.receive_capacity
  }

  claim every line in 0..line_count {
    result.sender(line) == Sender { capacity: options.send_capacity }
  }

  listener = Listener(timer_rate, options.characters_to_adopt, options.receive_capacity)
  Driver { timer_rate, listeners: [listener; line_count], outputs: Outputs(options.send_capacity) }
}

// Reads the pins once and writes them once.
pub fn Driver.on_timer(edit self) uses Pins {
  claim Pins.sample.calls.size == 1 and Pins.drive.calls.size == 1
  claim every Pins.drive(levels) returned _ { levels == @outputs.levels }
  claim Driver.tick.calls.size == 1
  claim before Driver.tick(_, sample) { Pins.sample returned sample }

  Pins.drive(@tick(Pins.sample()))
}

// Does the same for a block of samples, as from DMA, and fills in a level to write for each.
pub fn Driver.run(edit self, samples: [u16], edit levels: [u16]) {
  require levels.size == samples.size
  claim Driver.tick.calls.size == samples.size
  claim before Driver.tick(_, sample) { samples.get(Driver.tick.calls.size) == sample }

  for i, sample in samples {
    invariant only_takes_in(old @listeners, @listeners) and keeps_lists(old @listeners, @listeners)

    levels[i] = @tick(sample)
  }
}

// Takes one sample of the input pins, and returns the levels for the output pins.
pub inline fn Driver.tick(edit self, sample: u16) -> u16 {
  claim never allocates
  claim terminates

  // A tick in which every line is idle does no work for any of them.
  claim if (old self).is_idle(sample) {
    Driver.hear never called and Driver.step_outputs never called
  }

  claim result == @outputs.levels
  claim every line in 0..line_count {
    if (old self).is_silent(line) and @settings(line) is none { has_line(result, line) }
  }

  claim @now == old @now +% 1
  claim every line in 0..line_count {
    heard = (old self).hearer(line).after_tick(has_line(sample, line), @now)
    has_fallen = (old self).sender(line).is_high() and not has_line(result, line)
    identical(@hearer(line), heard.after_output(has_fallen, @now))
  }

  // A line that's idle when it adopts settings begins in the next tick.
  claim if (old self).is_on_schedule() {
    every line in 0..line_count {
      before = (old self).sender(line)
      timing = @listeners[line].timing()
      has_adopted = (old self).settings(line) is none and timing is not none
      is_waking = (old self).is_silent(line) and has_adopted
      @sender(line) == if is_waking { before } else { before.after_tick(timing) }
    }
  }

  claim every line in 0..line_count { has_line(result, line) == @sender(line).is_high() }

  @now +%= 1
  edges = if @inputs.is_still(sample) { 0 } else { @inputs.edges(sample) }
  to_hear = edges | @alarms.take_due(@now)
  if to_hear != 0 { @hear(to_hear, edges) }

  prove every line in 0..line_count {
    identical(@hearer(line), (old self).hearer(line).after_tick(has_line(sample, line), @now))
      and has_line(@outputs.levels, line) == (old self).sender(line).is_high()
  }

  to_step = @outputs.take_due(@now)
  if to_step != 0 {
    were_high = @outputs.levels
    @step_outputs(to_step)
    note_falls(edit @falls_by_line, were_high & ~@outputs.levels, @now)
  }

  @outputs.levels
}

// Returns the line's next byte, error or notice.
pub fn Driver.receive(edit self, line: Line) -> Event? {
  claim @listeners[line].has_given((old @listeners)[line], result)
  claim every other in 0..line_count {
    other == line or identical(@listeners[other], (old @listeners)[other])
  }

  @listeners[line].next()
}

// Queues as many of the bytes as there's room for, and returns how many that was. They wait until
// the line has settings. A format with seven data bits leaves out each byte's top bit.
pub fn Driver.send(edit self, line: Line, bytes: [u8]) -> Size {
  spec before = (old self).sender(line)

  claim result == min(bytes.size, before.room())
  claim @sender(line) == Sender { ..before, waiting: before.waiting + bytes[..result] }
  claim every other in 0..line_count { other == line or @outputs.is_as(old @outputs, other) }

  @outputs.enqueue(line, bytes, @now)
}

// How many bytes haven't been sent in full.
pub fn Driver.unsent(self, line: Line) -> Int {
  claim result == @sender(line).waiting.size + min(@sender(line).bits.size, 1)

  @outputs.queued(line) + Int(@outputs.sending(line) is not none)
}

// Drops the bytes that haven't begun to go out, and returns how many there were.
pub fn Driver.discard_unsent(edit self, line: Line) -> Size {
  claim result == (old self).sender(line).waiting.size
  claim @sender(line) == Sender { ..(old self).sender(line), waiting: [] }
  claim every other in 0..line_count { other == line or @outputs.is_as(old @outputs, other) }

  @outputs.discard(line)
}

// Holds the line's pin low for 1 to 10,000 ms, or for two frames if that's longer, and then high
// for one frame. That begins in the next tick, ahead of any bytes that are waiting, or else as soon
// as the character that's going out has ended. If the line has lost its settings by then, the break
// is dropped. A break that's rejected changes nothing.
pub fn Driver.send_break(edit self, line: Line, milliseconds: Int) fails BreakError {
  spec before = (old self).sender(line)

  claim never allocates
  claim succeeds
    == (1 <= milliseconds <= 10_000 and before.line_break is none and @settings(line) is not none)
  claim if fails { identical(self, old self) }
  claim if succeeds {
    @sender(line).line_break is some(:asked(ticks))
      and (1000 * ticks - milliseconds * @timer_rate).abs() < 1000
      and @sender(line) == Sender { ..before, line_break: :asked(ticks) }
  }

  claim every other in 0..line_count { other == line or @outputs.is_as(old @outputs, other) }
  claim every any_line in 0..line_count {
    identical(@hearer(any_line), (old self).hearer(any_line))
  }

  length = Milliseconds.of(milliseconds) else fail :length_out_of_range(milliseconds)
  if @has_break(line) { fail :break_not_over }
  timing = @listeners[line].timing() else fail :no_settings
  @outputs.add_break(line, OutgoingBreak(length, @timer_rate, timing), @now)
}

// Whether the line has been asked for a break that isn't over yet.
pub fn Driver.has_break(self, line: Line) -> Bool {
  claim result == (@sender(line).line_break is not none)

  @outputs.has_break(line)
}

// Returns none until a speed has been adopted.
pub fn Driver.settings(self, line: Line) -> Settings? {
  // Whatever a line has heard and whatever has been called, its list allows its settings.
  claim if result is some(settings) {
    @listed_formats(line).has(settings.format)
      and if @listed_speeds(line) is some(speeds) { speeds.has(settings.baud) }
  }

  @listeners[line].settings()
}

// The speed that the console's clock is really running at, by this board's timer. The line sends at
// this speed. Noise seldom moves it by more than 2%, but hum and a few other signals can pass for a
// console. README.md gives those limits.
pub fn Driver.measured_baud(self, line: Line) -> Int? {
  baud_of((try @listeners[line].timing()).period, @timer_rate)
}

// How many characters the line has ever lost to a full buffer.
pub fn Driver.lost(self, line: Line) -> Int { @listeners[line].inbox.lost }

// Drops the line's settings, as when its cable is moved, and keeps its list. No more characters
// begin to go out until it has adopted new ones.
pub fn Driver.forget(edit self, line: Line) {
  claim @settings(line) is none and @refused(line) is none

  @listeners[line].forget()
}

// Gives the line a list of the formats and speeds that it may adopt, in which order and repeats
// don't matter. If `speeds` is none, any speed will do. Settings that the list doesn't allow are
// dropped, as by `forget`. A list that's rejected changes nothing.
pub fn Driver.set_list(edit self, line: Line, formats: [Format] = Format.all, speeds: [Int]? = none)
    fails ListError {
  claim never allocates
  claim if fails { identical(self, old self) }
  claim if Shortlist.new returned _ { succeeds }
  claim if succeeds {
    identical(@listeners[line].gate.list, Shortlist(formats, speeds, @timer_rate))
      and @listeners[line].has_taken_list((old @listeners)[line])
      and @refused(line) is none
  }

  claim every other in 0..line_count {
    other == line or identical(@hearer(other), (old self).hearer(other))
  }

  @listeners[line].set_list(Shortlist(formats, speeds, @timer_rate))

  // What the line is holding may be enough now, and its console may say no more.
  if not @listeners[line].has_settings() { @alarms.set(line, @now +% 1) }
}

// Each once, in the order of `Format.all`.
pub fn Driver.listed_formats(self, line: Line) -> [Format] { @listeners[line].gate.list.formats() }

// Each once, lowest first, or none if any speed will do.
pub fn Driver.listed_speeds(self, line: Line) -> [Int]? { @listeners[line].gate.list.speeds() }

// The settings that the line last would have adopted but for its list, named as they would be with
// no list. This is none again once it adopts settings, forgets them or is given a list.
pub fn Driver.refused(self, line: Line) -> Settings? { @listeners[line].gate.refused() }

fn Driver.hear(edit self, to_hear: u16, edges: u16) {
  claim keeps_settings(old @listeners, @listeners)
  claim every line in 0..line_count { @outputs.sending(line) == (old @outputs).sending(line) }
  claim @now == old @now
  claim every line in 0..line_count { @wakes_if_adopted(old self, line) }
  claim every line in 0..line_count { @has_heard(old self, line, to_hear, edges) }

  var left = to_hear
  while left != 0 {
    decreases left
    invariant only_takes_in(old @listeners, @listeners) and keeps_lists(old @listeners, @listeners)
    invariant every line in 0..line_count { @has_heard(old self, line, to_hear & ~left, edges) }
    invariant left & ~to_hear == 0
    invariant every line in 0..line_count {
      @wakes_if_adopted(old self, line)
        and if has_line(left, line) { identical(@listeners[line], (old @listeners)[line]) }
    }

    line = take_line(edit left)
    edit listener = @listeners[line]
    elapsed = @now -% replace(edit @heard_until[line], @now)
    had_settings = listener.has_settings()
    listener.hold(Int(min(elapsed, longest_pulse)))
    if has_line(edges, line) { listener.flip(@falls_by_line[line].ages_at(@now)) }

    match listener.ticks_to_wake() {
      some(ticks) => @alarms.set(line, @now +% u64(ticks))
      none => @alarms.cancel(line)
    }

    if not had_settings and listener.has_settings() { @outputs.wake(line, @now) }
  }
}

fn Driver.step_outputs(edit self, to_step: u16) {
  claim every line in 0..line_count {
    carries_on((old @outputs).sending(line), @outputs.sending(line))
      and if @settings(line) is none { @outputs.has_begun_nothing(old @outputs, line) }
  }

  claim every line in 0..line_count {
    if has_line(to_step, line) {
      @outputs.has_stepped(old @outputs, line, @listeners[line].timing(), @now)
    } else {
      @outputs.is_as(old @outputs, line)
    }
  }

  var left = to_step
  while left != 0 {
    decreases left
    invariant every line in 0..line_count {
      if has_line(to_step, line) and not has_line(left, line) {
        @outputs.has_stepped(old @outputs, line, @listeners[line].timing(), @now)
      } else {
        @outputs.is_as(old @outputs, line)
      }
    }

    invariant every line in 0..line_count {
      if has_line(left, line) { has_line(to_step, line) }
    }

    invariant every line in 0..line_count {
      if has_line(left, line) {
        @outputs.sending(line) == (old @outputs).sending(line)
      } else {
        carries_on((old @outputs).sending(line), @outputs.sending(line))
          and if @settings(line) is none { @outputs.has_begun_nothing(old @outputs, line) }
      }
    }

    line = take_line(edit left)
    @outputs.step(line, @listeners[line].timing(), @now)
  }
}

spec fn Driver.has_heard(self, before: Driver, line: Line, heard: u16, edges: u16) -> Bool {
  was = before.hearer(line)
  identical(
    @hearer(line),
    if has_line(heard, line) { was.after_hearing(has_line(edges, line), @now) } else { was },
  )
}

spec fn Driver.wakes_if_adopted(self, before: Driver, line: Line) -> Bool {
  has_adopted = @listeners[line].has_settings() and not before.listeners[line].has_settings()
  if has_adopted {
    @outputs.is_woken(before.outputs, line, @now)
  } else {
    @outputs.is_as(before.outputs, line)
  }
}

spec fn keeps_settings(before: [Listener; line_count], after: [Listener; line_count]) -> Bool {
  every line in 0..line_count {
    if before[line].has_settings() { after[line].has_settings() }
  }
}

spec fn keeps_lists(before: [Listener; line_count], after: [Listener; line_count]) -> Bool {
  every line in 0..line_count { identical(after[line].gate.list, before[line].gate.list) }
}

spec fn only_takes_in(before: [Listener; line_count], after: [Listener; line_count]) -> Bool {
  every line in 0..line_count { after[line].inbox.has_only_taken(before[line].inbox) }
}
