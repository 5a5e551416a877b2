// The receiving half of one line. It searches until it can adopt settings, and then decodes.

must only panic explicitly

import ./clock { Period, Ticks }
import ./evidence { Verdict }
import ./format { Format }
import ./history { History }
import ./inbox { Inbox }
import ./receiver { Receiver }
import ./search { Finding, Search }
import ./settings { Settings, TimerRate, named_baud }

pub type Event =
  | byte(u8)
  // A damaged character, with its data bits as they were read.
  | parity_error(u8)
  | framing_error(u8)
  // The line was low for a whole frame or longer.
  | line_break
  // This many characters arrived here, and there was no room for them.
  | lost(Int)
  // The characters after this were decoded with these settings.
  | adopted(Settings)

// What a transmitter needs in order to be understood.
pub data Timing { period: Period, format: Format }

pub type Listener {
  timer_rate: TimerRate,
  pub readonly characters_to_adopt: Size,
  history: History,
  search: Search,
  lock: Lock? = none,
  pub readonly inbox: Inbox,
  // An adoption that hasn't been reported. It's kept apart so that a full inbox can't lose it.
  notice: Notice? = none,
}
  // A line has settings only if enough characters have framed correctly in them.
  claim if @lock is some(lock) { lock.verdict.witnesses.size >= @characters_to_adopt }

type Lock { verdict: Verdict, baud: Int, receiver: Receiver }

// `position` is the number of characters that were decoded before the adoption.
type Notice { settings: Settings, position: Int }

pub fn Listener.new(timer_rate: TimerRate, characters_to_adopt: Size, capacity: Size) -> Listener {
  require capacity > 0
  claim result.settings() is none

  Listener {
    timer_rate,
    characters_to_adopt,
    history: History(),
    search: Search(),
    inbox: Inbox(capacity),
  }
}

pub fn Listener.settings(self) -> Settings? {
  lock = try @lock
  Settings { baud: lock.baud, format: lock.verdict.format }
}

pub fn Listener.timing(self) -> Timing? {
  claim (result is none) == (@settings() is none)

  lock = try @lock
  Timing { period: lock.receiver.clock.period, format: lock.verdict.format }
}

// Takes the news that the line has stayed at its level for some more ticks.
pub fn Listener.hold(edit self, ticks: Ticks) {
  @history.hold(ticks)
  if edit @lock is some(lock) {
    lock.decode(@history.current.is_high, ticks, edit @inbox)
    return
  }

  @search.step(@history)
  if @search.finding(@characters_to_adopt) is some(finding) { @adopt(finding) }
}

// Takes the news that the line has changed its level. A call of `hold` has to come between two.
pub fn Listener.flip(edit self) {
  @history.flip()
  if @lock is none { @search.note_edge(@history) }
}

// How soon `hold` has to be called if there's no edge, or none if the line is idle.
pub fn Listener.ticks_to_wake(self) -> Ticks? {
  is_high = @history.current.is_high
  if @lock is some(lock) {
    lock.receiver.ticks_to_frame(is_high)
  } else {
    @search.ticks_to_step(is_high)
  }
}

pub fn Listener.next(edit self) -> Event? {
  if @notice is some(notice) and notice.position <= @inbox.reported {
    @notice = none
    return :adopted(notice.settings)
  }

  match try @inbox.next() {
    :character(:byte(byte)) => :byte(byte)
    :character(:parity_error(byte)) => :parity_error(byte)
    :character(:framing_error(byte)) => :framing_error(byte)
    :character(:line_break) => :line_break
    :lost(count) => :lost(count)
  }
}

// Drops the settings, and the pulses that led to them.
pub fn Listener.forget(edit self) {
  claim @settings() is none and identical(@inbox, old @inbox)

  @lock = none
  @search.reset()
  @history.forget()
}

fn Listener.adopt(edit self, finding: Finding) {
  proved require finding.verdict.witnesses.size >= @characters_to_adopt

  format = finding.verdict.format
  baud = named_baud(finding.receiver.clock.period, @timer_rate)
  @lock = Lock { verdict: finding.verdict, baud, receiver: finding.receiver }
  @notice = Notice { settings: Settings { baud, format }, position: @inbox.decoded }
  @search.deliver(format, edit @inbox)
}

fn Lock.decode(edit self, is_high: Bool, ticks: Ticks, edit inbox: Inbox) {
  claim identical(@verdict, old @verdict)

  var left: Ticks = ticks
  while left > 0 {
    frame = @receiver.hold(is_high, edit left) else continue
    inbox.offer(@verdict.format.decode(frame.levels))
  }
}
