// The receiving half of one line. It searches until it can adopt settings, and then decodes.
//
// Errors alone never take the settings away, since a line without any can't send, and many consoles
// speak only when they're spoken to. They start another search, alongside the decoding.

must only panic explicitly

import ./clock { Ticks }
import ./evidence { Verdict }
import ./gate { Gate }
import ./history { History }
import ./inbox { Inbox }
import ./lock { Lock, can_read }
import ./own_output { Ages }
import ./receiver { characters_in }
import ./ruling { is_set_aside, ruling_on }
import ./search { Finding, Search, most_credit, ticks_per_review }
import ./settings { Settings, TimerRate, baud_of, named_baud }
import ./shortlist { Shortlist }
import ./timing { Timing }
import ./trial { is_run_of }

// Fewer pulses than this, from a console at another speed, can easily be read with no error.
const pulses_to_trust = 16

pub type Event =
  | byte(u8)
  // A damaged character, with its data bits as they were read.
  | parity_error(u8)
  | framing_error(u8)
  // The line was low for a whole frame or longer.
  | line_break
  // This many characters arrived here, and there was no room for them.
  | lost(Int)
  // The characters after this were decoded with these settings.
  | adopted(Settings)

pub type Listener {
  pub readonly gate: Gate,
  pub readonly characters_to_adopt: Size,
  history: History,
  search: Search,
  lock: Lock? = none,
  pub readonly inbox: Inbox,
  // An adoption that hasn't been reported. It's kept apart so that a full inbox can't lose it.
  notice: Notice? = none,
}
  // A line has settings only if enough characters have framed correctly in them.
  claim if @lock is some(lock) { lock.verdict.witnesses.size >= @characters_to_adopt }
  // Its settings are always ones that its list allows.
  claim if @lock is some(lock) {
    @gate.allows(lock.receiver.clock.nominal, lock.verdict.format)
  }
  claim every method except [set_list] { identical(@gate.list, old @gate.list) }
  claim every method { @gate.timer_rate == old @gate.timer_rate }
  claim @inbox.capacity() <= @search.trial.capacity()
  claim if @notice is some(notice) { notice.position <= @inbox.decoded }
  claim every pub method {
    if (old self).searches_only_in_doubt() { @searches_only_in_doubt() }
  }
  claim every method { @characters_to_adopt == old @characters_to_adopt }
  claim every method except [next] { @inbox.has_only_taken(old @inbox) }
  claim every method except [next, hold, act_on, adopt] { identical(@inbox, old @inbox) }
  claim every method except [next, hold, act_on, adopt, renew, announce, set_list] {
    @notice == old @notice
  }
  claim every method except [flip] { @search.credit >= old @search.credit }
  claim every method except [hold, act_on, adopt, renew, forget, set_list] {
    @timing() == (old self).timing() and @settings() == (old self).settings()
  }

// The history may be forgotten while the settings are trusted, so no search can be reading it then.
spec fn Listener.searches_only_in_doubt(self) -> Bool {
  @search.is_idle() or (@lock?.trust.is_in_doubt else true)
}

// `position` is the number of characters that were decoded before the adoption.
type Notice { settings: Settings, position: Int }

pub fn Listener.new(timer_rate: TimerRate, characters_to_adopt: Size, capacity: Size) -> Listener {
  require capacity > 0
  claim result.settings() is none and result.characters_to_adopt == characters_to_adopt
  claim identical(result.gate, Gate(timer_rate, Shortlist.everything()))
  claim result.searches_only_in_doubt()
  claim result.inbox.log == [] and result.inbox.capacity() == capacity

  Listener {
    gate: Gate(timer_rate, Shortlist.everything()),
    characters_to_adopt,
    history: History(),
    search: Search(capacity),
    inbox: Inbox(capacity),
  }
}

pub fn Listener.has_settings(self) -> Bool { @lock is not none }

pub fn Listener.settings(self) -> Settings? {
  claim if result is some(settings) {
    @gate.list.formats().has(settings.format)
      and if @gate.list.speeds() is some(speeds) { speeds.has(settings.baud) }
  }

  claim if @lock is some(lock) and @gate.list.speeds() is not none {
    result?.baud == @gate.list.nearest(baud_of(lock.receiver.clock.nominal, @gate.timer_rate))
  }

  lock = try @lock
  Settings { baud: @gate.name_of(lock.receiver.clock.nominal), format: lock.verdict.format }
}

pub fn Listener.timing(self) -> Timing? {
  claim (result is none) == (@settings() is none)
  claim result?.period == @lock?.pace.period and result?.format == @settings()?.format

  lock = try @lock
  Timing { period: lock.pace.period, format: lock.verdict.format }
}

// Takes the news that the line has stayed at its level for some more ticks.
pub fn Listener.hold(edit self, ticks: Ticks) {
  claim if (old self).has_settings() { @has_settings() }

  // A line with settings reads all of its ticks, at the level that it has.
  claim Lock.hold.calls.size == Int((old self).has_settings())
  claim before Lock.hold(_, is_high, held) {
    is_high == (old @history).current.is_high and held == ticks
  }

  // Apart from the run that a new speed is found from, the inbox gets just what the lock reads.
  claim if Search.deliver never called {
    match old @lock {
      some(before) => @lock is some(after) and after.has_decoded(before, @inbox, old @inbox)
      none => @lock is none and identical(@inbox, old @inbox)
    }
  }

  claim if Listener.act_on never called and old @lock is some(before) {
    @lock is some(after) and after.has_kept_pace(before)
  }

  claim @has_announced(old self)

  @history.hold(ticks)
  if edit @lock is some(lock) {
    was_in_doubt = lock.trust.is_in_doubt
    lock.hold(@history.current.is_high, ticks, @gate, edit @inbox)
    is_in_doubt = lock.trust.is_in_doubt
    if lock.correct_format(@characters_to_adopt, edit @gate) { @announce() }
    if not is_in_doubt {
      if was_in_doubt { @search.reset() }
      return
    }
  }

  @search.step(@history)
  finding = @search.finding(@characters_to_adopt, @gate.list.has_only_seven_bits()) else return
  @act_on(finding)
}

// Takes the news that the line has changed its level. A call of `hold` has to come between two.
// `fall_ages` are those of the line's output.
pub fn Listener.flip(edit self, fall_ages: Ages) {
  claim @has_settings() == (old self).has_settings()

  // Every pulse adds to the search's ration, and only a line that's searching spends any.
  spec earned = min(old @search.credit + (old @history).current.ticks, most_credit)
  claim @search.credit == earned
    or ((@lock?.trust.is_in_doubt else true) and @search.credit == earned - ticks_per_review)

  if edit @lock is some(lock) {
    // No search may decode words again that were read well and then followed by a quiet.
    if lock.trust.has_rested(@history.current, lock.pace.period) {
      if @history.size() >= pulses_to_trust { @history.forget() }
      @history.note_rest(lock.pace.period)
    }

    lock.end_pulse(@history.current, fall_ages)
  }

  // The last words of a console that was refused mustn't be mixed with the first of the next.
  if @search.ends_refused_run(@history.current) { @search_afresh() }

  @search.earn(@history.current.ticks)
  @history.flip()
  if @lock?.trust.is_in_doubt else true { @search.note_edge(@history) }
}

// How soon `hold` has to be called if there's no edge, or none if the line is idle.
pub fn Listener.ticks_to_wake(self) -> Ticks? {
  // An alarm for the tick that's in progress would never go off.
  claim result != 0

  is_high = @history.current.is_high
  for_search = @search.ticks_to_step(is_high)
  lock = @lock else return for_search
  for_lock = lock.receiver.ticks_to_frame(is_high)
    else lock.receiver.ticks_to_break(lock.verdict.format)
    else return for_search
  min(for_lock, for_search else for_lock)
}

// This event has been handed over since `before`, and nothing else has happened.
pub spec fn Listener.has_given(self, before: Listener, event: Event?) -> Bool {
  due = if before.notice is some(notice) and notice.position <= before.inbox.reported {
    some(notice.settings)
  } else {
    none
  }

  identical(self, Listener {
    ..before,
    inbox: @inbox,
    notice: if due is none { before.notice } else { none },
  })
    and (event is some(:adopted(_))) == (due is not none)
    and match event {
      some(:adopted(settings)) => due == settings and identical(@inbox, before.inbox)
      some(:byte(byte)) => @inbox.has_given(before.inbox, :character(:byte(byte)))
      some(:parity_error(byte)) => @inbox.has_given(before.inbox, :character(:parity_error(byte)))
      some(:framing_error(byte)) => @inbox.has_given(before.inbox, :character(:framing_error(byte)))
      some(:line_break) => @inbox.has_given(before.inbox, :character(:line_break))
      some(:lost(count)) => @inbox.has_given(before.inbox, :lost(count))
      none => @inbox.has_given(before.inbox, none) and @notice is none
    }
}

pub fn Listener.next(edit self) -> Event? {
  claim @has_given(old self, result)

  if @notice is some(notice) and notice.position <= @inbox.reported {
    @notice = none
    return :adopted(notice.settings)
  }

  match try @inbox.next() {
    :character(:byte(byte)) => :byte(byte)
    :character(:parity_error(byte)) => :parity_error(byte)
    :character(:framing_error(byte)) => :framing_error(byte)
    :character(:line_break) => :line_break
    :lost(count) => :lost(count)
  }
}

// Drops the settings, and the pulses that led to them.
pub fn Listener.forget(edit self) {
  claim @settings() is none and identical(@inbox, old @inbox) and @gate.refused() is none

  @lock = none
  @gate.clear_refusal()
  @search_afresh()
}

// Since `before`, it has been given its list. If that allows its settings, or it had none, then
// nothing that it reads or sends with has changed, and there's a notice just if they're renamed.
pub spec fn Listener.has_taken_list(self, before: Listener) -> Bool {
  is_dropped =
    before.lock is some(lock) and not @gate.allows(lock.receiver.clock.nominal, lock.verdict.format)
  if is_dropped { return @lock is none and @notice == before.notice }
  identical(self, Listener { ..before, gate: @gate, notice: @notice })
    and if @settings() == before.settings() {
      @notice == before.notice
    } else {
      @notice?.settings == @settings()
    }
}

// Keeps the settings if the new list allows them, and otherwise forgets them.
pub fn Listener.set_list(edit self, list: Shortlist) {
  claim identical(@gate.list, list) and @gate.refused() is none
  claim @has_taken_list(old self)

  gate = Gate(@gate.timer_rate, list)
  if @lock is some(lock) and not gate.allows(lock.receiver.clock.nominal, lock.verdict.format) {
    @forget()
  }

  before = @settings()
  @gate = gate
  if @settings() is some(settings) and settings != before {
    // An adoption that hasn't been reported yet keeps its place ahead of its characters.
    @notice = Notice { settings, position: @notice?.position else @inbox.decoded }
  }
}

// Does what a run that the search has found calls for.
fn Listener.act_on(edit self, finding: Finding) {
  proved require finding.verdict.witnesses.size >= @characters_to_adopt
  proved require finding.run == @search.trial.run
  spec is_allowed = (old @gate).allows(finding.period(), finding.verdict.format)

  claim if (old self).has_settings() { @has_settings() }

  // A run that's put down to noise changes nothing but the search. Any other is delivered after a
  // notice if its speed is new, and else the lock has read it already.
  claim if old @lock is some(before) and is_set_aside(finding, before) {
    identical(self, Listener { ..old self, search: @search, history: @history })
  } else if old @lock is some(before) and before.is_near(finding.period()) {
    @lock is some(after)
      and identical(@inbox, old @inbox)
      and after.receiver.log == before.receiver.log
  } else if is_allowed {
    @lock is some(after)
      and after.is_set_to(finding.period())
      and identical(after.verdict, finding.verdict)
      and @notice?.position == old @inbox.decoded
      and @inbox.has_taken(old @inbox, characters_in(finding.run, finding.verdict.format))
      and @gate.refused() is none
  } else {
    Listener.refuse called
      and @gate.refused() == Settings {
        baud: named_baud(finding.period(), @gate.timer_rate),
        format: finding.verdict.format,
      }
  }

  // A refusal can be asked for, and changes nothing else that a caller can see.
  claim if Listener.refuse called {
    @gate.refused() is not none
      and not is_allowed
      and @timing() == (old self).timing()
      and @settings() == (old self).settings()
      and @notice == old @notice
      and identical(@inbox, old @inbox)
  }

  // A line that had settings gets a new speed only from a run that's valid in the format it's left
  // with. If that format is the old one, and the speed is near, a console that could read it still
  // can.
  claim if old @lock is some(before)
      and @lock is some(after)
      and not identical(after.pace, before.pace) {
    after.is_set_to(finding.period())
      and is_run_of(finding.run, after.verdict.format)
      and if before.is_near(finding.period()) and after.verdict.format == before.verdict.format {
        not can_read(finding.period(), before.pace.period)
          and not can_read(finding.early_period, before.pace.period)
      }
  }

  // At a near speed, the format changes only if errors that the line read itself call for that.
  claim if old @lock is some(before) and before.is_near(finding.period()) {
    @lock is some(after)
      and (after.verdict.format == before.verdict.format
        or before.format_watch.grounds.call_for(after.verdict.format, before.verdict.format))
  }

  // The settings change only along with the speed or the format that's sent in.
  claim if @timing() == (old self).timing() and Lock.new never called {
    @settings() == (old self).settings()
  }

  claim @has_announced(old self)
  claim if (old self).searches_only_in_doubt() { @searches_only_in_doubt() }

  // Unless it delivers the run, nothing is decoded and no frame is lost.
  claim if Search.deliver never called {
    identical(@inbox, old @inbox) and match old @lock {
      some(before) => @lock is some(after) and after.receiver.log == before.receiver.log
      none => @lock is none
    }
  }

  edit lock = @lock else return @adopt(finding)
  match ruling_on(finding, @search.trial.evidence, lock, @gate) {
    :wait => {}
    :drop => @search_afresh()
    :keep => {
      lock.renew(lock.verdict, finding)
      @search_afresh()
    }
    :recheck => {
      lock.format_watch.begin_recheck()
      @search_afresh()
    }
    :refuse_again => @refuse()
    :renew(verdict) => @renew(verdict, finding)
    :adopt => @adopt(finding)
  }
}

// Takes a first speed, or one that isn't near, and delivers the run that it was found from.
fn Listener.adopt(edit self, finding: Finding) {
  proved require finding.verdict.witnesses.size >= @characters_to_adopt

  if not @gate.admit(finding.period(), finding.verdict.format) { return @refuse() }
  @lock = Lock(finding)
  @announce()
  @search.deliver(finding.verdict.format, edit @inbox)
  @history.forget()
}

// Takes a near speed. The lock has delivered the run's characters already.
fn Listener.renew(edit self, verdict: Verdict, finding: Finding) {
  proved require verdict.witnesses.size >= @characters_to_adopt
  proved require is_run_of(finding.run, verdict.format)
  proved require @has_settings()

  if not @gate.admit(finding.period(), verdict.format) { return @refuse() }
  before = @settings()
  if edit @lock is some(lock) { lock.renew(verdict, finding) }
  @search_afresh()
  if @settings() != before { @announce() }
}

// Ends the search, and drops its pulses so that no later one can decode them again.
fn Listener.search_afresh(edit self) {
  @search.reset()
  @history.forget()
}

// Drops the run that the search has found, and goes on looking.
fn Listener.refuse(edit self) {
  if edit @lock is some(lock) { lock.format_watch.end_recheck() }
  @search.refuse()
  @history.forget()
}

// If the settings have changed since `before`, a notice of them is waiting.
spec fn Listener.has_announced(self, before: Listener) -> Bool {
  @notice?.settings == @settings()
    or (@settings() == before.settings() and @notice == before.notice)
}

fn Listener.announce(edit self) {
  if @settings() is some(settings) { @notice = Notice { settings, position: @inbox.decoded } }
}
