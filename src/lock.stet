// The settings that a line has adopted. It reads frames with them, and hands each to the parts that
// follow the console's clock, judge the settings and watch the format.

must only panic explicitly

import ./clock { Period, Ticks, reach }
import ./evidence { Verdict }
import ./format_watch { FormatWatch }
import ./gate { Gate }
import ./history { Pulse }
import ./inbox { Inbox }
import ./origin { origin_of }
import ./own_output { Ages, OwnOutput }
import ./pace { Pace }
import ./pace_feed { PaceFeed }
import ./receiver { Frame, Receiver }
import ./search { Finding }
import ./straddle { Straddle }
import ./trial { is_run_of }
import ./trust { Trust }

pub type Lock {
  pub readonly verdict: Verdict,
  pub readonly receiver: Receiver,
  pub readonly pace: Pace,
  pub readonly trust: Trust = Trust(),
  pace_feed: PaceFeed = PaceFeed(),
  pub readonly straddle: Straddle = Straddle(),
  pub format_watch: FormatWatch = FormatWatch(),
  own_output: OwnOutput = OwnOutput(),
}
  claim (@pace.period - @receiver.clock.nominal).abs() <= @receiver.clock.nominal / reach
  claim every method except [hold] { @receiver.log == old @receiver.log }
  claim every method except [hold, learn_from] { @pace_feed.counted == old @pace_feed.counted }
  claim every method except [hold, learn_from, renew] { identical(@pace, old @pace) }

// Whether the line reads at this speed, sends at it, and is named for it.
pub spec fn Lock.is_set_to(self, period: Period) -> Bool {
  @receiver.clock.period == period and @pace.period == period and @receiver.clock.nominal == period
}

// The receiver's clock is centered on the speed that it measured, and not on the first guess.
pub fn Lock.new(finding: Finding) -> Lock {
  claim result.is_set_to(finding.period()) and identical(result.verdict, finding.verdict)

  var receiver = finding.receiver
  receiver.retune(finding.period())
  Lock { verdict: finding.verdict, pace: Pace(finding.period()), receiver }
}

// Each frame that has been read since `before` has gone to the inbox, in the format it had then.
pub spec fn Lock.has_decoded(self, before: Lock, inbox: Inbox, inbox_before: Inbox) -> Bool {
  frames = @receiver.since(before.receiver)
  @receiver.log == before.receiver.log + frames
    and inbox.has_taken(inbox_before, frames.map(frame => frame.character(before.verdict.format)))
}

// The speed that's sent at is as it was `before`, unless good frames have made up a run of sixteen.
pub spec fn Lock.has_kept_pace(self, before: Lock) -> Bool {
  format = before.verdict.format
  good = @receiver.since(before.receiver)
    .count(frame => frame.is_well_timed and format.fits(frame.levels))
  @pace.length <= before.pace.length + good
    and (@pace.period == before.pace.period or (good > 0 and before.pace.length + good >= 16))
}

// Decodes some ticks at one level.
pub fn Lock.hold(edit self, is_high: Bool, ticks: Ticks, gate: Gate, edit inbox: Inbox) {
  claim identical(@verdict, old @verdict)
  claim @has_decoded(old self, inbox, old inbox) and @has_kept_pace(old self)
  claim ticks == 0 or not @receiver.owes_break(@verdict.format)

  var left: Ticks = ticks
  while left > 0 {
    decreases left
    invariant @has_decoded(old self, inbox, old inbox) and @has_kept_pace(old self)

    if @receiver.hold(is_high, edit left) is some(frame) {
      character = frame.character(@verdict.format)
      inbox.offer(character)
      @learn_from(frame, is_valid: character is :byte(_), gate)
    }

    prove @has_decoded(old self, inbox, old inbox) and @has_kept_pace(old self)

    // The frame that this low cut short has counted against the settings already.
    if @receiver.take_break(@verdict.format) is not none { inbox.offer(:line_break) }
  }
}

// Hands a frame to each of the parts.
fn Lock.learn_from(edit self, frame: Frame, is_valid: Bool, gate: Gate) {
  if @straddle.correct(frame, is_valid, @pace.period) is some(period) { @receiver.steer(period) }
  origin = origin_of(frame, is_own: @own_output.end_frame(), @pace.period, gate)
  @pace_feed.feed(frame, @verdict.format, origin, edit @pace, edit @receiver)
  @trust.judge(frame, is_valid, origin, @pace)
  @format_watch.observe(frame, @verdict.format, origin, @trust.is_in_doubt)
}

// Changes to a format of seven bits if a long run of characters calls for one and the gate admits
// it, and says whether it did.
pub fn Lock.correct_format(edit self, enough: Size, edit gate: Gate) -> Bool {
  claim identical(@verdict, old @verdict) or @verdict.witnesses.size >= enough

  verdict = @format_watch.take_seven_bit_verdict(enough) else return false
  if verdict.format == @verdict.format { return false }

  // The settings would keep their name, but the list judges the speed that they've drifted to.
  if not gate.allows(@pace.period, verdict.format) {
    gate.refuse(@receiver.clock.nominal, verdict.format)
    return false
  }

  gate.clear_refusal()
  @verdict = verdict
  @format_watch.note_change()
  true
}

// `fall_ages` are those of the line's output, as the pulse ends.
pub fn Lock.end_pulse(edit self, pulse: Pulse, fall_ages: Ages) {
  @trust.end_pulse(pulse, @pace.period)
  if pulse.is_high != @receiver.is_high {
    @trust.note_outvoted()
    @pace_feed.note_outvoted(pulse.ticks)
  } else {
    @own_output.end_pulse(pulse, fall_ages)
  }
}

// Whether a speed is so close to this one that characters at it were being read already.
pub fn Lock.is_near(self, period: Period) -> Bool {
  (period - @receiver.clock.period).abs() <= @receiver.clock.period / reach
}

// Takes new settings of nearly the same speed, without disturbing the frame that's being read.
pub fn Lock.renew(edit self, verdict: Verdict, finding: Finding) {
  proved require is_run_of(finding.run, verdict.format)
  spec was_understood = verdict.format == (old @verdict).format
    and (can_read(finding.period(), old @pace.period)
      or can_read(finding.early_period, old @pace.period))

  claim identical(@verdict, verdict)
  claim if was_understood { identical(@pace, old @pace) } else { @is_set_to(finding.period()) }

  // The console that was found is never left unable to read the line.
  claim can_read(finding.period(), @pace.period) or can_read(finding.early_period, @pace.period)

  period = finding.period()
  if @has_jumped_to(finding) or verdict.format != @verdict.format {
    @pace = Pace(period)
    @receiver.retune(period)
  }

  if verdict.format != @verdict.format { @format_watch.note_change() }
  @verdict = verdict
  @receiver.steer(period)
  @trust.restore()
  @format_watch.end_recheck()
}

// Either end of the search's run may be noise. So its speed is sent at only if what it measured,
// both early on and at the end, shows that this one won't do.
pub fn Lock.has_jumped_to(self, finding: Finding) -> Bool {
  not @pace.is_understood_at(finding.period()) and not @pace.is_understood_at(finding.early_period)
}

// A console reads what's sent within about 4% of its own speed.
pub spec fn can_read(console: Period, sent: Period) -> Bool { (console - sent).abs() * 24 <= sent }
