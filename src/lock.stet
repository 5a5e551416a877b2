// The settings that a line has adopted, and how well they're working.

must only panic explicitly

import ./clock { Period, Ticks, reach, tick }
import ./evidence { Verdict }
import ./format_watch { FormatWatch }
import ./gate { Gate }
import ./history { Pulse }
import ./inbox { Inbox }
import ./origin { Origin, origin_of }
import ./own_output { Ages, OwnOutput }
import ./pace { Pace }
import ./pace_feed { PaceFeed }
import ./receiver { Frame, Receiver }
import ./search { Finding }
import ./shape { is_telling }
import ./straddle { Straddle }
import ./trial { is_run_of }

// Signs of the wrong settings add to a score, and telling characters take away from it. The
// settings are in doubt from when it reaches `doubtful` until it's back to zero. One error is
// enough, since the whole prompt of a faster console may last only a few frames.
const for_error = 8
const for_bad_timing = 4
const for_outvoted_pulse = 1
const for_good_frame = -2
const doubtful = for_error
const most_trouble = 48

type Trouble = Int where 0 <= it <= most_trouble

// This is longer than any pulse of a console that's slower but might be read with no errors.
const quiet_bits = 30

// A run that's enough to adopt has about this many pulses.
const pulses_of_run = 40

pub type Lock {
  pub readonly verdict: Verdict,
  pub readonly receiver: Receiver,
  pub readonly pace: Pace,
  pace_feed: PaceFeed = PaceFeed(),
  straddle: Straddle = Straddle(),
  pub format_watch: FormatWatch = FormatWatch(),
  own_output: OwnOutput = OwnOutput(),
  trouble: Trouble = 0,
  pub readonly is_in_doubt: Bool = false,
  // A bit for each pulse since the last error or quiet, newest lowest, which is set if a telling
  // character was read during it.
  read_well: u64 = 0,
}
  claim (@pace.period - @receiver.clock.nominal).abs() <= @receiver.clock.nominal / reach
  claim every method except [hold] { @receiver.log == old @receiver.log }
  claim every method except [hold] { @pace_feed.counted == old @pace_feed.counted }
  claim every method except [hold, renew] { identical(@pace, old @pace) }

// Whether the line reads at this speed, sends at it, and is named for it.
pub spec fn Lock.is_set_to(self, period: Period) -> Bool {
  @receiver.clock.period == period and @pace.period == period and @receiver.clock.nominal == period
}

// The receiver's clock is centered on the speed that it measured, and not on the first guess.
pub fn Lock.new(finding: Finding) -> Lock {
  claim result.is_set_to(finding.period()) and identical(result.verdict, finding.verdict)

  var receiver = finding.receiver
  receiver.retune(finding.period())
  Lock { verdict: finding.verdict, pace: Pace(finding.period()), receiver }
}

// Each frame that has been read since `before` has gone to the inbox, in the format it had then.
pub spec fn Lock.has_decoded(self, before: Lock, inbox: Inbox, inbox_before: Inbox) -> Bool {
  frames = @receiver.since(before.receiver)
  @receiver.log == before.receiver.log + frames
    and inbox.has_taken(inbox_before, frames.map(frame => frame.character(before.verdict.format)))
}

// The speed that's sent at is as it was `before`, unless good frames have made up a run of sixteen.
pub spec fn Lock.has_kept_pace(self, before: Lock) -> Bool {
  format = before.verdict.format
  good = @receiver.since(before.receiver)
    .count(frame => frame.is_well_timed and format.fits(frame.levels))
  @pace.length <= before.pace.length + good
    and (@pace.period == before.pace.period or (good > 0 and before.pace.length + good >= 16))
}

// Decodes some ticks at one level.
pub fn Lock.hold(edit self, is_high: Bool, ticks: Ticks, gate: Gate, edit inbox: Inbox) {
  claim identical(@verdict, old @verdict)
  claim @has_decoded(old self, inbox, old inbox) and @has_kept_pace(old self)
  claim ticks == 0 or not @receiver.owes_break(@verdict.format)

  var left: Ticks = ticks
  while left > 0 {
    decreases left
    invariant @has_decoded(old self, inbox, old inbox) and @has_kept_pace(old self)

    if @receiver.hold(is_high, edit left) is some(frame) {
      character = frame.character(@verdict.format)
      inbox.offer(character)
      is_valid = character is :byte(_)
      if @straddle.correct(frame, is_valid, @pace.period) is some(period) {
        @receiver.steer(period)
      }

      origin = origin_of(frame, is_own: @own_output.end_frame(), @pace.period, gate)
      @pace_feed.feed(frame, @verdict.format, origin, edit @pace, edit @receiver)
      @judge(frame, is_valid, origin)
      @format_watch.observe(frame, @verdict.format, origin, @is_in_doubt)
    }

    prove @has_decoded(old self, inbox, old inbox) and @has_kept_pace(old self)

    // The frame that this low cut short has counted against the settings already.
    if @receiver.take_break(@verdict.format) is not none { inbox.offer(:line_break) }
  }
}

// Counts a frame for or against the settings. A slower console makes valid frames too, but no
// telling ones, so only those count for them.
fn Lock.judge(edit self, frame: Frame, is_valid: Bool, origin: Origin) {
  is_proof = frame.is_well_timed and is_telling(frame.levels)
  @read_well = if is_valid { @read_well | u64(is_proof) } else { 0 }

  // A search can confirm a jump of the console's clock sooner than the pace would believe it.
  if not is_valid or not @pace.is_understood_at(@pace.latest()) {
    @score(for_error)
  } else if not origin.is_at_speed {
    @score(for_bad_timing)
  } else if is_proof {
    @score(for_good_frame)
  }
}

// Changes to a format of seven bits if a long run of characters calls for one and the gate admits
// it, and says whether it did.
pub fn Lock.correct_format(edit self, enough: Size, edit gate: Gate) -> Bool {
  claim identical(@verdict, old @verdict) or @verdict.witnesses.size >= enough

  verdict = @format_watch.take_seven_bit_verdict(enough) else return false
  if verdict.format == @verdict.format { return false }

  // The settings would keep their name, but the list judges the speed that they've drifted to.
  if not gate.allows(@pace.period, verdict.format) {
    gate.refuse(@receiver.clock.nominal, verdict.format)
    return false
  }

  gate.clear_refusal()
  @verdict = verdict
  @format_watch.note_change()
  true
}

// `fall_ages` are those of the line's output, as the pulse ends.
pub fn Lock.end_pulse(edit self, pulse: Pulse, fall_ages: Ages) {
  @read_well = if @is_quiet(pulse) { 0 } else { @read_well <<% 1 }
  if pulse.is_high != @receiver.is_high {
    // A much faster console may cause no errors at all, because each of its pulses is outvoted.
    @score(for_outvoted_pulse)
    @pace_feed.note_outvoted(pulse.ticks)
  } else {
    @own_output.end_pulse(pulse, fall_ages)
  }
}

// Whether this pulse is a quiet that followed characters with nothing wrong in them, of which
// some were telling.
pub fn Lock.has_rested(self, pulse: Pulse) -> Bool {
  @is_quiet(pulse) and @trouble == 0 and @read_well != 0
}

fn Lock.is_quiet(self, pulse: Pulse) -> Bool {
  pulse.is_high and pulse.ticks * tick >= quiet_bits * @pace.period
}

// Whether a speed is so close to this one that characters at it were being read already.
pub fn Lock.is_near(self, period: Period) -> Bool {
  (period - @receiver.clock.period).abs() <= @receiver.clock.period / reach
}

// Whether a run at this speed may be the line's own console, with spikes that were voted out for
// its single bits. A console that's really so fast seldom gives the line two telling characters.
pub fn Lock.takes_for_spikes(self, period: Period) -> Bool {
  5 * period < 2 * @pace.period and (@read_well % (1 << pulses_of_run)).count_ones() >= 2
}

// A run that began at this speed and ended far from it came from two sources. And frames that
// straddle two characters mislead a search's clock too, though not by over a sixth.
pub fn Lock.discredits(self, finding: Finding) -> Bool {
  (@is_near(finding.early_period) and not @is_near(finding.period()))
    or (@straddle.is_out_of_step and (finding.period() - @pace.period).abs() <= @pace.period / 6)
}

// Takes new settings of nearly the same speed, without disturbing the frame that's being read.
pub fn Lock.renew(edit self, verdict: Verdict, finding: Finding) {
  proved require is_run_of(finding.run, verdict.format)
  spec was_understood = verdict.format == (old @verdict).format
    and (can_read(finding.period(), old @pace.period)
      or can_read(finding.early_period, old @pace.period))

  claim identical(@verdict, verdict)
  claim if was_understood { identical(@pace, old @pace) } else { @is_set_to(finding.period()) }

  // The console that was found is never left unable to read the line.
  claim can_read(finding.period(), @pace.period) or can_read(finding.early_period, @pace.period)

  period = finding.period()
  if @has_jumped_to(finding) or verdict.format != @verdict.format {
    @pace = Pace(period)
    @receiver.retune(period)
  }

  if verdict.format != @verdict.format { @format_watch.note_change() }
  @verdict = verdict
  @receiver.steer(period)
  @trouble = 0
  @is_in_doubt = false
  @format_watch.end_recheck()
}

// Either end of the search's run may be noise. So its speed is sent at only if what it measured,
// both early on and at the end, shows that this one won't do.
pub fn Lock.has_jumped_to(self, finding: Finding) -> Bool {
  not @pace.is_understood_at(finding.period()) and not @pace.is_understood_at(finding.early_period)
}

// A console reads what's sent within about 4% of its own speed.
pub spec fn can_read(console: Period, sent: Period) -> Bool { (console - sent).abs() * 24 <= sent }

fn Lock.score(edit self, points: Int) {
  require -most_trouble <= points <= most_trouble

  @trouble = (@trouble + points).clamp(0, most_trouble)
  @is_in_doubt = @trouble >= doubtful or (@is_in_doubt and @trouble > 0)
}
