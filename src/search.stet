// Looks for a line's speed and format. It guesses a speed from the latest pulses, and then tries to
// read the line at that speed, beginning with the pulses that have already gone by.

must only panic explicitly

import ./alignment { Alignment }
import ./clock { Period, Ticks, longest_pulse, tick }
import ./evidence { Verdict }
import ./format { Format }
import ./history { History, Pulse }
import ./inbox { Inbox }
import ./receiver { Frame, Receiver, characters_in }
import ./trial { Trial, is_run_of, witnesses_in }

// Old pulses are read a few at a time, so that no single tick takes long. This is more than can
// arrive in a tick, so the search catches up before the history drops one that it needs.
const pulses_per_step = 4

// A guess is left alone once it has this many telling frames, for as long as frames keep coming.
const promising_frames = 4
const most_pulses_between_frames = 32

// A new guess has to differ from the old by more than one part in this many to be worth a retrial.
const guess_resolution = 64

// The line is idle once it has been high for a whole frame. Noise has such gaps too, now and then.
const idle_bits = 10
const idle_bits_after_noise = 50

// Reconsidering the guess is the costly part, and a pin that's left floating would ask for it at
// every edge. So a line earns one review for each so many ticks, and can save up for a burst.
pub const ticks_per_review = 512
pub const most_credit = 64 * ticks_per_review

pub type Credit = Int where 0 <= it <= most_credit

pub type Search {
  attempt: Attempt? = none,
  pub readonly trial: Trial,
  pub readonly credit: Credit = most_credit,
}
  claim if @attempt is some(attempt) { attempt.is_reading(@trial.run) } else { @trial.run == [] }
  claim every method { @trial.capacity() == (old @trial).capacity() }

type Attempt {
  guess: Period,
  // What the receiver's clock measured when the trial became promising.
  early_period: Period,
  alignment: Alignment = Alignment(),
  // There's none until a start bit has been found.
  receiver: Receiver? = none,
  // How long the line has been high, apart from spikes.
  high_ticks: Ticks = 0,
  has_seen_bad_frame: Bool = false,
  began: Beginning = :after_idle,
  // The trial is the rest of a run that was refused.
  is_refused: Bool = false,
  // The age of the pulse that's being read, and how much of it has been.
  backlog: Size,
  ticks_read: Ticks = 0,
  pulses_since_frame: Size = 0,
}

// A trial's frames all come from the attempt's present receiver.
spec fn Attempt.is_reading(self, run: [Frame]) -> Bool {
  if @receiver is some(receiver) { has_measured(receiver, run) } else { run == [] }
}

// These are the last frames that the receiver read, with none left out. Its clock stayed within a
// twelfth of one speed for all of them, and is still where the last one left it.
spec fn has_measured(receiver: Receiver, run: [Frame]) -> Bool {
  guess = receiver.clock.nominal
  receiver.has_just_read(run)
    and (every frame in run { (frame.period - guess).abs() <= guess / 12 })
    and if run.last() is some(last) { last.period == receiver.clock.period }
}

// What came before a trial's first frame. A gap is a whole frame of high, but too little to be sure
// that noise has ended.
type Beginning = mid_stream | after_gap | after_idle

// What a search found. The receiver is up to date with the line, and may be partway through a
// frame. `early_period` is what it measured before the run's last frames, which may be noise.
pub type Finding {
  pub readonly verdict: Verdict,
  pub readonly receiver: Receiver,
  pub readonly early_period: Period,
  pub readonly run: ProofOnly<List<Frame>>,
}
  // The speed and the format come from the same frames, in a row.
  claim has_measured(@receiver, @run) and is_run_of(@run, @verdict.format)
  claim @verdict.witnesses == witnesses_in(@run)

pub fn Finding.period(self) -> Period { @receiver.clock.period }

// `capacity` is that of the inbox which it will deliver to.
pub fn Search.new(capacity: Size) -> Search {
  claim result.trial.capacity() >= capacity

  Search { trial: Trial(capacity) }
}

pub spec fn Search.is_idle(self) -> Bool { @attempt is none }

pub fn Search.reset(edit self) {
  @attempt = none
  @trial.restart()
}

// Reads some of what the history has gained.
pub fn Search.step(edit self, history: History) {
  edit attempt = @attempt else return
  for _ in 0..min(attempt.backlog, pulses_per_step) {
    if not (0 < attempt.backlog <= history.size()) { panic("the search keeps up with the history") }
    pulse = history.back(attempt.backlog)
    attempt.read(pulse, edit @trial)
    attempt.end_pulse(pulse, edit @trial)
    attempt.backlog -= 1
  }

  if attempt.backlog == 0 { attempt.read(history.current, edit @trial) }
}

// Reads the part of a pulse that hasn't been read yet.
fn Attempt.read(edit self, pulse: Pulse, edit trial: Trial) {
  proved require @is_reading(trial.run)
  claim @is_reading(trial.run)

  var ticks: Ticks = Ticks.of(pulse.ticks - @ticks_read) else panic("a pulse never gets shorter")
  @ticks_read = pulse.ticks
  while ticks > 0 {
    decreases ticks

    edit receiver = @receiver else return
    frame = receiver.hold(pulse.is_high, edit ticks) else continue
    @pulses_since_frame = 0
    if trial.evidence.count < promising_frames { @early_period = frame.period }
    if trial.observe(frame) {
      trial.drop_strays()
    } else {
      @receiver = none
      @has_seen_bad_frame = true
      @is_refused = false
    }
  }
}

fn Attempt.end_pulse(edit self, pulse: Pulse, edit trial: Trial) {
  proved require @is_reading(trial.run)
  claim @is_reading(trial.run)

  @ticks_read = 0
  @alignment.observe(pulse, @guess)
  if not pulse.is_high {
    is_spike = pulse.ticks * tick < @guess / 3
    if not is_spike { @high_ticks = 0 }
    return
  }

  @high_ticks = min(@high_ticks + pulse.ticks, longest_pulse)
  high_bits = @high_ticks * tick / @guess
  is_surely_idle = high_bits >= if @has_seen_bad_frame { idle_bits_after_noise } else { idle_bits }
  if @receiver is none and @alignment.expects_start() {
    @receiver = Receiver(@guess)
    @began = if is_surely_idle { :after_idle } else { :mid_stream }
    return
  }

  is_better_start = match @began {
    :mid_stream => high_bits >= idle_bits
    :after_gap => is_surely_idle
    :after_idle => false
  }

  if is_better_start {
    // The end of a burst of noise can frame correctly by chance, for a character or two.
    if trial.evidence.count < promising_frames { trial.restart() }
    @began = if is_surely_idle { :after_idle } else { :after_gap }
  }
}

// Adds to the ration, which grows whether or not the line is searching.
pub fn Search.earn(edit self, ticks: Ticks) { @credit = min(@credit + ticks, most_credit) }

// Takes the news that the history's current pulse has just begun, and reconsiders the guess.
pub fn Search.note_edge(edit self, history: History) {
  if edit @attempt is some(attempt) {
    is_behind = attempt.backlog > 0
    attempt.backlog += 1
    attempt.pulses_since_frame += 1
    is_promising = (attempt.is_refused or @trial.evidence.count >= promising_frames)
      and attempt.pulses_since_frame <= most_pulses_between_frames
    if is_behind or is_promising { return }
  }

  if @credit < ticks_per_review { return }

  // The last review in hand waits for a pulse that could give the speed away.
  if @credit < 2 * ticks_per_review and not history.may_end_in_one_bit() { return }
  @credit -= ticks_per_review

  current = @attempt?.guess
  guess = history.improve(current) else return
  if current is some(period) and (guess - period).abs() <= period / guess_resolution { return }

  @attempt = Attempt { guess, early_period: guess, backlog: history.size_at(guess) }
  @trial.restart()
}

// Returns the speed and the format, once enough characters have framed correctly.
pub fn Search.finding(self, enough: Size, expects_seven_bits: Bool = false) -> Finding? {
  claim if result is some(found) {
    found.verdict.witnesses == @trial.evidence.witnesses
      and found.verdict.witnesses.size >= enough
      and found.run == @trial.run
  }

  attempt = try @attempt
  if attempt.backlog > 0 { return none }
  Finding {
    verdict: try @trial.evidence.verdict(enough, expects_seven_bits),
    receiver: try attempt.receiver,
    early_period: attempt.early_period,
    run: @trial.run,
  }
}

// Ends the search, and hands over the characters that it held.
pub fn Search.deliver(edit self, format: Format, edit inbox: Inbox) {
  proved require inbox.capacity() <= @trial.capacity()
  claim inbox.has_taken(old inbox, characters_in(old @trial.run, format))

  @trial.deliver(format, edit inbox)
  @attempt = none

  // The ration is for floating pins, and this was a console.
  @credit = most_credit
}

// Drops the characters that it held, and reads on in step with their console. If that changes its
// settings without a pause, the next run may be a better one.
pub fn Search.refuse(edit self) {
  @trial.restart()
  if edit @attempt is some(attempt) { attempt.is_refused = true }

  // This was a console too.
  @credit = most_credit
}

// Whether this pulse is the pause that ends a refused run.
pub fn Search.ends_refused_run(self, pulse: Pulse) -> Bool {
  @attempt is some(attempt)
    and attempt.is_refused
    and pulse.is_high
    and pulse.ticks * tick >= idle_bits * attempt.guess
}

// How soon the search needs another step, if the line stays at this level.
pub fn Search.ticks_to_step(self, is_high: Bool) -> Ticks? {
  attempt = try @attempt
  if attempt.backlog > 0 { 1 } else { (try attempt.receiver).ticks_to_frame(is_high) }
}
