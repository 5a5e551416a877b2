// What a line that has settings does about a run that its search has found.

must only panic explicitly

import ./evidence { Evidence, Verdict }
import ./gate { Gate }
import ./lock { Lock }
import ./search { Finding }

// Spikes that were voted out pass for the bits of a console at three times the speed or more. A run
// is suspect if its bits are under this percentage of the line's.
const spike_percent = 40

// Frames that are out of step mislead a search's clock too, by up to one part in this many.
const out_of_step_reach = 6

pub type Ruling =
  // Let the run go on, so that a real console's words are still there once the line is sure of it.
  | wait
  // The run can't be believed.
  | drop
  // The doubt came from noise, and the settings are right.
  | keep
  // The run is in another format, and a second one has to confirm that.
  | recheck
  // The run is in another format, which the list has just refused.
  | refuse_again
  // Take the run's near speed with this format, if the list allows.
  | renew(Verdict)
  // Start over with the run's speed and format, if the list allows.
  | adopt

// `evidence` is that of the finding's run.
pub fn ruling_on(finding: Finding, evidence: Evidence, lock: Lock, gate: Gate) -> Ruling {
  if may_be_spikes(finding, lock) { return :wait }
  if has_two_sources(finding, lock) or may_be_out_of_step(finding, lock) { return :drop }
  if not lock.is_near(finding.period()) { return :adopt }

  found = finding.verdict.format
  match lock.format_watch.weigh(evidence, found, present: lock.verdict.format) {
    :unchanged => if lock.has_jumped_to(finding) { :renew(lock.verdict) } else { :keep }
    // A refused console's run can't be the first of the two, or the second could span its change.
    :suspected => if gate.is_refusing(finding.period(), found) { :refuse_again } else { :recheck }
    :unconfirmed => :wait
    :confirmed => :renew(finding.verdict)
  }
}

// Whether the line puts this run down to noise, whatever its format.
pub spec fn is_set_aside(finding: Finding, lock: Lock) -> Bool {
  may_be_spikes(finding, lock)
    or has_two_sources(finding, lock)
    or may_be_out_of_step(finding, lock)
}

// Whether the run may be the line's own console, with spikes that were voted out for its single
// bits.
fn may_be_spikes(finding: Finding, lock: Lock) -> Bool {
  100 * finding.period() < spike_percent * lock.pace.period and lock.trust.is_reading_well()
}

// Whether the run began at the line's speed, and ended far from it.
fn has_two_sources(finding: Finding, lock: Lock) -> Bool {
  lock.is_near(finding.early_period) and not lock.is_near(finding.period())
}

// Whether the search may be misreading the same row that the line is.
fn may_be_out_of_step(finding: Finding, lock: Lock) -> Bool {
  lock.straddle.is_out_of_step
    and (finding.period() - lock.pace.period).abs() <= lock.pace.period / out_of_step_reach
}
