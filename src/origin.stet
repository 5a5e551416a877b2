// Where a frame came from, as far as its timing shows.

must only panic explicitly

import ./clock { Period, tick }
import ./gate { Gate }
import ./pace { tolerance }
import ./receiver { Frame }

// Only the console's frames measure its speed. The line's own output doesn't, but it's read at the
// right speed, so it's as good as the console's for judging the settings.
pub table Origin | is_at_speed: Bool {
  console        | true
  own_output     | true
  unlisted_speed | false
  // Any frame that's badly timed, including one from a console at quite another speed.
  noise          | false
}

pub fn origin_of(frame: Frame, is_own: Bool, sent_at: Period, gate: Gate) -> Origin {
  if not frame.is_well_timed { return :noise }
  if is_unlisted_jump(frame, sent_at, gate) { return :unlisted_speed }
  if is_own { :own_output } else { :console }
}

// Whether a frame came from a source that couldn't read the line, at a speed that isn't listed. The
// clock would creep toward such a source, and the pace would take that for drift.
fn is_unlisted_jump(frame: Frame, sent_at: Period, gate: Gate) -> Bool {
  if gate.list.speeds() is none or frame.bits_to_last_fall == 0 { return false }

  // An edge is only timed to a tick.
  expected = frame.bits_to_last_fall * sent_at
  if (frame.last_fall - expected).abs() <= expected / tolerance + tick { return false }
  period = Period.of(frame.last_fall / frame.bits_to_last_fall) else return true
  not gate.allows_speed(period)
}
