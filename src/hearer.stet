// What a tick does to one line's input, as if there were no others. The driver is proved to do the
// same for each of its lines, so nothing that isn't in here can change what a line receives.

import ./clock { Ticks, longest_pulse }
import ./inputs { Vote }
import ./listener { Listener }
import ./own_output { Ages, Falls }

pub spec data Hearer {
  vote: Vote,
  listener: Listener,
  // When the listener was last brought up to date, and when it next has to be.
  heard_until: u64,
  alarm: u64?,
  // All that it knows of what the line sends.
  output_falls: Falls,
}

pub spec fn Hearer.after_tick(self, is_high: Bool, now: u64) -> Hearer {
  voted = Hearer { ..self, vote: @vote.after(is_high) }
  has_edge = voted.vote.is_high != @vote.is_high
  if has_edge or @alarm == now { voted.after_hearing(has_edge, now) } else { voted }
}

// The output comes after the input in each tick.
pub spec fn Hearer.after_output(self, has_fallen: Bool, now: u64) -> Hearer {
  if has_fallen {
    Hearer { ..self, output_falls: @output_falls.after_fall(now) }
  } else {
    self
  }
}

pub spec fn Hearer.after_hearing(self, has_edge: Bool, now: u64) -> Hearer {
  listener = caught_up(
    @listener,
    min(now -% @heard_until, longest_pulse),
    has_edge,
    @output_falls.ages_at(now),
  )
  alarm = listener.ticks_to_wake().map(ticks => now +% u64(ticks))
  Hearer { ..self, listener, heard_until: now, alarm }
}

// Only claims call this. It isn't a spec function, since those can't rely on `hold` to return.
fn caught_up(take listener: Listener, ticks: Ticks, has_edge: Bool, fall_ages: Ages) -> Listener {
  listener.hold(ticks)
  if has_edge { listener.flip(fall_ages) }
  listener
}
