// Every change of a line's settings has to get past its list. This remembers the last that didn't,
// so that a wrong list doesn't look like a silent console.

must only panic explicitly

import ./clock { Period }
import ./format { Format }
import ./settings { Settings, TimerRate, baud_of, is_close_to, named_baud }
import ./shortlist { Shortlist }

pub type Gate {
  pub readonly timer_rate: TimerRate,
  pub readonly list: Shortlist,
  refusal: Refusal? = none,
}
  claim every method {
    @timer_rate == old @timer_rate and identical(@list, old @list)
  }

type Refusal { period: Period, format: Format }

pub fn Gate.new(timer_rate: TimerRate, list: Shortlist) -> Gate { Gate { timer_rate, list } }

pub fn Gate.allows(self, period: Period, format: Format) -> Bool {
  @list.allows(baud_of(period, @timer_rate), format)
}

pub fn Gate.allows_speed(self, period: Period) -> Bool {
  @list.allows_speed(baud_of(period, @timer_rate))
}

// Says whether to adopt these settings, and notes the refusal if not.
pub fn Gate.admit(edit self, period: Period, format: Format) -> Bool {
  is_allowed = @allows(period, format)
  if is_allowed { @clear_refusal() } else { @refuse(period, format) }
  is_allowed
}

pub fn Gate.refuse(edit self, period: Period, format: Format) {
  @refusal = Refusal { period, format }
}

// The settings that were last refused, named as they would be with no list.
pub fn Gate.refused(self) -> Settings? {
  refusal = try @refusal
  Settings { baud: named_baud(refusal.period, @timer_rate), format: refusal.format }
}

// Whether these are the settings that were last refused, and would be refused again.
pub fn Gate.is_refusing(self, period: Period, format: Format) -> Bool {
  @refusal is some(refusal)
    and refusal.format == format
    and is_close_to(baud_of(period, @timer_rate), baud_of(refusal.period, @timer_rate))
    and not @allows(period, format)
}

pub fn Gate.clear_refusal(edit self) { @refusal = none }

// The name of a speed that has been admitted.
pub fn Gate.name_of(self, period: Period) -> Int {
  @list.nearest(baud_of(period, @timer_rate)) else named_baud(period, @timer_rate)
}
