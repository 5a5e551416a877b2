// Decides which frames count toward the pace's run. Those are the console's valid characters, apart
// from any that hum or noise could easily have made.

must only panic explicitly

import ./clock { Period, Ticks, longest_pulse, tick }
import ./format { Format }
import ./origin { Origin }
import ./pace { Pace, is_between, long_run }
import ./receiver { Frame, Receiver }
import ./shape { could_be_hum, is_one_pulse, is_square_wave }

// Hum looks the same from each of its falling edges. So its frames differ only in where a burst of
// it stops, and make no more than this many characters.
const hum_variety = 4

// Hum that's too fast to read beats against the timer, and the vote can make any character of that.
// About half of such a frame is outvoted, which is far more than of a console's.
const outvoted_bits_of_hum = 3

pub type PaceFeed {
  // The last few bytes that counted toward the pace's run, newest first.
  pub readonly counted: [u8; hum_variety] = [0; hum_variety],
  // The total length of the pulses that have lost the vote since the last frame.
  outvoted: Ticks = 0,
}
  claim every method except [feed] { @counted == old @counted }

pub fn PaceFeed.new() -> PaceFeed { PaceFeed {} }

pub fn PaceFeed.note_outvoted(edit self, ticks: Ticks) {
  @outvoted = min(@outvoted + ticks, longest_pulse)
}

// Believes what the receiver's clock has measured, or takes it back, by how a frame turned out.
pub fn PaceFeed.feed(
  edit self,
  frame: Frame,
  format: Format,
  origin: Origin,
  edit pace: Pace,
  edit receiver: Receiver,
) {
  spec decoded = format.decode(frame.levels)
  spec is_valid = decoded is :byte(_)
  spec is_clear = not (old self).is_drowned(old pace.period)

  claim receiver.log == old receiver.log
  claim pace.period == old pace.period or pace.length == long_run
  claim is_between(old pace.period, pace.period, old receiver.clock.period)
  claim if is_valid and origin is :console {
    old pace.length <= pace.length <= old pace.length + 1
  } else {
    pace.length == if is_valid { max(old pace.length - 1, 0) } else { 0 }
  }

  // A good character that hum can't have made always counts, however often it has come before.
  claim if is_valid and origin is :console and is_clear and not is_square_wave(frame.levels) {
    pace.length == min(old pace.length + 1, long_run)
      and pace.latest() == old receiver.clock.period
      and receiver.clock.period == old receiver.clock.period
  }

  // Hum's few characters over and over move the speed no more than they would once.
  claim (@counted == old @counted
      and pace.period == old pace.period
      and pace.length <= old pace.length)
    or (decoded is :byte(byte)
      and is_clear
      and not (is_square_wave(frame.levels) and (old @counted).has(byte))
      and @counted[..] == [byte] + (old @counted)[..hum_variety - 1])

  is_drowned = @is_drowned(pace.period)
  @outvoted = 0
  match format.decode(frame.levels) {
    // The line's own output counts against the run too, so the few frames of it that noise has
    // disguised never add up.
    :byte(_) if origin is not :console => pace.shorten_run()
    // One pulse measures nothing, and noise makes such frames easily.
    :byte(_) if is_one_pulse(frame.levels) => return
    :byte(_) if is_drowned => {}
    :byte(byte) => if not (@counted.has(byte) and could_be_hum(frame.levels)) {
      for i in reverse 1..hum_variety { @counted[i] = @counted[i - 1] }
      @counted[0] = byte
      return pace.extend_run(receiver.clock.period)
    }
    else => pace.end_run()
  }

  receiver.steer(pace.latest())
}

// Whether so much has been outvoted that the frame may be the vote's own making.
fn PaceFeed.is_drowned(self, period: Period) -> Bool {
  @outvoted * tick >= outvoted_bits_of_hum * period
}
