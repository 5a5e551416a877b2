// Turns one line's pulses into frames, at a given speed.
//
// It's told how long the line stayed at each level, and so works only at edges, and not at each
// tick. It doesn't know the format: it reads ten levels after each start bit, which is enough for
// any of them. A break that begins at a start bit is such a frame. One that begins later outlasts
// its frame, and is timed until `take_break` finds it long enough for the caller's format.

must only panic explicitly

import ./clock { BitClock, Period, Ticks, longest_period, longest_pulse, tick }
import ./format { Character, Format, Levels, stop_bit }

pub data Frame {
  levels: Levels,
  // Every edge came close to where the bit clock expected one.
  is_well_timed: Bool,
  // The period of the clock that read it, once it had followed this frame.
  period: Period,
  // How many of its samples, with the start bit's, were taken before the line first rose.
  samples_before_rise: Int = samples_per_frame,
  // How far its last fall was from its start edge, which measures its source apart from any clock.
  bits_to_last_fall: FrameBits = 0,
  last_fall: Time = 0,
  // The time from the fall before it to its start edge.
  lead_in: Ticks = longest_pulse,
  // The total length of the low pulses that ended inside it.
  low_time: Time = 0,
}

type FrameBits = Int where 0 <= it <= 10

// A brief high can come between two samples, so a frame that reads as all low may not be a break.
pub fn Frame.character(self, format: Format) -> Character {
  spec decoded = format.decode(@levels)

  claim result == decoded or (decoded is :line_break and result == :framing_error(0))
  claim (result is :line_break)
    == (decoded is :line_break and @samples_before_rise > stop_bit(format))

  character = format.decode(@levels)
  is_split = character is :line_break and @samples_before_rise < format.frame_bits
  if is_split { :framing_error(0) } else { character }
}

pub spec fn characters_in(frames: [Frame], format: Format) -> [Character] {
  frames.map(frame => format.decode(frame.levels))
}

// The start bit, and the ten levels after it.
const samples_per_frame = 11

// A frame that's being read. Its times count from its start edge.
type Reading {
  now: Time = 0,
  next_sample: Time,
  lead_in: Ticks,
  sample_count: Int = 0,
  // The samples after the start bit. Each comes in at the top, and pushes the others down.
  levels: Levels = 0,
  // The latest falling edge, which measures the console's clock. A rising one would add the
  // difference between the wire's rise and fall times.
  bits_to_last_fall: Int = 0,
  last_fall: Time = 0,
  low_time: Time = 0,
  samples_before_rise: Int = samples_per_frame,
  has_edge_since_sample: Bool = false,
  is_well_timed: Bool = true,
} where 0 <= sample_count < samples_per_frame and 0 <= bits_to_last_fall <= 10
  // Each bit adds a period, and its edge at most a quarter more, so every frame comes to an end.
  claim @last_fall <= @now <= @next_sample
  claim @next_sample <= (5 * @sample_count + 2 + Int(@has_edge_since_sample)) * (longest_period / 4)

const longest_time = longest_pulse * tick

type Time = Int where 0 <= it <= longest_time

pub type Receiver {
  pub readonly clock: BitClock,
  // The level that's winning the vote.
  pub readonly is_high: Bool = true,
  // How far the other level is ahead in the ticks since it appeared.
  lead: Ticks = 0,
  since_fall: Ticks = longest_pulse,
  reading: Reading? = none,
  // The length of a low that fell inside the last frame and outlasted it, until it's taken for a
  // break or the next frame starts.
  overrun: Time? = none,
  // Every frame that it has read.
  pub readonly log: ProofOnly<List<Frame>> = proof_only([]),
}
  claim @reading is none or @overrun is none
  claim every method except [hold, pass, flip, finish, take_break] { @log == old @log }

// Since `before`, it has read this frame and no other, and nothing else has moved its clock.
pub spec fn Receiver.has_read(self, before: Receiver, frame: Frame?) -> Bool {
  @clock.nominal == before.clock.nominal and match frame {
    some(one) => @log == before.log + [one] and @clock.period == one.period
    none => @log == before.log and @clock.period == before.clock.period
  }
}

// The frames that it has read since `before`.
pub spec fn Receiver.since(self, before: Receiver) -> [Frame] {
  @log[min(before.log.size, @log.size)..]
}

// Whether these are the last frames that it read, with none left out.
pub spec fn Receiver.has_just_read(self, frames: [Frame]) -> Bool {
  frames.size <= @log.size and @log[@log.size - frames.size..] == frames
}

// How long the line has been low, if it fell partway through a frame and hasn't given its break.
spec fn Receiver.cutting_low(self) -> Int? {
  if @is_high { return none }
  reading = @reading else return @overrun.map(low => Int(low))
  if reading.bits_to_last_fall > 0 { reading.now - reading.last_fall } else { none }
}

// A low has outlasted the frame that it cut short, and is a whole frame long itself.
pub spec fn Receiver.owes_break(self, format: Format) -> Bool {
  @overrun is some(low) and low >= format.frame_bits * @clock.period
}

// The line has to be between frames.
pub fn Receiver.new(period: Period) -> Receiver { Receiver { clock: BitClock(period) } }

pub fn Receiver.retune(edit self, period: Period) { @clock = BitClock(period) }

pub fn Receiver.steer(edit self, period: Period) { @clock.steer(period) }

// Takes the news that the line was at one level for some ticks, and returns the frame that this
// completes. One level can complete two frames only if the second is a break, so the call stops at
// the first frame, and leaves in `ticks` what it hasn't used.
pub fn Receiver.hold(edit self, is_high: Bool, edit ticks: Ticks) -> Frame? {
  claim ticks < old ticks or old ticks == 0
  claim @has_read(old self, result)

  // The end of a frame doesn't stop the low that cut it short from being timed.
  claim if not is_high and (old self).cutting_low() is some(low) {
    @cutting_low() == min(low + old ticks * tick, longest_time)
  }

  // However long a pulse is, two calls use it up.
  claim ticks == 0 or (old @is_high != is_high and @is_high == is_high)

  if is_high != @is_high {
    // Each tick is a vote. The other level takes over once it leads by the margin, which delays
    // all clean edges equally, and ignores any shorter spike.
    needed = max(@margin() - @lead, 1)
    votes = min(ticks, needed)
    ticks -= votes
    finished = @pass(votes)
    if votes < needed {
      @lead += votes
      return finished
    }

    @lead = 0
    cut_short = @flip()
    if (finished else cut_short) is some(frame) { return frame }
  }

  @lead = max(@lead - ticks, 0)
  @pass(replace(edit ticks, 0))
}

// How long the line can stay at this level before the receiver may have a frame to hand over, or
// none if it never will.
pub fn Receiver.ticks_to_frame(self, is_high: Bool) -> Ticks? {
  reading = @reading
    else return if @is_high and not is_high { 10 * @clock.period / tick } else { none }

  last_sample = reading.next_sample + (samples_per_frame - 1 - reading.sample_count) * @clock.period
  ((last_sample - reading.now) / tick + 1).clamp(1, longest_pulse)
}

// Returns a frame that's all low, if a low that cut the last frame short has become a break.
pub fn Receiver.take_break(edit self, format: Format) -> Frame? {
  claim @has_read(old self, result)
  claim if (old self).owes_break(format) { result is not none }

  // A low gives no break while it's a bit short of a frame, and never gives a second.
  claim match result {
    some(frame) => frame.character(format) is :line_break
      and old @overrun is some(low)
      and low > (format.frame_bits - 1) * @clock.period
      and @overrun is none
    none => identical(self, old self)
  }

  if (try @overrun) <= @to_stop_bit(format) { return none }
  @overrun = none
  frame = Frame { levels: 0, is_well_timed: false, period: @clock.period }
  @log = proof_only(@log + [frame])
  frame
}

// How long the line can stay low before `take_break` has a frame, or none if it never will.
pub fn Receiver.ticks_to_break(self, format: Format) -> Ticks? {
  if @is_high { return none }
  ((@to_stop_bit(format) - (try @overrun)) / tick + 1).clamp(1, longest_pulse)
}

// The time from a fall to the middle of a stop bit, where a frame that began there would be judged.
fn Receiver.to_stop_bit(self, format: Format) -> Int {
  (format.frame_bits - 1) * @clock.period + @clock.period / 2
}

// The lead that wins a vote, which is a third of a bit.
fn Receiver.margin(self) -> Ticks { @clock.nominal / (3 * tick) }

// Lets time pass at the voted level, and samples the middle of each bit that goes by.
fn Receiver.pass(edit self, ticks: Ticks) -> Frame? {
  claim @has_read(old self, result) and (result is none or @reading is none)
  claim if (old self).cutting_low() is some(low) {
    @cutting_low() == min(low + ticks * tick, longest_time)
  }

  @since_fall = min(@since_fall + ticks, longest_pulse)
  edit reading = @reading else {
    if not @is_high and @overrun is some(low) { @overrun = min(low + ticks * tick, longest_time) }
    return none
  }

  end = reading.now + ticks * tick
  while reading.next_sample < end {
    decreases samples_per_frame - reading.sample_count

    if reading.sample_count == 0 and @is_high {
      @reading = none  // That was too short for a start bit.
      return none
    }

    if reading.sample_count == samples_per_frame - 1 {
      is_cut_short = not @is_high and reading.bits_to_last_fall > 0
      low = min(end - reading.last_fall, longest_time)
      frame = @finish(last_is_high: @is_high)
      if is_cut_short { @overrun = low }
      return frame
    }

    reading.levels = reading.levels >> 1 | u16(@is_high) << 9
    reading.sample_count += 1
    reading.has_edge_since_sample = false
    reading.next_sample += @clock.period
  }

  reading.now = end
  none
}

// Handles an edge of the voted level.
fn Receiver.flip(edit self) -> Frame? {
  // Every fall either starts a frame, or is timed in case it's a break.
  claim @is_high or @reading?.now == 0 or @cutting_low() == 0

  @is_high = not @is_high
  period = @clock.period
  lead_in = @since_fall
  if not @is_high { @since_fall = 0 }

  if edit @reading is some(reading) {
    // A fall after ten samples starts the next character, so this one had a frame of ten bits.
    if @is_high or 0 < reading.sample_count < samples_per_frame - 1 {
      reading.align(period, is_fall: not @is_high)
      return none
    }
  }

  if @is_high { return none }
  is_complete = @reading?.sample_count == samples_per_frame - 1
  finished = if is_complete { @finish(last_is_high: false) } else { none }
  @overrun = none
  @reading = Reading { next_sample: period / 2, lead_in }
  finished
}

// Moves the sampling point halfway to where an edge says that it should be.
fn Reading.align(edit self, period: Period, is_fall: Bool) {
  if is_fall {
    @bits_to_last_fall = @sample_count
    @last_fall = @now
  } else {
    @samples_before_rise = min(@samples_before_rise, @sample_count)
    @low_time = min(@low_time + @now - @last_fall, longest_time)
  }

  // If each edge moved it, a fast square wave could put the next sample off forever.
  if replace(edit @has_edge_since_sample, true) {
    @is_well_timed = false
    return
  }

  lateness = @now - (@next_sample - period / 2)
  if lateness.abs() > period * 5 / 16 { @is_well_timed = false }
  @next_sample += lateness / 2
}

fn Receiver.finish(edit self, last_is_high: Bool) -> Frame? {
  reading = try @reading.take()
  levels = reading.levels >> 1 | u16(last_is_high) << 9
  has_stop_bit = levels >> 8 != 0
  if reading.is_well_timed and has_stop_bit {
    @clock.follow(reading.bits_to_last_fall, reading.last_fall)
  }

  frame = Frame {
    levels,
    is_well_timed: reading.is_well_timed,
    period: @clock.period,
    samples_before_rise: reading.samples_before_rise,
    bits_to_last_fall: reading.bits_to_last_fall,
    last_fall: reading.last_fall,
    lead_in: reading.lead_in,
    low_time: reading.low_time,
  }

  @log = proof_only(@log + [frame])
  frame
}
