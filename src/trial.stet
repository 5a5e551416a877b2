// The characters that have framed correctly, without a break, at a speed that's being tried.
// They're held until the speed is adopted, so that a console's first words aren't lost.

must only panic explicitly

import ./evidence { Evidence }
import ./format { Format, Levels }
import ./inbox { Inbox }
import ./receiver { Frame, characters_in }
import ./ring { Ring }
import ./shape { is_one_pulse, is_telling }

// A small inbox is given the oldest of this many, as it would be if it were filled as they came.
const least_held = 64

pub type Trial {
  pub readonly evidence: Evidence = Evidence(),
  held: Ring<Levels>,
  // How many older characters had to make room.
  dropped: Size = 0,
  // The evidence of the latest frames that could all be seven bits, and how many those are.
  tail: Evidence = Evidence(),
  tail_size: Size = 0,
  // Every frame since the count last began, whether it's still held or not.
  pub readonly run: ProofOnly<List<Frame>> = proof_only([]),
}
  claim @run.size == @dropped + @held.size and (@dropped == 0 or @held.is_full())
  claim every i in 0..@held.size { @held.at(i) == @run[@dropped + i].levels }
  claim is_evidence_of(@evidence, @run)
  claim @tail_size <= @run.size and is_evidence_of(@tail, @run[@run.size - @tail_size..])
  claim every method { @capacity() == (old self).capacity() }

spec fn is_evidence_of(evidence: Evidence, run: [Frame]) -> Bool {
  evidence.witnesses == witnesses_in(run) and every format: Format {
    if evidence.allows(format) { is_run_of(run, format) }
  }
}

pub spec fn witnesses_in(run: [Frame]) -> [Levels] {
  run.map(frame => frame.levels).filter(levels => is_telling(levels))
}

// Every frame is well timed, and a valid character unless it's only one pulse.
pub spec fn is_run_of(run: [Frame], format: Format) -> Bool {
  every frame in run {
    frame.is_well_timed and (format.fits(frame.levels) or is_one_pulse(frame.levels))
  }
}

pub spec fn Trial.capacity(self) -> Int { @held.capacity() }

// It holds enough to fill an inbox of this capacity, so it never drops what that has room for.
pub fn Trial.new(capacity: Size) -> Trial {
  claim result.capacity() >= capacity and result.run == []

  Trial { held: Ring.new(max(capacity, least_held), 0) }
}

pub fn Trial.restart(edit self) {
  claim @evidence.count == 0 and @run == []

  @evidence = Evidence()
  @held.clear()
  @dropped = 0
  @tail = Evidence()
  @tail_size = 0
  @run = proof_only([])
}

// Returns false if the frame is a bad one, which starts the count again.
pub fn Trial.observe(edit self, frame: Frame) -> Bool {
  claim result == (frame.is_well_timed and (old @evidence).admits(frame.levels))
  claim @run == if result { old @run + [frame] } else { [] }

  if not frame.is_well_timed or not @evidence.admits(frame.levels) {
    @restart()
    return false
  }

  @evidence.add(frame.levels)
  if @held.is_full() {
    _ = @held.pop()
    @dropped += 1
  }

  @held.push(frame.levels)
  @run = proof_only(@run + [frame])

  @tail.add(frame.levels)
  @tail_size += 1
  if @tail.seven_bit_format() is none {
    @tail = Evidence()
    @tail.add(frame.levels)
    @tail_size = 1
  }

  true
}

// Seven bits with a parity error are still valid 8N1, so such a frame doesn't start the count
// again when it comes. This does so afterward, once the frames that followed have shown it up.
pub fn Trial.drop_strays(edit self) {
  claim @run.size <= old @run.size and @run == (old @run)[old @run.size - @run.size..]
  claim @run == old @run or (old @evidence).may_hide_seven_bits()

  if not (@evidence.may_hide_seven_bits() and @tail.outweighs_strays()) { return }
  while @held.size > @tail_size {
    decreases @held.size

    _ = @held.pop()
  }

  @evidence = @tail
  @dropped = @tail_size - @held.size
  @run = proof_only(@run[@run.size - @tail_size..])
}

// Hands over the characters that were held, now that their format is known.
pub fn Trial.deliver(edit self, format: Format, edit inbox: Inbox) {
  proved require inbox.capacity() <= @capacity()
  claim inbox.has_taken(old inbox, characters_in(old @run, format)) and @run == []

  inbox.count_lost(@dropped, proof_only(characters_in(@run[..@dropped], format)))
  spec counted = inbox
  for i in 0..@held.size {
    invariant inbox.has_taken(counted, characters_in(@run[@dropped..@dropped + i], format))

    inbox.offer(format.decode(@held.at(i)))
  }

  @restart()
}
