// The characters that have framed correctly, without a break, at a speed that's being tried.
// They're held until the speed is adopted, so that a console's first words aren't lost.

must only panic explicitly

import ./evidence { Evidence, is_one_pulse, is_telling }
import ./format { Format, Levels }
import ./inbox { Inbox }
import ./receiver { Frame, characters_in }
import ./ring { Ring }

// A small inbox is given the oldest of this many, as it would be if it were filled as they came.
const least_held = 64

pub type Trial {
  pub readonly evidence: Evidence = Evidence(),
  held: Ring<Levels>,
  // How many older characters had to make room.
  dropped: Size = 0,
  // Every frame since the count last began, whether it's still held or not.
  pub readonly run: ProofOnly<List<Frame>> = proof_only([]),
}
  claim @run.size == @dropped + @held.size and (@dropped == 0 or @held.is_full())
  claim every i in 0..@held.size { @held.at(i) == @run[@dropped + i].levels }
  claim @evidence.witnesses == witnesses_in(@run)
  claim every format: Format {
    if @evidence.allows(format) { is_run_of(@run, format) }
  }
  claim every method { @capacity() == (old self).capacity() }

pub spec fn witnesses_in(run: [Frame]) -> [Levels] {
  run.map(frame => frame.levels).filter(levels => is_telling(levels))
}

// Every frame is well timed, and a valid character unless it's only one pulse.
pub spec fn is_run_of(run: [Frame], format: Format) -> Bool {
  every frame in run {
    frame.is_steady and (format.fits(frame.levels) or is_one_pulse(frame.levels))
  }
}

pub spec fn Trial.capacity(self) -> Int { @held.capacity() }

// It holds enough to fill an inbox of this capacity, so it never drops what that has room for.
pub fn Trial.new(capacity: Size) -> Trial {
  claim result.capacity() >= capacity and result.run == []

  Trial { held: Ring.new(max(capacity, least_held), 0) }
}

pub fn Trial.restart(edit self) {
  claim @evidence.count == 0 and @run == []

  @evidence = Evidence()
  @held.clear()
  @dropped = 0
  @run = proof_only([])
}

// Returns false if the frame is a bad one, which starts the count again.
pub fn Trial.observe(edit self, frame: Frame) -> Bool {
  claim result == (frame.is_steady and (old @evidence).admits(frame.levels))
  claim @run == if result { old @run + [frame] } else { [] }
  claim if result {
    @evidence.witnesses == old @evidence.witnesses
      or @evidence.witnesses == old @evidence.witnesses + [frame.levels]
  } else {
    @evidence.witnesses == []
  }

  if not frame.is_steady or not @evidence.admits(frame.levels) {
    @restart()
    return false
  }

  @evidence.add(frame.levels)
  if @held.is_full() {
    _ = @held.pop()
    @dropped += 1
  }

  @held.push(frame.levels)
  @run = proof_only(@run + [frame])
  true
}

// Hands over the characters that were held, now that their format is known.
pub fn Trial.deliver(edit self, format: Format, edit inbox: Inbox) {
  proved require inbox.capacity() <= @capacity()
  claim inbox.has_taken(old inbox, characters_in(old @run, format)) and @run == []
  claim inbox.decoded == old inbox.decoded + old @dropped + old @held.size

  inbox.count_lost(@dropped, proof_only(characters_in(@run[..@dropped], format)))
  spec counted = inbox
  for i in 0..@held.size {
    invariant inbox.has_taken(counted, characters_in(@run[@dropped..@dropped + i], format))

    inbox.offer(format.decode(@held.at(i)))
  }

  @restart()
}
