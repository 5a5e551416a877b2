// The characters that have framed correctly, without a break, at a speed that's being tried.
// They're held until the speed is adopted, so that a console's first words aren't lost.

must only panic explicitly

import ./evidence { Evidence }
import ./format { Format, Levels }
import ./inbox { Inbox }
import ./receiver { Frame }
import ./ring { Ring }

// A small inbox is given the oldest of this many, as it would be if it were filled as they came.
const least_held = 64

pub type Trial {
  pub readonly evidence: Evidence = Evidence(),
  held: Ring<Levels>,
  // How many older characters had to make room.
  dropped: Size = 0,
}

// It holds enough to fill an inbox of this capacity, so it never drops what that has room for.
pub fn Trial.new(capacity: Size) -> Trial { Trial { held: Ring.new(max(capacity, least_held), 0) } }

pub fn Trial.restart(edit self) {
  claim @evidence.count == 0

  @evidence = Evidence()
  @held.clear()
  @dropped = 0
}

// Returns false if the frame is a bad one, which starts the count again.
pub fn Trial.observe(edit self, frame: Frame) -> Bool {
  claim result == (frame.is_steady and (old @evidence).admits(frame.levels))
  claim if result {
    @evidence.witnesses == old @evidence.witnesses
      or @evidence.witnesses == old @evidence.witnesses + [frame.levels]
  } else {
    @evidence.witnesses == []
  }

  if not frame.is_steady or not @evidence.admits(frame.levels) {
    @restart()
    return false
  }

  @evidence.add(frame.levels)
  if @held.is_full() {
    _ = @held.pop()
    @dropped += 1
  }

  @held.push(frame.levels)
  true
}

// Hands over the characters that were held, now that their format is known.
pub fn Trial.deliver(edit self, format: Format, edit inbox: Inbox) {
  claim inbox.decoded == old inbox.decoded + old @dropped + old @held.size

  inbox.count_lost(@dropped)
  for i in 0..@held.size { inbox.offer(format.decode(@held.at(i))) }

  @restart()
}
