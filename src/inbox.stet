// Holds a line's characters until the program takes them.
//
// Each character gets the next number, whether or not there's room for it. So a gap in the numbers
// says where characters were lost and how many, and reporting a loss takes no room.

must only panic explicitly

import ./format { Character }
import ./ring { Ring }

// The next character, or how many were lost at this point.
pub type Delivery = character(Character) | lost(Int)

type Entry { number: Int, character: Character }

pub type Inbox {
  entries: Ring<Entry>,
  pub readonly decoded: Int = 0,
  // How many of the decoded characters have been delivered, or reported as lost.
  pub readonly reported: Int = 0,
  // How many have been lost, including those that haven't been reported yet.
  pub readonly lost: Int = 0,
  // Every character that has been decoded, whether it was kept or lost.
  pub readonly log: ProofOnly<List<Character>> = proof_only([]),
}
  claim @log.size == @decoded
  claim 0 <= @reported <= @decoded and 0 <= @lost <= @decoded
  claim every i in 0..@entries.size { @reported <= @entries.at(i).number < @decoded }
  claim every i in 0..@entries.size { @entries.at(i).character == @log[@entries.at(i).number] }
  claim every i in 0..@entries.size {
    every j in 0..i { @entries.at(j).number < @entries.at(i).number }
  }

// How many characters are waiting.
pub spec fn Inbox.kept(self) -> Int { @entries.size }

pub spec fn Inbox.capacity(self) -> Int { @entries.capacity() }

// These characters have come since `before`, and nothing else has happened. As many were kept as
// there was room for, and the rest were counted as lost.
pub spec fn Inbox.has_taken(self, before: Inbox, characters: [Character]) -> Bool {
  fitting = min(characters.size, before.capacity() - before.kept())
  @log == before.log + characters
    and @kept() == before.kept() + fitting
    and @lost == before.lost + characters.size - fitting
    and @reported == before.reported
    and @capacity() == before.capacity()
}

// The characters that have come since `before`.
pub spec fn Inbox.since(self, before: Inbox) -> [Character] {
  @log[min(before.log.size, @log.size)..]
}

// The same as `has_taken`, of whichever characters have come.
pub spec fn Inbox.has_only_taken(self, before: Inbox) -> Bool { @has_taken(before, @since(before)) }

// This has been reported since `before`, and nothing else has happened.
pub spec fn Inbox.has_given(self, before: Inbox, delivery: Delivery?) -> Bool {
  @log == before.log
    and @lost == before.lost
    and @capacity() == before.capacity()
    and match delivery {
      some(:character(character)) => before.log.get(before.reported) == character
        and @reported == before.reported + 1
        and @kept() == before.kept() - 1
      some(:lost(count)) =>
        count > 0 and @reported == before.reported + count and @kept() == before.kept()
      none => @reported == @log.size and @kept() == 0 and identical(self, before)
    }
}

pub fn Inbox.new(capacity: Size) -> Inbox {
  require capacity > 0
  claim result.log == [] and result.capacity() == capacity

  Inbox { entries: Ring.new(capacity, Entry { number: 0, character: :line_break }) }
}

// Keeps a character, or counts it as lost if the inbox is full.
pub fn Inbox.offer(edit self, character: Character) {
  claim @has_taken(old self, [character])
  claim every i in 0..old @entries.size { @entries.at(i) == (old @entries).at(i) }
  claim if not old @entries.is_full() {
    @entries.at(old @entries.size) == Entry { number: old @decoded, character }
  }

  if @entries.is_full() { return @count_lost(1, proof_only([character])) }
  @entries.push(Entry { number: @decoded, character })
  @decoded += 1
  @log = proof_only(@log + [character])
}

// Counts characters that there was no room for.
pub fn Inbox.count_lost(edit self, count: Size, characters: ProofOnly<List<Character>>) {
  proved require characters.size == count
  claim @log == old @log + characters
  claim @decoded == old @decoded + count and @lost == old @lost + count
  claim @reported == old @reported and identical(@entries, old @entries)

  @decoded = @decoded.checked_add(count) else panic("a line has had 2^63 characters")
  @lost += count
  @log = proof_only(@log + characters)
}

pub fn Inbox.next(edit self) -> Delivery? {
  claim @has_given(old self, result)
  claim @decoded == old @decoded and @lost == old @lost
  claim match result {
    // The character is the one that's next by number, and only it leaves the inbox.
    some(:character(character)) => @reported == old @reported + 1
      and @entries.size == old @entries.size - 1
      and (old @entries).at(0) == Entry { number: old @reported, character }
      and every i in 0..@entries.size { @entries.at(i) == (old @entries).at(i + 1) }
    // By the type's claims, no character that was kept is among those that this passes over.
    some(:lost(count)) =>
      count > 0 and @reported == old @reported + count and identical(@entries, old @entries)
    none => @reported == @decoded and identical(self, old self)
  }

  next_kept = if @entries.size > 0 { @entries.at(0).number } else { @decoded }
  if next_kept > @reported {
    count = next_kept - @reported
    @reported = next_kept
    return :lost(count)
  }

  if @entries.size == 0 { return none }
  @reported += 1
  :character(@entries.pop().character)
}
