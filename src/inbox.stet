// Holds a line's characters until the program takes them.
//
// Each character gets the next number, whether or not there's room for it. So a gap in the numbers
// says where characters were lost and how many, and reporting a loss takes no room.

must only panic explicitly

import ./format { Character }
import ./ring { Ring }

// The next character, or how many were lost at this point.
pub type Delivery = character(Character) | lost(Int)

type Entry { number: Int, character: Character }

pub type Inbox {
  entries: Ring<Entry>,
  pub readonly decoded: Int = 0,
  // How many of the decoded characters have been delivered, or reported as lost.
  pub readonly reported: Int = 0,
  // How many have been lost, including those that haven't been reported yet.
  pub readonly lost: Int = 0,
}
  claim 0 <= @reported <= @decoded and 0 <= @lost <= @decoded
  claim every i in 0..@entries.size { @reported <= @entries.at(i).number < @decoded }
  claim every i in 0..@entries.size {
    every j in 0..i { @entries.at(j).number < @entries.at(i).number }
  }

pub fn Inbox.new(capacity: Size) -> Inbox {
  require capacity > 0

  Inbox { entries: Ring.new(capacity, Entry { number: 0, character: :line_break }) }
}

// Keeps a character, or counts it as lost if the inbox is full.
pub fn Inbox.offer(edit self, character: Character) {
  claim @decoded == old @decoded + 1 and @reported == old @reported
  claim @lost == old @lost + Int(old @entries.is_full())
  claim @entries.size == old @entries.size + Int(not old @entries.is_full())
  claim every i in 0..old @entries.size { @entries.at(i) == (old @entries).at(i) }
  claim if not old @entries.is_full() {
    @entries.at(old @entries.size) == Entry { number: old @decoded, character }
  }

  if @entries.is_full() { return @count_lost(1) }
  @entries.push(Entry { number: @decoded, character })
  @decoded += 1
}

// Counts characters that there was no room for.
pub fn Inbox.count_lost(edit self, count: Size) {
  claim @decoded == old @decoded + count and @lost == old @lost + count
  claim @reported == old @reported and identical(@entries, old @entries)

  @decoded = @decoded.checked_add(count) else panic("a line has had 2^63 characters")
  @lost += count
}

pub fn Inbox.next(edit self) -> Delivery? {
  claim @decoded == old @decoded and @lost == old @lost
  claim match result {
    // The character is the one that's next by number, and only it leaves the inbox.
    some(:character(character)) => @reported == old @reported + 1
      and @entries.size == old @entries.size - 1
      and (old @entries).at(0) == Entry { number: old @reported, character }
      and every i in 0..@entries.size { @entries.at(i) == (old @entries).at(i + 1) }
    // By the type's claims, no character that was kept is among those that this passes over.
    some(:lost(count)) =>
      count > 0 and @reported == old @reported + count and identical(@entries, old @entries)
    none => @reported == @decoded and identical(self, old self)
  }

  next_kept = if @entries.size > 0 { @entries.at(0).number } else { @decoded }
  if next_kept > @reported {
    count = next_kept - @reported
    @reported = next_kept
    return :lost(count)
  }

  if @entries.size == 0 { return none }
  @reported += 1
  :character(@entries.pop().character)
}
