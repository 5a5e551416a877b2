// A queue of fixed capacity, which allocates only when it's made.

must only panic explicitly

pub type Ring<T: Plain + Copy> { slots: List<T>, start: Size, pub readonly size: Size }
  where start < slots.size and size <= slots.size

// The blank only fills the slots that aren't in use.
pub fn Ring.new(capacity: Size, blank: T) -> Ring<T> {
  require capacity > 0
  claim result.size == 0 and result.capacity() == capacity

  Ring { slots: List.filled(capacity, blank), start: 0, size: 0 }
}

pub fn Ring.capacity(self) -> Size { @slots.size }

pub fn Ring.is_full(self) -> Bool { @size == @slots.size }

// Returns an item by its position, where 0 is the oldest.
pub fn Ring.at(self, position: Int) -> T {
  require 0 <= position < @size

  @slots[@slot_of(position)]
}

// All of the items, oldest first.
pub spec fn Ring.items(self) -> [T] {
  claim result.size == @size
  claim every i in 0..@size { identical(result[i], @at(i)) }

  range_list(0, @size).map(i => @at(i))
}

pub fn Ring.push(edit self, item: T) {
  require not @is_full()
  claim @size == old @size + 1 and @capacity() == old @capacity()
  claim identical(@at(old @size), item)
  claim every i in 0..old @size { identical(@at(i), (old self).at(i)) }
  claim identical(@items(), (old self).items() + [item])

  @slots[@slot_of(@size)] = item
  @size += 1
}

// Removes the oldest item.
pub fn Ring.pop(edit self) -> T {
  require @size > 0
  claim @size == old @size - 1 and @capacity() == old @capacity()
  claim identical(result, (old self).at(0))
  claim every i in 0..@size { identical(@at(i), (old self).at(i + 1)) }
  claim identical(@items(), (old self).items()[1..])

  item = @slots[@start]
  @start = if @start + 1 < @slots.size { @start + 1 } else { 0 }
  @size -= 1
  item
}

pub fn Ring.clear(edit self) { @size = 0 }

fn Ring.slot_of(self, position: Size) -> Size {
  require position < @slots.size

  slot = @start + position
  if slot < @slots.size { slot } else { slot - @slots.size }
}
