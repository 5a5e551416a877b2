test "a loss is reported where it happened" {
  var inbox = Inbox.new(2)
  for byte in "abcd".bytes { inbox.offer(:byte(byte)) }
  expect inbox.next() == :character(:byte('a'))
  inbox.offer(:byte('e'))
  inbox.offer(:byte('f'))

  expect inbox.next() == :character(:byte('b'))
  expect inbox.next() == :lost(2)
  expect inbox.next() == :character(:byte('e'))
  expect inbox.next() == :lost(1)
  expect inbox.next() is none
  expect inbox.lost == 3
}

type Step = offer(Character) | next

test "an inbox agrees with a list that marks each loss" (steps: List<Step>) {
  var inbox = Inbox.new(3), model = List<Character?>()
  for step in steps {
    match step {
      :offer(character) => {
        inbox.offer(character)
        model.push(if model.count(kept => kept is not none) < 3 { some(character) } else { none })
      }
      :next => {
        gap = model.find_where(kept => kept is not none) else model.size
        if gap > 0 {
          expect inbox.next() == :lost(gap)
          model.remove_range(0, gap)
        } else if model.is_empty() {
          expect inbox.next() is none
        } else {
          expect inbox.next() == :character(model.remove(0) else panic("the gap is empty"))
        }
      }
    }
  }
}
