import ./lines { has_line }

type Delay = Int where 1 <= it <= 600
type Which = first | last
type Step = set(Which, Delay) | cancel(Which) | wait(Delay)

fn line_of(which: Which) -> Line {
  if which is :first { 0 } else { 15 }
}

test "the wheel agrees with plain countdowns, even as the time wraps" (steps: List<Step>) {
  var alarms = Alarms(), now = u64.max_value() - 300, countdowns = [0; 16]
  for step in steps {
    match step {
      :set(which, delay) => {
        alarms.set(line_of(which), now +% u64(delay))
        countdowns[line_of(which)] = delay
      }
      :cancel(which) => {
        alarms.cancel(line_of(which))
        countdowns[line_of(which)] = 0
      }
      :wait(ticks) => for _ in 0..ticks {
        now +%= 1
        due = alarms.take_due(now)
        for line, edit countdown in countdowns {
          expect has_line(due, line) == (countdown == 1)
          countdown = max(countdown - 1, 0)
        }
      }
    }
  }
}
