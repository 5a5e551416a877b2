// The levels of a floating input, which are pulses of random lengths, low first.

pub type Noise { state: Int, longest: Int, is_high: Bool = true, ticks_left: Int = 0 }

pub fn Noise.new(seed: Int, longest: Int) -> Noise { Noise { state: seed, longest } }

fn Noise.next_pulse(edit self) -> Int {
  @state = (@state * 1_103_515_245 + 12_345) % (1 << 31)
  1 + @state / 65_536 % @longest
}

pub fn Noise.next_level(edit self) -> Bool {
  if @ticks_left == 0 {
    @ticks_left = @next_pulse()
    @is_high = not @is_high
  }

  @ticks_left -= 1
  @is_high
}

test "a seed always gives the same pulses, so the tests that name one keep their inputs" {
  var noise = Noise(seed: 1, longest: 300)
  expect List.filled_by(4, _ => noise.next_pulse()) == [39, 59, 214, 116]
}
