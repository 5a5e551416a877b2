const timer_rate = 1_000_000

fn listing(speeds: [Int]) -> Shortlist { Shortlist(Format.all, speeds, timer_rate) }

test "a list of everything is the same however it's made" {
  expect Shortlist(Format.all.reversed(), none, timer_rate) == Shortlist.everything()
  expect Shortlist.everything().allows(each(0, 1, 31_250, 150_000), each(Format.all))
}

type Speed = Int where 1 <= it <= 24

test "order and repeats don't matter" (formats: List<Format>, few: List<Speed>) {
  speeds = few.map(speed => Int(speed))
  different = Set.of(speeds).keys().sorted()
  if formats.is_empty() {
    expect Shortlist(formats, speeds, timer_rate) fails :no_formats
  } else if speeds.is_empty() {
    expect Shortlist(formats, speeds, timer_rate) fails :no_speeds
  } else if different.size > 16 {
    expect Shortlist(formats, speeds, timer_rate) fails :too_many_speeds
  } else {
    list = Shortlist(formats, speeds, timer_rate)
    expect list.formats() == Format.all.filter(format => formats.has(format))
    expect list.speeds() is some(listed) and listed == different
  }
}

test "sixteen different speeds fit, however often they're repeated, and seventeen don't" {
  sixteen = List.filled_by(16, i => 1000 * (16 - i))
  expect listing(sixteen.repeat(3)).speeds() is some(listed) and listed == sixteen.reversed()
  expect listing(sixteen + [300]) fails :too_many_speeds
}

test "a bit has to last from 7 to 2^20 ticks" {
  expect listing([1, 142_857]) succeeds
  baud = each(0, -9600, 142_858, Int.max_value(), Int.min_value())
  expect listing([9600, baud]) fails :speed_out_of_range(rejected) and rejected == baud

  expect Shortlist(Format.all, [2], 2 << 20) succeeds
  expect Shortlist(Format.all, [2], (2 << 20) + 1) fails :speed_out_of_range(2)
  expect Shortlist(Format.all, [1000], 7000) succeeds
  expect Shortlist(Format.all, [1000], 6999) fails :speed_out_of_range(1000)
}

test "only a listed format is allowed, within 6% of a listed speed" {
  list = Shortlist([:seven_even], [9600, 300], timer_rate)
  expect list.allows(each(9024, 9600, 10_176, 282, 318), :seven_even)
  expect not list.allows(each(9023, 10_177, 281, 319), :seven_even)
  expect not list.allows(9600, :seven_odd)
}

test "a speed is named for the nearest listed one within 6%, and the lower on a tie" {
  list = listing([10_400, 9600])
  expect list.nearest(9999) == 9600 and list.nearest(10_000) == 9600
  expect list.nearest(10_001) == 10_400

  // This is nearer to 9600, but 6.04% from it.
  expect listing([9600, 10_800]).nearest(10_180) == 10_800
}
