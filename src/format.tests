// 'A' has two bits set, and 'C' has three.
expect Format.eight_none.encode('A') == 0b11_0100_0001
expect Format.seven_even.encode('A') == 0b11_0100_0001
expect Format.seven_even.encode('C') == 0b11_1100_0011
expect Format.seven_odd.encode('A') == 0b11_1100_0001
expect Format.eight_even.encode('A') == 0b10_0100_0001
expect Format.eight_odd.encode('A') == 0b11_0100_0001
expect Format.eight_odd.encode('C') == 0b10_0100_0011

test "each kind of damage is named" {
  expect Format.eight_none.decode(0b10_0100_0001) == :framing_error('A')
  expect Format.eight_odd.decode(0b01_0100_0001) == :framing_error('A')
  expect Format.seven_even.decode(0b11_1100_0001) == :parity_error('A')
  expect Format.eight_even.decode(0b11_0100_0001) == :parity_error('A')
  expect each(Format.all).decode(0) == :line_break
}

test "a ten-bit frame may be followed at once by a start bit" {
  expect Format.eight_none.decode(0b01_0100_0001) == :byte('A')
  expect Format.seven_even.decode(0b01_0100_0001) == :byte('A')
}

test "parity catches any one wrong data bit" (byte: u8) {
  format = each(Format.seven_even, Format.seven_odd, Format.eight_even, Format.eight_odd)
  for bit in 0..8 {
    expect format.decode(format.encode(byte) ^ (1 << bit)) is :parity_error(_)
  }
}
