import ./wire { banner }

fn evidence_of(bytes: [u8], format: Format) -> Evidence {
  var evidence = Evidence()
  for byte in bytes { evidence.add(format.encode(byte)) }
  evidence
}

test "ordinary text gives its format away" {
  format = each(Format.all)
  expect evidence_of(banner, format).verdict(8)?.format == format
}

test "there's no verdict before enough characters" {
  expect evidence_of("login: ", :eight_none).verdict(8) is none
  expect evidence_of("login: a", :eight_none).verdict(8)?.format == :eight_none
}

test "a few characters over and over are never enough" {
  expect evidence_of(each("U", "ab", "abc").repeat(50), each(Format.all)).verdict(8) is none
}

test "ASCII that happens to have one parity waits for a character that settles it" {
  odd = "abdghkmnsuvy12478"
  expect evidence_of(odd, :eight_none).verdict(8) is none
  expect evidence_of(odd + "c", :eight_none).verdict(8)?.format == :eight_none
  expect evidence_of(odd + "c", :seven_odd).verdict(8)?.format == :seven_odd
  expect evidence_of(odd + "c", :eight_even).verdict(8)?.format == :eight_even
}

test "four different characters are enough if seven bits are expected" {
  format = each(Format.seven_even, Format.seven_odd)
  expect evidence_of("abcdabcd", format).verdict(8) is none
  expect evidence_of("abcdabcd", format).verdict(8, expects_seven_bits: true)?.format == format
  expect evidence_of("abcabcabc", format).verdict(8, expects_seven_bits: true) is none
}

test "a spike that reads as a character neither counts nor changes the verdict" {
  format = each(Format.all)
  var evidence = evidence_of(banner, format)
  count = evidence.count
  spike: Levels = each(0x3ff, 0x3fe, 0x3f0)
  expect evidence.admits(spike)
  evidence.add(spike)
  expect evidence.count == count and evidence.verdict(8)?.format == format
}

test "a break, or a frame with the other parity, isn't admitted" {
  evidence = evidence_of(banner, :eight_even)
  expect not evidence.admits(0) and not Evidence().admits(0)
  expect not evidence.admits(Format.eight_odd.encode('a'))
}

type Ascii = u8 where it < 128

test "ASCII is never given the wrong format" (text: List<Ascii>) {
  format = each(Format.all)
  verdict = evidence_of(text.map(byte => u8(byte)), format).verdict(4, each(false, true))?.format
  expect verdict is none or verdict == format
}
