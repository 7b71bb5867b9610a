const good = "4 rows 10 f^? _I? 0f9c9b2a"

expect write(4, "rows 10 f^? _I?") == good.bytes
expect read(good) == Frame { number: 4, plain: copy "10 -500 160\n11 -500 160\n".bytes }
expect read("4 rows 10 f^? _I? 0F9C9B2A") fails :wrong_check
expect read("4 rows 10 f^? _I? f9c9b2a") fails :wrong_check
expect read("1 rows 7 A_ 381f75b3") fails :bad_block

test "any number reads back" (number: Count) {
  expect read(write(number, "settled 1")).number == number
}

test "a right check doesn't make up for a bad number or a missing body" {
  checked = each("0", "0 ", " x", "+1 x", "-0 x", "1x y", "9223372036854775808 x", "\u{feff}0 x")
  expect read("{checked} {check_of(checked)}") fails :bad_form
}

test "a line is damaged if any one byte is changed, lost or added" {
  for at in 0..good.size {
    (before, after) = (good.bytes[..at], good.bytes[at + 1..])
    expect read(before + after) fails _
    expect read(before) fails _
    for code in 0..256 {
      byte = u8(code)
      if byte != good[at] { expect read(before + [byte] + after) fails _ }
      expect read(before + [byte, good[at]] + after) fails _
    }
  }
}
