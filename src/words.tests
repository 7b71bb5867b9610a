expect write([1, none, 0, 16]) == "A-@_@".bytes
expect write([0, 15, -1, -18]) == "?]^`@".bytes
expect write([Int.max_value(), Int.min_value()]) == "}~~~~~~~~~~~N|~~~~~~~~~~~^".bytes
expect write([Int.min_value(), Int.max_value()]) == "~~~~~~~~~~~~N}~~~~~~~~~~~^".bytes

test "a word reads back as the same samples" (samples: List<Int?>) {
  expect read(write(samples)) == samples
}

test "a word that's unfinished or has other characters is refused" {
  expect read(each("_", "A_", "_-A", "A>", "_>", "A\u{7f}?", "é?", "A A", "1")) is none
}

test "a sample beyond 64 bits is refused" {
  expect read(each("}~~~~~~~~~~~NA", "~~~~~~~~~~~~N@", "____________O", "_____________@")) is none
  expect read("_".repeat(1000) + "@") is none
}

test "needless digits don't change a sample" {
  expect read("a" + "_".repeat(each(0, 12, 1000)) + "?") == [1]
}
