import ./rows { Count }

// What's written for good lines with these numbers, whose bodies are a, b, c and so on.
fn output_for(numbers: [Count]) -> Text {
  var receiver = Receiver(), output = List<u8>()
  for at, number in numbers {
    output.append(receiver.receive(frames.write(number, [u8('a' + at)])))
  }

  output.utf8_lossy().lines().join("; ")
}

expect output_for([0, 1, 2]) == "a; b; c"
expect output_for([1, 3, 4, 9]) == "lost 1; a; lost 1; b; c; lost 4; d"
expect output_for([0, 0, 1, 1]) == "a; restart; b; c; restart; lost 1; d"

expect output_for([Int.max_value(), 0, Int.max_value()])
  == "lost 9223372036854775807; a; restart; b; lost 9223372036854775806; c"

test "only a repeat of the last good line is ignored, even after a damaged one" {
  var receiver = Receiver()
  (first, second) = (frames.write(0, "a"), frames.write(1, "b"))
  expect receiver.receive(first) == "a\n".bytes
  expect receiver.receive("") == []
  expect receiver.receive(frames.write(7, "rows 5")) fails :bad_block
  expect receiver.receive(first) == []
  expect receiver.receive(second) == "b\n".bytes
  expect receiver.receive(first) == "restart\na\n".bytes
  expect not receiver.has_lost_lines
}
