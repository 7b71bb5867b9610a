// What the command sends after a signal to stop, and when it gives the link up.
import random
import server/scenarios { start_command }
import ./harness {
  arguments, first_read, random_settings, stop_signals, with_endings, with_slow_link, with_tool,
}
import ./model

test "a signal to stop sends what's held, but not half a line" with scenarios {
  with_tool(() => {
    process = start_command("--sensors 2 --lead 1")
    process.type_text("0 1 2\n1 3 4\n2 5 6")
    expect process.wait_for_exit(1s) is none
    expect process.stdout() == ""

    (signal, exit_code) = each(stop_signals)
    process.signal(signal)
    expect process.wait_for_exit(1s) == exit_code
    expect process.stdout() == "quiet 0 1 1..3/2 2..4/2\n" and process.stderr() == ""
  })
}

test "after a signal, a link that takes nothing gets 30 seconds and no more" with scenarios {
  (delay, sent) = each((29.5s, "quiet 0 1 1..3/2 2..4/2\n"), (30.5s, ""))
  with_slow_link(1s + delay, () => {
    process = start_command("--sensors 2")
    process.type_text("0 1 2\n1 3 4\n")
    expect process.wait_for_exit(1s) is none

    process.signal(:term)
    expect process.wait_for_exit(29s) is none
    expect process.wait_for_exit(2s) == 143
    expect process.stdout() == sent
  })
}

// What the command writes.
type Mode = plain | packing | unpacking

// Returns the arguments and the input that write a random recording in this mode, and the output.
fn Mode.example(self, edit rng: random.Rng) -> (Text, Text, Text) {
  rows = model.long_recording(edit rng)[..200]
  settings = random_settings(edit rng)
  input = with_endings(rows.map(row => row.line()))
  expect input.size <= first_read

  plain = model.output(rows, settings)
  var packed = model.packed(plain, 50)
  while self is :unpacking and packed.sum(sent => sent.line.size + 1) > first_read {
    _ = packed.pop()
  }

  packed_text = with_endings(packed.map(sent => sent.line))
  match self {
    :plain => (arguments(settings), input, with_endings(plain))
    :packing => ("{arguments(settings)} --pack 50", input, packed_text)
    :unpacking => ("--unpack", packed_text, with_endings(packed.flat_map(sent => sent.plain)))
  }
}

test "whenever a signal comes, a link that never pauses for 30 s gets everything" with scenarios {
  var rng = random.new(each(1..=8))
  (options, input, output) = each(Mode.all).example(edit rng)
  pause = Duration.from_ms(if rng.below(2) == 0 { 29_900 } else { 1000 + rng.below(28_900) })
  gulp = output.size.ceil_div(3 + rng.below(6))
  (signal, exit_code) = stop_signals[rng.below(3)]
  delay = Duration.from_ms(500 + rng.below(2 * pause.ms()))
  with_slow_link(pause, gulp, () => {
    process = start_command(options)
    process.type_text(input)
    expect process.wait_for_exit(delay) is none

    process.signal(signal)
    expect process.wait_for_exit(5m) == exit_code
    expect process.stdout() == output and process.stderr() == ""
  })
}

test "a link that dies is given up 30 s after its last byte or the signal" with scenarios {
  var rng = random.new(1)
  (options, input, output) = each(Mode.all).example(edit rng)

  // The link takes 10 bytes at each of 20, 40 and 60 s.
  (signal_at, end_at) = each((1s, 90s), (50s, 90s), (70s, 100s), (1h, 1h + 30s))
  with_slow_link(20s, gulp: 10, most: 30, () => {
    process = start_command(options)
    process.type_text(input)
    expect process.wait_for_exit(signal_at) is none

    process.signal(:term)
    expect process.wait_for_exit(end_at - signal_at - 100ms) is none
    expect process.wait_for_exit(600ms) == 143
    expect process.stdout() == output[..30]
    expect process.stderr() == "keep-the-shaking: output was lost: the link took nothing for 30s\n"
  })
}

test "a second signal only cuts the sending short if it's Ctrl-C" with scenarios {
  (signal, exit_code) = each(stop_signals)
  with_slow_link(20s, gulp: 10, () => {
    process = start_command("--sensors 2")
    process.type_text("0 1 2\n1 3 4\n")
    for _ in 0..2 {
      expect process.wait_for_exit(1s) is none
      process.signal(signal)
    }

    expect process.wait_for_exit(1m) == exit_code
    expect process.stdout() == if signal is :int { "" } else { "quiet 0 1 1..3/2 2..4/2\n" }
  })
}
