// These tests run the real main on a simulated machine.
import random
import server/scenarios { CommandResult, becomes_true, run_command, start_command }
import ./harness {
  arguments, first_read, random_settings, stop_signals, with_endings, with_slow_link, with_tool,
}
import ./model
import ./pack { packed_onset }

test "reads a file or standard input" with scenarios {
  with_tool(() => {
    expected = CommandResult { stdout: "quiet 0 1 1..3/2 2..2/1\n" }
    expect run_command("--sensors 2 in") == expected
    expect run_command("--sensors 2", input: "# post 4\n0 1 2\n\n1 3 -\n") == expected
    expect run_command("--sensors 2 -", input: "") == CommandResult {}
  })
}

test "one time far in the future doesn't cost the rows after it" with scenarios {
  with_tool(() => {
    expect run_command("--sensors 1 --agree 1", input: "1 5\n9000 6\n3 7\n4 8\n").stdout.lines()
      == [
        "quiet 1 1 5..5/1",
        "gap 2 8999",
        "quiet 9000 9000 6..6/1",
        "rewind 9000 3",
        "quiet 3 4 7..8/2",
      ]
  })
}

test "every option has the effect that it has in the model" with scenarios {
  var rng = random.new(each(1..=12))
  rows = model.long_recording(edit rng)
  settings = random_settings(edit rng)
  input = with_endings(rows.map(row => row.line()))
  expected = with_endings(model.output(rows, settings))
  with_tool(() => {
    expect run_command(arguments(settings), input: input) == CommandResult { stdout: expected }
    scenarios.write_file("long", input)
    expect run_command("{arguments(settings)} long") == CommandResult { stdout: expected }
  })
}

test "a summary can be longer than the default" with scenarios {
  input = with_endings(List.filled_by(2501, time => "{time} 1 2"))
  with_tool(() => {
    expect run_command("--sensors 2 --summary 2500", input: input).stdout.lines()
      == ["quiet 0 2499 1..1/2500 2..2/2500", "quiet 2500 2500 1..1/1 2..2/1"]
  })
}

test "a missing file is reported" with scenarios {
  with_tool(() => {
    expect run_command("--sensors 2 x")
      == CommandResult { exit_code: 2, stderr: "keep-the-shaking: \"x\": no such file or folder\n" }
  })
}

test "standard input doesn't stand in for a missing file" with scenarios {
  stderr = "keep-the-shaking: \"absent.txt\": no such file or folder\n"
  with_tool(() => {
    expect run_command("--sensors 2 absent.txt", input: "0 1 2\n")
      == CommandResult { exit_code: 2, stderr }
  })
}

test "output doesn't wait for more input" with scenarios {
  with_tool(() => {
    process = start_command("--sensors 2 --summary 1 --lead 0")
    process.type_text("0 1 2\n1 3")
    expect becomes_true(1s, () => process.stdout() == "quiet 0 0 1..1/1 2..2/1\n")
  })
}

test "a signal to stop sends what's held, but not half a line" with scenarios {
  with_tool(() => {
    process = start_command("--sensors 2 --lead 1")
    process.type_text("0 1 2\n1 3 4\n2 5 6")
    expect process.wait_for_exit(1s) is none
    expect process.stdout() == ""

    (signal, exit_code) = each(stop_signals)
    process.signal(signal)
    expect process.wait_for_exit(1s) == exit_code
    expect process.stdout() == "quiet 0 1 1..3/2 2..4/2\n" and process.stderr() == ""
  })
}

test "a link that goes away is reported, even if the input goes on" with scenarios {
  with_tool(() => {
    process = start_command(each("--sensors 2 in", "--sensors 2 --summary 1 --lead 0"))
    process.close_output()
    process.type_text("0 1 2\n")
    expect process.wait_for_exit(1m) == 3
    expect process.stderr().starts_with("keep-the-shaking: output was lost: ")
  })
}

test "without a signal, a link that's down for a day loses nothing" with scenarios {
  with_slow_link(24h, () => {
    process = start_command("--sensors 2", piped_input: "0 1 2\n1 3 4\n".bytes)
    expect process.wait_for_exit(25h) == 0
    expect process.stdout() == "quiet 0 1 1..3/2 2..4/2\n"
  })
}

test "after a signal, a link that takes nothing gets 30 seconds and no more" with scenarios {
  (delay, sent) = each((29.5s, "quiet 0 1 1..3/2 2..4/2\n"), (30.5s, ""))
  with_slow_link(1s + delay, () => {
    process = start_command("--sensors 2")
    process.type_text("0 1 2\n1 3 4\n")
    expect process.wait_for_exit(1s) is none

    process.signal(:term)
    expect process.wait_for_exit(29s) is none
    expect process.wait_for_exit(2s) == 143
    expect process.stdout() == sent
  })
}

// What the command writes.
type Mode = plain | packing | unpacking

// Returns the arguments and the input that write a random recording in this mode, and the output.
fn Mode.example(self, edit rng: random.Rng) -> (Text, Text, Text) {
  rows = model.long_recording(edit rng)[..200]
  settings = random_settings(edit rng)
  input = with_endings(rows.map(row => row.line()))
  expect input.size <= first_read

  plain = model.output(rows, settings)
  var packed = model.packed(plain, 50)
  while self is :unpacking and packed.sum(sent => sent.line.size + 1) > first_read {
    _ = packed.pop()
  }

  packed_text = with_endings(packed.map(sent => sent.line))
  match self {
    :plain => (arguments(settings), input, with_endings(plain))
    :packing => ("{arguments(settings)} --pack 50", input, packed_text)
    :unpacking => ("--unpack", packed_text, with_endings(packed.flat_map(sent => sent.plain)))
  }
}

test "whenever a signal comes, a link that never pauses for 30 s gets everything" with scenarios {
  var rng = random.new(each(1..=8))
  (options, input, output) = each(Mode.all).example(edit rng)
  pause = Duration.from_ms(if rng.below(2) == 0 { 29_900 } else { 1000 + rng.below(28_900) })
  gulp = output.size.ceil_div(3 + rng.below(6))
  (signal, exit_code) = stop_signals[rng.below(3)]
  delay = Duration.from_ms(500 + rng.below(2 * pause.ms()))
  with_slow_link(pause, gulp, () => {
    process = start_command(options)
    process.type_text(input)
    expect process.wait_for_exit(delay) is none

    process.signal(signal)
    expect process.wait_for_exit(5m) == exit_code
    expect process.stdout() == output and process.stderr() == ""
  })
}

test "a link that dies is given up 30 s after its last byte or the signal" with scenarios {
  var rng = random.new(1)
  (options, input, output) = each(Mode.all).example(edit rng)

  // The link takes 10 bytes at each of 20, 40 and 60 s.
  (signal_at, end_at) = each((1s, 90s), (50s, 90s), (70s, 100s), (1h, 1h + 30s))
  with_slow_link(20s, gulp: 10, most: 30, () => {
    process = start_command(options)
    process.type_text(input)
    expect process.wait_for_exit(signal_at) is none

    process.signal(:term)
    expect process.wait_for_exit(end_at - signal_at - 100ms) is none
    expect process.wait_for_exit(600ms) == 143
    expect process.stdout() == output[..30]
    expect process.stderr() == "keep-the-shaking: output was lost: the link took nothing for 30s\n"
  })
}

test "a second signal only cuts the sending short if it's Ctrl-C" with scenarios {
  (signal, exit_code) = each(stop_signals)
  with_slow_link(20s, gulp: 10, () => {
    process = start_command("--sensors 2")
    process.type_text("0 1 2\n1 3 4\n")
    for _ in 0..2 {
      expect process.wait_for_exit(1s) is none
      process.signal(signal)
    }

    expect process.wait_for_exit(1m) == exit_code
    expect process.stdout() == if signal is :int { "" } else { "quiet 0 1 1..3/2 2..4/2\n" }
  })
}

test "--unpack reports lost output" with scenarios {
  with_tool(() => {
    process = start_command("--unpack")
    process.close_output()
    process.type_text(packed_onset)
    expect process.wait_for_exit(1m) == 3
    expect process.stderr().starts_with("keep-the-shaking: output was lost: ")
  })
}
