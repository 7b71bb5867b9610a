// These tests run the real main on a simulated machine.
import random
import server/scenarios { CommandResult, becomes_true, run_command, start_command }
import ./harness {
  arguments, first_read, random_settings, stop_signals, with_endings, with_slow_link, with_tool,
}
import ./model
import ./pack { packed_onset }

test "reads a file or standard input" with scenarios {
  with_tool(() => {
    expected = CommandResult { stdout: "quiet 0 1 1..3/2 2..2/1\n" }
    expect run_command("--sensors 2 in") == expected
    expect run_command("--sensors 2", input: "# post 4\n0 1 2\n\n1 3 -\n") == expected
    expect run_command("--sensors 2 -", input: "") == CommandResult {}
  })
}

test "one time far in the future doesn't cost the rows after it" with scenarios {
  with_tool(() => {
    expect run_command("--sensors 1 --agree 1", input: "1 5\n9000 6\n3 7\n4 8\n").stdout.lines()
      == [
        "quiet 1 1 5..5/1",
        "gap 2 8999",
        "quiet 9000 9000 6..6/1",
        "rewind 9000 3",
        "quiet 3 4 7..8/2",
      ]
  })
}

test "rises agree if they're at most --within apart" with scenarios {
  input = """
    0 0 0
    1 0 0
    2 0 0
    3 0 0
    4 50 0
    5 50 0
    6 50 0
    7 50 60
    8 50 60
    9 50 60
    10 50 60

    """
  stdout = """
    quiet 0 2 0..0/3 0..0/3
    event 7 sensors 1 2
    3 0 0
    4 50 0
    5 50 0
    6 50 0
    7 50 60
    8 50 60
    settled 9
    quiet 9 10 50..50/2 60..60/2

    """
  options = "--sensors 2 --short 1 --long 3 --lead 4 --tail 1"
  with_tool(() => {
    expect run_command("{options} --within 3", input: input) == CommandResult { stdout }
    expect run_command("{options} --within 2", input: input)
      == CommandResult { stdout: "quiet 0 10 0..50/11 0..60/11\n" }
  })
}

test "a rise counts from its latest vote, though its sensor has gone silent" with scenarios {
  input = """
    0 0 0 0
    1 0 0 0
    2 0 0 0
    3 0 0 50
    4 0 0 -50
    5 0 0 50
    6 70 0 -
    7 70 90 -
    8 70 90 -

    """
  stdout = """
    0 quiet 0 4 0..0/5 0..0/5 -50..50/5 adeb2100
    1 event 7 sensors 1 2 3 d8c9a346
    2 rows 5 ?kC ?? cB- e72b4363
    3 rows 7 kC sD - 4abb712d
    4 settled 8 c7ba023f
    5 quiet 8 8 70..70/1 90..90/1 - 2f01f913

    """
  options = "--sensors 3 --agree 3 --short 1 --long 3 --lead 2 --tail 0 --within 2 --pack 2"
  with_tool(() => {
    expect run_command(options, input: input) == CommandResult { stdout }
  })
}

test "--agree 3 takes three different sensors" with scenarios {
  two_sensors = """
    0 0 0 0
    1 0 0 0
    2 0 0 0
    3 50 0 0
    4 0 0 0
    5 0 0 0
    6 50 0 0
    7 50 60 0
    8 50 60 0

    """
  stdout = """
    quiet 0 7 0..50/8 0..60/8 0..0/8
    event 9 sensors 1 2 3
    8 50 60 0
    9 50 60 70
    settled 10
    quiet 10 10 50..50/1 60..60/1 70..70/1

    """
  options = "--sensors 3 --agree 3 --short 1 --long 3 --lead 1 --tail 0 --within 5"
  with_tool(() => {
    expect run_command(options, input: two_sensors)
      == CommandResult { stdout: "quiet 0 8 0..50/9 0..60/9 0..0/9\n" }
    expect run_command(options, input: two_sensors + "9 50 60 70\n10 50 60 70\n")
      == CommandResult { stdout }
  })
}

test "a gap uses up --within" with scenarios {
  input = """
    0 0 0 0
    1 0 0 0
    2 0 0 0
    3 50 0 0
    7 50 0 0
    8 50 60 0
    11 50 60 0
    12 50 60 70
    13 50 60 70

    """
  stdout = """
    quiet 0 3 0..50/4 0..0/4 0..0/4
    gap 4 6
    quiet 7 7 50..50/1 0..0/1 0..0/1
    event 12 sensors 2 3
    8 50 60 0
    gap 9 10
    11 50 60 0
    12 50 60 70
    settled 13
    quiet 13 13 50..50/1 60..60/1 70..70/1

    """
  options = "--sensors 3 --short 1 --long 3 --lead 2 --tail 0 --within 4"
  with_tool(() => {
    expect run_command(options, input: input) == CommandResult { stdout }
  })
}

test "a vote doesn't count across a rewind" with scenarios {
  input = """
    0 0 0 0
    1 0 0 0
    2 0 0 0
    3 50 0 0
    3 50 0 0
    4 50 60 0
    5 50 60 0
    6 50 60 70
    7 50 60 70

    """
  stdout = """
    quiet 0 3 0..50/4 0..0/4 0..0/4
    rewind 3 3
    quiet 3 4 50..50/2 0..60/2 0..0/2
    event 6 sensors 2 3
    5 50 60 0
    6 50 60 70
    settled 7
    quiet 7 7 50..50/1 60..60/1 70..70/1

    """
  options = "--sensors 3 --short 1 --long 3 --lead 1 --tail 0 --within 100"
  with_tool(() => {
    expect run_command(options, input: input) == CommandResult { stdout }
  })
}

test "a sensor whose samples are more than --short apart never votes" with scenarios {
  input = "0 0 0\n1 1 -\n2 0 1\n3 1 -\n4 500 900\n5 -500 -\n6 500 -900\n"
  with_tool(() => {
    expect run_command("--sensors 2 --short 1 --long 2 --lead 0 --tail 0 --within 5", input: input)
      == CommandResult { stdout: "quiet 0 6 -500..500/7 -900..900/4\n" }
  })
}

const endless_span = "--sensors 3 --short 1 --long 3 --lead 0 --tail 2 --within 9223372036854775807"

test "a vote doesn't count across an event, however long --within is" with scenarios {
  input = """
    0 0 0 0
    1 1 1 1
    2 0 0 0
    3 50 1 1
    4 51 60 0
    5 0 61 1
    6 1 60 0
    7 0 61 70
    8 1 60 71
    9 0 0 70
    10 1 1 71

    """
  stdout = """
    quiet 0 3 0..50/4 0..1/4 0..1/4
    event 4 sensors 1 2
    4 51 60 0
    5 0 61 1
    6 1 60 0
    settled 7
    quiet 7 8 0..1/2 60..61/2 70..71/2
    event 9 sensors 2 3
    9 0 0 70
    10 1 1 71

    """
  with_tool(() => {
    expect run_command(endless_span, input: input) == CommandResult { stdout }
  })
}

test "while the other sensors are stuck, each one's vote keeps an event going" with scenarios {
  calm = "0 0 0 0\n1 0 0 0\n2 0 0 0\n3 50 0 0\n"
  copied = "4 50 60 0\n5 0 60 0\n6 0 60 0\n7 0 60 70\n8 0 60 70\n9 0 0 70\n10 0 0 70\n"
  stdout = "quiet 0 3 0..50/4 0..0/4 0..0/4\nevent 4 sensors 1 2\n{copied}"
  with_tool(() => {
    expect run_command(endless_span, input: calm + copied) == CommandResult { stdout }
  })
}

test "every option has the effect that it has in the model" with scenarios {
  var rng = random.new(each(1..=12))
  rows = model.long_recording(edit rng)
  settings = random_settings(edit rng)
  input = with_endings(rows.map(row => row.line()))
  expected = with_endings(model.output(rows, settings))
  with_tool(() => {
    expect run_command(arguments(settings), input: input) == CommandResult { stdout: expected }
    scenarios.write_file("long", input)
    expect run_command("{arguments(settings)} long") == CommandResult { stdout: expected }
  })
}

test "a summary can be longer than the default" with scenarios {
  input = with_endings(List.filled_by(2501, time => "{time} 1 2"))
  with_tool(() => {
    expect run_command("--sensors 2 --summary 2500", input: input).stdout.lines()
      == ["quiet 0 2499 1..1/2500 2..2/2500", "quiet 2500 2500 1..1/1 2..2/1"]
  })
}

test "a missing file is reported" with scenarios {
  with_tool(() => {
    expect run_command("--sensors 2 x")
      == CommandResult { exit_code: 2, stderr: "keep-the-shaking: \"x\": no such file or folder\n" }
  })
}

test "standard input doesn't stand in for a missing file" with scenarios {
  stderr = "keep-the-shaking: \"absent.txt\": no such file or folder\n"
  with_tool(() => {
    expect run_command("--sensors 2 absent.txt", input: "0 1 2\n")
      == CommandResult { exit_code: 2, stderr }
  })
}

test "output doesn't wait for more input" with scenarios {
  with_tool(() => {
    process = start_command("--sensors 2 --summary 1 --lead 0")
    process.type_text("0 1 2\n1 3")
    expect becomes_true(1s, () => process.stdout() == "quiet 0 0 1..1/1 2..2/1\n")
  })
}

test "a signal to stop sends what's held, but not half a line" with scenarios {
  with_tool(() => {
    process = start_command("--sensors 2 --lead 1")
    process.type_text("0 1 2\n1 3 4\n2 5 6")
    expect process.wait_for_exit(1s) is none
    expect process.stdout() == ""

    (signal, exit_code) = each(stop_signals)
    process.signal(signal)
    expect process.wait_for_exit(1s) == exit_code
    expect process.stdout() == "quiet 0 1 1..3/2 2..4/2\n" and process.stderr() == ""
  })
}

test "a link that goes away is reported, even if the input goes on" with scenarios {
  with_tool(() => {
    process = start_command(each("--sensors 2 in", "--sensors 2 --summary 1 --lead 0"))
    process.close_output()
    process.type_text("0 1 2\n")
    expect process.wait_for_exit(1m) == 3
    expect process.stderr().starts_with("keep-the-shaking: output was lost: ")
  })
}

test "without a signal, a link that's down for a day loses nothing" with scenarios {
  with_slow_link(24h, () => {
    process = start_command("--sensors 2", piped_input: "0 1 2\n1 3 4\n".bytes)
    expect process.wait_for_exit(25h) == 0
    expect process.stdout() == "quiet 0 1 1..3/2 2..4/2\n"
  })
}

test "after a signal, a link that takes nothing gets 30 seconds and no more" with scenarios {
  (delay, sent) = each((29.5s, "quiet 0 1 1..3/2 2..4/2\n"), (30.5s, ""))
  with_slow_link(1s + delay, () => {
    process = start_command("--sensors 2")
    process.type_text("0 1 2\n1 3 4\n")
    expect process.wait_for_exit(1s) is none

    process.signal(:term)
    expect process.wait_for_exit(29s) is none
    expect process.wait_for_exit(2s) == 143
    expect process.stdout() == sent
  })
}

// What the command writes.
type Mode = plain | packing | unpacking

// Returns the arguments and the input that write a random recording in this mode, and the output.
fn Mode.example(self, edit rng: random.Rng) -> (Text, Text, Text) {
  rows = model.long_recording(edit rng)[..200]
  settings = random_settings(edit rng)
  input = with_endings(rows.map(row => row.line()))
  expect input.size <= first_read

  plain = model.output(rows, settings)
  var packed = model.packed(plain, 50)
  while self is :unpacking and packed.sum(sent => sent.line.size + 1) > first_read {
    _ = packed.pop()
  }

  packed_text = with_endings(packed.map(sent => sent.line))
  match self {
    :plain => (arguments(settings), input, with_endings(plain))
    :packing => ("{arguments(settings)} --pack 50", input, packed_text)
    :unpacking => ("--unpack", packed_text, with_endings(packed.flat_map(sent => sent.plain)))
  }
}

test "whenever a signal comes, a link that never pauses for 30 s gets everything" with scenarios {
  var rng = random.new(each(1..=8))
  (options, input, output) = each(Mode.all).example(edit rng)
  pause = Duration.from_ms(if rng.below(2) == 0 { 29_900 } else { 1000 + rng.below(28_900) })
  gulp = output.size.ceil_div(3 + rng.below(6))
  (signal, exit_code) = stop_signals[rng.below(3)]
  delay = Duration.from_ms(500 + rng.below(2 * pause.ms()))
  with_slow_link(pause, gulp, () => {
    process = start_command(options)
    process.type_text(input)
    expect process.wait_for_exit(delay) is none

    process.signal(signal)
    expect process.wait_for_exit(5m) == exit_code
    expect process.stdout() == output and process.stderr() == ""
  })
}

test "a link that dies is given up 30 s after its last byte or the signal" with scenarios {
  var rng = random.new(1)
  (options, input, output) = each(Mode.all).example(edit rng)

  // The link takes 10 bytes at each of 20, 40 and 60 s.
  (signal_at, end_at) = each((1s, 90s), (50s, 90s), (70s, 100s), (1h, 1h + 30s))
  with_slow_link(20s, gulp: 10, most: 30, () => {
    process = start_command(options)
    process.type_text(input)
    expect process.wait_for_exit(signal_at) is none

    process.signal(:term)
    expect process.wait_for_exit(end_at - signal_at - 100ms) is none
    expect process.wait_for_exit(600ms) == 143
    expect process.stdout() == output[..30]
    expect process.stderr() == "keep-the-shaking: output was lost: the link took nothing for 30s\n"
  })
}

test "a second signal only cuts the sending short if it's Ctrl-C" with scenarios {
  (signal, exit_code) = each(stop_signals)
  with_slow_link(20s, gulp: 10, () => {
    process = start_command("--sensors 2")
    process.type_text("0 1 2\n1 3 4\n")
    for _ in 0..2 {
      expect process.wait_for_exit(1s) is none
      process.signal(signal)
    }

    expect process.wait_for_exit(1m) == exit_code
    expect process.stdout() == if signal is :int { "" } else { "quiet 0 1 1..3/2 2..4/2\n" }
  })
}

test "--unpack reports lost output" with scenarios {
  with_tool(() => {
    process = start_command("--unpack")
    process.close_output()
    process.type_text(packed_onset)
    expect process.wait_for_exit(1m) == 3
    expect process.stderr().starts_with("keep-the-shaking: output was lost: ")
  })
}
