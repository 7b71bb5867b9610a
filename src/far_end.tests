// What --unpack writes, for good, lost and damaged lines.
import random
import server/scenarios { CommandResult, run_command, start_command }
import ./harness { random_settings, stop_signals, with_endings, with_failing_logger, with_tool }
import ./model
import ./pack { onset_block, packed_extremes, packed_onset, packed_tremor }

fn expect_unpacked(input: Str, expected: CommandResult) {
  with_tool(() => {
    expect run_command("--unpack", input: input) == expected
    expect run_command("--unpack -", input: input) == expected
    scenarios.write_file("packed", input)
    expect run_command("packed --unpack") == expected
  })
}

test "--unpack gives the plain lines, and a restart alone is fine" with scenarios {
  stdout = """
    quiet 0 4 0..70/5 100..101/5
    event 9 sensors 1 2
    gap 5 6
    7 1 101
    8 0 100
    9 500 40
    10 -500 160
    11 -500 160
    settled 12
    quiet 12 13 -500..-499/2 160..160/1
    restart
    quiet 9223372036854775803 9223372036854775804 0..0/2 0..0/2
    event 9223372036854775805 sensors 1 2
    9223372036854775805 9223372036854775807 -9223372036854775808
    9223372036854775806 -9223372036854775808 9223372036854775807
    9223372036854775807 9223372036854775807 -9223372036854775808

    """
  expect_unpacked(packed_tremor + packed_extremes, CommandResult { stdout })
}

test "--unpack ignores repeats and empty lines, and skips changed and cut ones" with scenarios {
  input = """
    0 quiet 0 4 0..70/5 100..101/5 c744f6e0
    1 event 9 sensors 1 2 76d34d06\r
    1 event 9 sensors 1 2 76d34d06

    3 rows 7 C@g^ iE@vB e0bac9b8
    4 rows 10 f^? _I? 0f9c9b2a
    5 settled 12 e613de14
    6 quiet 12 13 -500..-499/2 160..160/1 76489f92
    """
  stdout = """
    quiet 0 4 0..70/5 100..101/5
    event 9 sensors 1 2
    lost 2
    10 -500 160
    11 -500 160
    settled 12

    """
  stderr = """
    keep-the-shaking: skipped line 5: its check is wrong
    keep-the-shaking: skipped line 8: it has no line ending

    """
  expect_unpacked(input, CommandResult { exit_code: 1, stdout, stderr })
}

test "--unpack counts the lines lost from the start of each run" with scenarios {
  input = "4 rows 10 f^? _I? 0f9c9b2a\n5 settled 12 e613de14\n2 quiet 20 29 0..1/10 - 04a2fcab\n"
  stdout = "lost 4\n10 -500 160\n11 -500 160\nsettled 12\nrestart\nlost 2\nquiet 20 29 0..1/10 -\n"
  expect_unpacked(input, CommandResult { exit_code: 1, stdout })
}

test "--unpack uses nothing from a malformed block, even if its check is right" with scenarios {
  input = """
    0 rows 5 AA A bce7f178
    1 rows 7 A_ 381f75b3
    2 rows 9223372036854775807 AA 2a6aae85
    3 rows 9 }~~~~~~~~~~~NA ef64740e
    4 rows 20 A-@_@ --?- a684a780

    """
  stdout = "lost 4\n20 1 -\n21 - -\n22 0 0\n23 16 -\n"
  stderr = with_endings([1, 2, 3, 4].map(number => {
    "keep-the-shaking: skipped line {number}: its block of rows is malformed"
  }))

  expect_unpacked(input, CommandResult { exit_code: 1, stdout, stderr })
}

test "a damaged packed line gives exit code 1, even if none is lost" with scenarios {
  stderr = "keep-the-shaking: skipped line 2: it isn't a number, a body and a check\n"
  line = each(" ", "# post", "\r\r")
  expect_unpacked("\r\n{line}\n", CommandResult { exit_code: 1, stderr })
}

test "a byte-order mark damages the first packed line" with scenarios {
  input = """
    \u{feff}0 quiet 0 4 0..70/5 100..101/5 c744f6e0
    1 event 9 sensors 1 2 76d34d06
    2 gap 5 6 b37fe989

    """
  stdout = "lost 1\nevent 9 sensors 1 2\ngap 5 6\n"
  stderr = "keep-the-shaking: skipped line 1: it isn't a number, a body and a check\n"
  expect_unpacked(input, CommandResult { exit_code: 1, stdout, stderr })
}

test "--unpack takes a line of any length" with scenarios {
  body = "#".repeat(2_100_000)
  with_tool(() => {
    expect run_command("--unpack", input: "{model.packed([body], 1)[0].line}\n")
      == CommandResult { stdout: "{body}\n" }
  })
}

test "a bad radio costs only the lines that it spoils, and they're counted" with scenarios {
  var rng = random.new(each(1..=12))
  rows = model.long_recording(edit rng)
  var heard = "", expected = List<Text>(), lost = 0, damaged = 0
  for sent in model.packed(model.output(rows, random_settings(edit rng)), 5) {
    at = 1 + rng.below(sent.line.size - 1)
    (head, tail) = (sent.line[..at], sent.line[at + 1..])
    (text, is_good) = match rng.below(9) {
      0 => ("", false)
      1 => ("{head}\n", false)
      2 => ("{head}!{tail}\n", false)
      3 => ("{sent.line}\r\n\n{sent.line}\n", true)
      else => ("{sent.line}\n", true)
    }

    heard.add(text)
    if is_good {
      if lost > 0 { expected.push("lost {lost}") }
      expected.extend(sent.plain)
      lost = 0
    } else {
      lost += 1
      if not text.is_empty() { damaged += 1 }
    }
  }

  with_tool(() => {
    ended = run_command("--unpack", input: heard)
    expect ended.exit_code == 1 and ended.stdout == with_endings(expected)
    expect ended.stderr.count("skipped line") == min(damaged, 100)
    expect ended.stderr.ends_with("skipped {damaged} lines in total\n") == (damaged > 100)
  })
}

const plain_onset = "quiet 0 1 0..0/2 0..0/2\nevent 2 sensors 1 2\n"

test "--unpack doesn't wait for more input, and a signal drops half a line" with scenarios {
  with_tool(() => {
    process = start_command("--unpack")
    process.type_text(packed_onset + onset_block.trim_end())
    expect process.wait_for_exit(1s) is none
    expect process.stdout() == plain_onset

    (signal, exit_code) = each(stop_signals)
    process.signal(signal)
    expect process.wait_for_exit(1s) == exit_code
    expect process.stdout() == plain_onset and process.stderr() == ""
  })
}

test "--unpack reports a failed read or a missing file" with scenarios {
  with_failing_logger([packed_onset + "2 rows"], () => {
    expect run_command("--unpack") == CommandResult {
      exit_code: 2,
      stdout: plain_onset,
      stderr: "keep-the-shaking: \"standard input\": the system reported an error\n",
    }

    expect run_command("--unpack x").exit_code == 2
  })
}
