// These tests run the real main on a simulated machine.
import random
import system
import unix
import server/scenarios { CommandResult, becomes_true, run_command, start_command }
import ./model

fn with_tool(scene: fn()) {
  scenarios.run(main, autostart: false, files: [("in", "0 1 2\r\n1 3 -")], scene)
}

test "reads a file or standard input" with scenarios {
  with_tool(() => {
    expected = CommandResult { stdout: "quiet 0 1 1..3/2 2..2/1\n" }
    expect run_command("--sensors 2 in") == expected
    expect run_command("--sensors 2", input: "# post 4\n0 1 2\n\n1 3 -\n") == expected
    expect run_command("--sensors 2 -", input: "") == CommandResult {}
  })
}

test "a damaged line is reported, and the rest goes on" with scenarios {
  with_tool(() => {
    expect run_command("--sensors 2", input: "0 1 2\n1 3\n2 5 6\n") == CommandResult {
      exit_code: 1,
      stdout: "quiet 0 0 1..1/1 2..2/1\ngap 1 1\nquiet 2 2 5..5/1 6..6/1\n",
      stderr: "keep-the-shaking: skipped line 2: there are fewer samples than sensors\n",
    }
  })
}

test "a damaged line's number counts blank lines and comments" with scenarios {
  with_tool(() => {
    expect run_command("--sensors 2", input: "# post 4\n\n0 1 2 3\n") == CommandResult {
      exit_code: 1,
      stderr: "keep-the-shaking: skipped line 3: there are more samples than sensors\n",
    }
  })
}

test "one time far in the future doesn't cost the rows after it" with scenarios {
  with_tool(() => {
    expect run_command("--sensors 1 --agree 1", input: "1 5\n9000 6\n3 7\n4 8\n").stdout.lines()
      == [
        "quiet 1 1 5..5/1",
        "gap 2 8999",
        "quiet 9000 9000 6..6/1",
        "rewind 9000 3",
        "quiet 3 4 7..8/2",
      ]
  })
}

const small = "--sensors 2 --short 1 --long 3 --lead 2 --tail 1"

test "a tremor is copied with its lead-up and tail" with scenarios {
  input = """
    0 0 100
    1 1 101
    2 0 100
    4 1 101
    5 0 100
    6 50 40
    7 -50 160
    8 -50 160
    9 -49 161
    10 -50 160
    """
  expected = """
    quiet 0 2 0..1/3 100..101/3
    event 6 sensors 1 2
    gap 3 3
    4 1 101
    5 0 100
    6 50 40
    7 -50 160
    8 -50 160
    settled 9
    quiet 9 10 -50..-49/2 160..161/2

    """
  with_tool(() => {
    expect run_command(small, input: input) == CommandResult { stdout: expected }
  })
}

test "a tremor outlasts an outage that's written as rows with no samples" with scenarios {
  input = """
    0 0 0
    1 0 0
    2 0 0
    3 9 9
    4 - -
    5 - -
    6 - -
    7 0 0
    8 3 3
    9 -1 -1
    10 3 3

    """
  expected = """
    quiet 0 2 0..0/3 0..0/3
    event 3 sensors 1 2
    3 9 9
    quiet 4 6 - -
    7 0 0
    8 3 3
    9 -1 -1
    10 3 3

    """
  with_tool(() => {
    expect run_command("--sensors 2 --short 2 --long 3 --lead 0 --tail 1", input: input)
      == CommandResult { stdout: expected }
  })
}

fn arguments(settings: model.Settings) -> Text {
  Rules { tuning, agree, tail } = settings.rules()
  "--sensors 3 --agree {agree} --short {tuning.short} --long {tuning.long}"
    + " --on {tuning.on} --off {tuning.off} --floor {tuning.floor}"
    + " --lead {settings.lead} --tail {tail} --summary {1 + settings.summary}"
}

test "every option has the effect that it has in the model" with scenarios {
  var rng = random.new(each(1..=12))
  rows = model.long_recording(edit rng)
  settings = model.Settings {
    short: rng.below(4),
    long: rng.below(4),
    on: rng.below(4),
    off: rng.below(4),
    floor: rng.below(4),
    agree: rng.below(4),
    lead: rng.below(4),
    tail: rng.below(4),
    summary: rng.below(4),
  }

  input = rows.map(row => row.line()).join("\n")
  expected = model.output(rows, settings).join("\n") + "\n"
  with_tool(() => {
    expect run_command(arguments(settings), input: input) == CommandResult { stdout: expected }
    scenarios.write_file("long", input)
    expect run_command("{arguments(settings)} long") == CommandResult { stdout: expected }
  })
}

test "a summary can be longer than the default" with scenarios {
  input = List.filled_by(2501, time => "{time} 1 2\n").join("")
  with_tool(() => {
    expect run_command("--sensors 2 --summary 2500", input: input).stdout.lines()
      == ["quiet 0 2499 1..1/2500 2..2/2500", "quiet 2500 2500 1..1/1 2..2/1"]
  })
}

test "the defaults are the ones that README.md gives" {
  defaults = Options { file: none, sensors: 3 }
  Options { agree, short, long, on, off, floor, lead, tail, summary, .. } = defaults
  expect agree == 2 and short == 100 and long == 3000
  expect on == 4 and off == 1.5 and floor == 1
  expect lead == 1000 and tail == 1000 and summary == 1000
}

table Mistake   | arguments: Str            | message: Str {
  no_sensors    | ""                        | "--sensors is needed"
  lone_sensor   | "--sensors 1"             | "--agree is more than --sensors"
  windows       | "--sensors 2 --long 100"  | "--short has to be less than --long"
  ratios        | "--sensors 2 --off 4.01"  | "--off is above --on"
  low_ratio     | "--sensors 2 --off 1"     | "--off: has to be more than 1"
  negative_lead | "--sensors 2 --lead -1"   | "--lead"
  empty_summary | "--sensors 2 --summary 0" | "--summary"
}

test "options that make no sense are refused" with scenarios {
  mistake = each(Mistake.all)
  with_tool(() => {
    refused = run_command(mistake.arguments)
    expect refused.exit_code == 2 and refused.stdout == ""
    expect refused.stderr.contains(mistake.message)
  })
}

test "options right at their limits are accepted" with scenarios {
  options = each("--long 101", "--off 4", "--off 1.01", "--lead 0 --tail 0")
  with_tool(() => {
    expect run_command("--sensors 2 {options} in")
      == CommandResult { stdout: "quiet 0 1 1..3/2 2..2/1\n" }
  })
}

test "a missing file is reported" with scenarios {
  with_tool(() => {
    expect run_command("--sensors 2 x")
      == CommandResult { exit_code: 2, stderr: "keep-the-shaking: \"x\": no such file or folder\n" }
  })
}

test "output doesn't wait for more input" with scenarios {
  with_tool(() => {
    process = start_command("--sensors 2 --summary 1 --lead 0")
    process.type_text("0 1 2\n1 3")
    expect becomes_true(1s, () => process.stdout() == "quiet 0 0 1..1/1 2..2/1\n")
  })
}

test "a signal to stop sends what's held, but not half a line" with scenarios {
  with_tool(() => {
    process = start_command("--sensors 2 --lead 1")
    process.type_text("0 1 2\n1 3 4\n2 5 6")
    expect process.wait_for_exit(1s) is none
    expect process.stdout() == ""

    (signal, exit_code) = each((unix.SignalKind.term, 143), (:int, 130), (:hup, 129))
    process.signal(signal)
    expect process.wait_for_exit(1s) == exit_code
    expect process.stdout() == "quiet 0 1 1..3/2 2..4/2\n" and process.stderr() == ""
  })
}

test "a link that goes away is reported, even if the input goes on" with scenarios {
  with_tool(() => {
    process = start_command(each("--sensors 2 in", "--sensors 2 --summary 1 --lead 0"))
    process.close_output()
    process.type_text("0 1 2\n")
    expect process.wait_for_exit(1m) == 3
    expect process.stderr().starts_with("keep-the-shaking: output was lost: ")
  })
}

// A logger that gives one of its pieces to each read, and then breaks.
shared type FailingLogger { pieces: List<Text> }

FailingLogger is Stdin {
  fn read(edit self, _max_bytes: Int) -> Stdin.read {
    if @pieces.is_empty() { :failed(:other) } else { :ok(@pieces.remove(0).into_bytes()) }
  }

  fn read_into(edit self, edit into: [u8]) -> Stdin.read_into {
    system.copy_input_(@read(into.size), edit into)
  }

  forward open_file, stat_file
}

fn main_on_failing_logger() -> u8 {
  with Stdin = FailingLogger { pieces: ["0 1 2\n1 3", " 4\n2 5 6\n3 7 8"] } { main() }
}

test "a failed read sends what's held, but not half a line" with scenarios {
  scenarios.run(main_on_failing_logger, autostart: false, () => {
    expect run_command("--sensors 2 --lead 1") == CommandResult {
      exit_code: 2,
      stdout: "quiet 0 2 1..5/3 2..6/3\n",
      stderr: "keep-the-shaking: \"standard input\": the system reported an error\n",
    }
  })
}

// A link that takes this long to accept each write.
type SlowLink { delay: Duration }

SlowLink is Stdout {
  fn write_unbuffered(self, data: [u8], more_ms: Int) -> Stdout.write_unbuffered {
    _ = tasks.sleep(@delay)
    Stdout.write_unbuffered(data, more_ms)
  }

  forward write, flush
}

fn main_on_slow_link(delay: Duration) -> u8 {
  with Stdout = SlowLink { delay } { main() }
}

test "without a signal, a link that's down for a day loses nothing" with scenarios {
  scenarios.run(() => main_on_slow_link(24h), autostart: false, () => {
    process = start_command("--sensors 2", piped_input: "0 1 2\n1 3 4\n".bytes)
    expect process.wait_for_exit(25h) == 0
    expect process.stdout() == "quiet 0 1 1..3/2 2..4/2\n"
  })
}

test "after a signal, the link gets 30 seconds and no more" with scenarios {
  (delay, sent) = each((29.5s, "quiet 0 1 1..3/2 2..4/2\n"), (30.5s, ""))
  scenarios.run(() => main_on_slow_link(delay), autostart: false, () => {
    process = start_command("--sensors 2")
    process.type_text("0 1 2\n1 3 4\n")
    expect process.wait_for_exit(1s) is none

    process.signal(:term)
    expect process.wait_for_exit(29s) is none
    expect process.wait_for_exit(2s) == 143
    expect process.stdout() == sent
  })
}
