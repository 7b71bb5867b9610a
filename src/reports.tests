// Which damaged lines the command reports, and how it counts them.
import random
import server/scenarios { CommandResult, run_command }
import ./harness { Ending, with_endings, with_tool }

test "a damaged line is reported, and the rest goes on" with scenarios {
  with_tool(() => {
    expect run_command("--sensors 2", input: "0 1 2\n1 3\n2 5 6\n") == CommandResult {
      exit_code: 1,
      stdout: "quiet 0 0 1..1/1 2..2/1\ngap 1 1\nquiet 2 2 5..5/1 6..6/1\n",
      stderr: "keep-the-shaking: skipped line 2: there are fewer samples than sensors\n",
    }
  })
}

test "a damaged line's number counts blank lines and comments" with scenarios {
  with_tool(() => {
    expect run_command("--sensors 2", input: "# post 4\n\n0 1 2 3\n") == CommandResult {
      exit_code: 1,
      stderr: "keep-the-shaking: skipped line 3: there are more samples than sensors\n",
    }
  })
}

test "the 101st damaged line is only counted" with scenarios {
  flood = "x\n".repeat(101)
  (options, input) = each(
    ("--sensors 2", "0 1 2\n{flood}1 3 4\n"),
    ("--unpack", "{flood}0 quiet 0 1 1..3/2 2..4/2 e2e0a2e9\n"),
  )

  with_tool(() => {
    ended = run_command(options, input: input)
    expect ended.exit_code == 1 and ended.stdout == "quiet 0 1 1..3/2 2..4/2\n"
    expect ended.stderr.count("skipped line") == 100
    expect ended.stderr.ends_with("keep-the-shaking: skipped 101 lines in total\n")
  })
}

// Damaged lines, and the reasons that are given for them.
const bad_rows: List<(Text, Text)> = [
  ("x", "the time isn't a whole number from 0 up that fits in 64 bits"),
  ("0 x 1", "a sample is neither - nor an integer that fits in 64 bits"),
  ("0 1", "there are fewer samples than sensors"),
  ("0 1 2 3", "there are more samples than sensors"),
]

const bad_frames: List<(Text, Text)> = [
  ("x", "it isn't a number, a body and a check"),
  ("0 a 00000000", "its check is wrong"),
  ("1 rows 7 A_ 381f75b3", "its block of rows is malformed"),
]

test "few damaged lines are reported and all are counted, however the reading ends" with scenarios {
  (options, bad, good) = each(
    ("--sensors 2", bad_rows, "0 1 2"),
    ("--unpack", bad_frames, "0 quiet 0 1 1..3/2 2..4/2 e2e0a2e9"),
  )

  count = each(1, 99, 100, 101, 999, 1000, 2000)
  ending = each(Ending.all)
  var rng = random.new(count), lines = List<Text>(), reports = List<Text>()
  for _ in 0..count {
    if rng.below(4) == 0 { lines.push("") }
    (line, reason) = bad[rng.below(bad.size)]
    lines.push(line)
    reports.push("skipped line {lines.size}: {reason}")
  }

  var input = with_endings(lines + [good])
  if ending is :cut_line {
    input.add(good)
    reports.push("skipped line {lines.size + 2}: it has no line ending")
  }

  var messages = copy reports.first_items(100)
  if reports.get(999) is some(thousandth) { messages.push(thousandth) }
  if ending.message is some(message) { messages.push(message) }
  if reports.size > 100 { messages.push("skipped {reports.size} lines in total") }
  ending.expect_messages(options, input, messages)
}
