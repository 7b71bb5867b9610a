// How the command reads its input: line endings, cut lines, failed reads and long lines.
import server/scenarios { CommandResult, run_command, start_command }
import ./harness { Ending, with_failing_logger, with_tool }
import ./rows

test "a file may have a byte-order mark, CR LF, tabs, signs and leading zeros" with scenarios {
  stdout = "quiet 0 1 7..9/2 -3..-3/1\nquiet 2 3 - 5..5/1\nquiet 4 4 1..1/1 1..1/1\n"
  with_tool(() => {
    scenarios.write_file(
      "post.txt",
      "\u{feff}# post 4\r\n0\t+007 -3\r\n\n1 9 -\n2 - -\n3 - 5\n4 1 1\n",
    )
    expect run_command("--sensors 2 --summary 2 post.txt") == CommandResult { stdout }
  })
}

test "a last line with no ending is damaged" with scenarios {
  with_tool(() => {
    expect run_command("--sensors 2", input: "0 5000120 5000121\n1 5000122 5") == CommandResult {
      exit_code: 1,
      stdout: "quiet 0 0 5000120..5000120/1 5000121..5000121/1\n",
      stderr: "keep-the-shaking: skipped line 2: it has no line ending\n",
    }
  })
}

test "input whose lines end in CR alone is one damaged line" with scenarios {
  with_tool(() => {
    expect run_command("--sensors 2", input: "# post\r0 1 2\r1 3 4\r") == CommandResult {
      exit_code: 1,
      stderr: "keep-the-shaking: skipped line 1: it has no line ending\n",
    }
  })
}

// It has a byte-order mark, both endings, and every kind of line that isn't damaged.
const varied = "\u{feff}# post\r\n0 512 -34\n\n \t\n1 - 78\r\n"

test "wherever the input is cut, only its whole lines count" with scenarios {
  input = varied.bytes[..each(0..=varied.size)]
  whole_lines = input.count(byte => byte == '\n')
  stdout = match whole_lines {
    0..=1 => ""
    2..=4 => "quiet 0 0 512..512/1 -34..-34/1\n"
    else => "quiet 0 1 512..512/1 -34..78/2\n"
  }

  expected = if input.is_empty() or input.ends_with("\n") {
    CommandResult { stdout }
  } else {
    stderr = "keep-the-shaking: skipped line {whole_lines + 1}: it has no line ending\n"
    CommandResult { exit_code: 1, stdout, stderr }
  }

  with_tool(() => {
    expect run_command("--sensors 2", input: input) == expected
    scenarios.write_file("cut", input)
    expect run_command("--sensors 2 cut") == expected
  })
}

test "a failed read sends what's held, but not half a line" with scenarios {
  with_failing_logger(["0 1 2\n1 3", " 4\n2 5 6\n3 7 8"], () => {
    expect run_command("--sensors 2 --lead 1") == CommandResult {
      exit_code: 2,
      stdout: "quiet 0 2 1..5/3 2..6/3\n",
      stderr: "keep-the-shaking: \"standard input\": the system reported an error\n",
    }
  })
}

const too_long = "it's longer than 1,000,000 bytes"

test "a line is damaged from its 1,000,001st byte, whatever it holds" with scenarios {
  size = each(1_000_000, 1_000_001, 2_100_000)
  (start, end) = each(("1 3", " 4"), ("1 3", " 4\r"), ("#", ""), ("", ""))
  line = start + " ".repeat(size - start.size - end.size) + end
  input = "0 1 2\n{line}\n2 5 6\nx\n"

  stdout = if size == 1_000_000 and start == "1 3" {
    "quiet 0 2 1..5/3 2..6/3\n"
  } else {
    "quiet 0 0 1..1/1 2..2/1\ngap 1 1\nquiet 2 2 5..5/1 6..6/1\n"
  }

  var stderr = if size > 1_000_000 { "keep-the-shaking: skipped line 2: {too_long}\n" } else { "" }
  stderr.add("keep-the-shaking: skipped line 4: {rows.Damage.bad_time.message}\n")
  with_tool(() => {
    expect run_command("--sensors 2", input: input)
      == CommandResult { exit_code: 1, stdout, stderr }
  })
}

test "a long line is reported once, however the reading ends" with scenarios {
  ending = each(Ending.cut_line, :failed_read, :signal)
  size = each(1_000_000, 1_000_001, 2_100_000)
  var messages = List<Text>()
  if size > 1_000_000 {
    messages.push("skipped line 2: {too_long}")
  } else if ending is :cut_line {
    messages.push("skipped line 2: it has no line ending")
  }

  if ending.message is some(message) { messages.push(message) }
  ending.expect_messages("--sensors 2", "0 1 2\n" + "\r".repeat(size), messages)
}

test "a long line is reported as it passes the limit, and holds nothing up" with scenarios {
  with_tool(() => {
    process = start_command("--sensors 2 --summary 1 --lead 0")
    process.type_text("0 1 2\n" + "#".repeat(1_000_000))
    expect process.wait_for_exit(1m) is none
    expect process.stdout() == "quiet 0 0 1..1/1 2..2/1\n" and process.stderr() == ""

    process.type_text("\r")
    expect process.wait_for_exit(1s) is none
    expect process.stderr() == "keep-the-shaking: skipped line 2: {too_long}\n"

    // The first of these is the rest of the long line.
    process.type_text("1 7 8\n1 3 4\n")
    expect process.wait_for_exit(1s) is none
    expect process.stdout() == "quiet 0 0 1..1/1 2..2/1\nquiet 1 1 3..3/1 4..4/1\n"
  })
}

test "a long line counts among the damaged ones, and may go unreported" with scenarios {
  var messages = List.filled_by(100, at => "skipped line {at + 1}: {rows.Damage.bad_time.message}")
  messages.push("skipped 101 lines in total")
  input = "x\n".repeat(100) + "#".repeat(1_000_001) + each("", "\n")
  Ending.end_of_input.expect_messages("--sensors 2", input, messages)
}

test "a byte-order mark counts as three bytes, and only begins the first line" with scenarios {
  input = "\u{feff}" + "#".repeat(999_998) + "\n\u{feff}0 1 2\n"
  Ending.end_of_input.expect_messages("--sensors 2", input, [
    "skipped line 1: {too_long}",
    "skipped line 2: {rows.Damage.bad_time.message}",
  ])
}
