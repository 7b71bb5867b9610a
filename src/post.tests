// What the command writes for a whole recording, and how soon.
import random
import server/scenarios { CommandResult, becomes_true, run_command, start_command }
import ./harness { arguments, random_settings, with_endings, with_tool }
import ./model

test "every option has the effect that it has in the model" with scenarios {
  var rng = random.new(each(1..=12))
  rows = model.long_recording(edit rng)
  settings = random_settings(edit rng)
  input = with_endings(rows.map(row => row.line()))
  expected = with_endings(model.output(rows, settings))
  with_tool(() => {
    expect run_command(arguments(settings), input: input) == CommandResult { stdout: expected }
    scenarios.write_file("long", input)
    expect run_command("{arguments(settings)} long") == CommandResult { stdout: expected }
  })
}

test "a summary can be longer than the default" with scenarios {
  input = with_endings(List.filled_by(2501, time => "{time} 1 2"))
  with_tool(() => {
    expect run_command("--sensors 2 --summary 2500", input: input).stdout.lines()
      == ["quiet 0 2499 1..1/2500 2..2/2500", "quiet 2500 2500 1..1/1 2..2/1"]
  })
}

test "one time far in the future doesn't cost the rows after it" with scenarios {
  with_tool(() => {
    expect run_command("--sensors 1 --agree 1", input: "1 5\n9000 6\n3 7\n4 8\n").stdout.lines()
      == [
        "quiet 1 1 5..5/1",
        "gap 2 8999",
        "quiet 9000 9000 6..6/1",
        "rewind 9000 3",
        "quiet 3 4 7..8/2",
      ]
  })
}

test "output doesn't wait for more input" with scenarios {
  with_tool(() => {
    process = start_command("--sensors 2 --summary 1 --lead 0")
    process.type_text("0 1 2\n1 3")
    expect becomes_true(1s, () => process.stdout() == "quiet 0 0 1..1/1 2..2/1\n")
  })
}
