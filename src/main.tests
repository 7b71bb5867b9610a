// Which input the command opens. AGENTS.md says where the tests of its other rules are.
import server/scenarios { CommandResult, run_command }
import ./harness { with_tool }

test "reads a file or standard input" with scenarios {
  with_tool(() => {
    expected = CommandResult { stdout: "quiet 0 1 1..3/2 2..2/1\n" }
    expect run_command("--sensors 2 in") == expected
    expect run_command("--sensors 2", input: "# post 4\n0 1 2\n\n1 3 -\n") == expected
    expect run_command("--sensors 2 -", input: "") == CommandResult {}
  })
}

test "a missing file is reported" with scenarios {
  with_tool(() => {
    expect run_command("--sensors 2 x")
      == CommandResult { exit_code: 2, stderr: "keep-the-shaking: \"x\": no such file or folder\n" }
  })
}

test "standard input doesn't stand in for a missing file" with scenarios {
  stderr = "keep-the-shaking: \"absent.txt\": no such file or folder\n"
  with_tool(() => {
    expect run_command("--sensors 2 absent.txt", input: "0 1 2\n")
      == CommandResult { exit_code: 2, stderr }
  })
}
