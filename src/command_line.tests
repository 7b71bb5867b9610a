// Which options the command takes, and which it refuses.
import server/scenarios { CommandResult, run_command }
import ./harness { with_tool }

test "the defaults are the ones that README.md gives" {
  defaults = Options { file: none, sensors: 3 }
  Options { agree, within, short, long, on, off, floor, lead, tail, summary, .. } = defaults
  expect agree == 2 and within == 0 and short == 100 and long == 3000
  expect on == 4 and off == 1.5 and floor == 1
  expect lead == 1000 and tail == 1000 and summary == 1000
}

table Mistake     | arguments: Str                  | message: Str {
  no_sensors      | ""                              | "--sensors is needed"
  lone_sensor     | "--sensors 1"                   | "--agree is more than --sensors"
  windows         | "--sensors 2 --long 100"        | "--short has to be less than --long"
  ratios          | "--sensors 2 --off 4.01"        | "--off is above --on"
  close_ratios    | "--sensors 2 --on 2 --off 2.01" | "--off is above --on"
  low_ratio       | "--sensors 2 --off 1"           | "--off: has to be more than 1"
  negative_lead   | "--sensors 2 --lead -1"         | "--lead"
  negative_within | "--sensors 2 --within -1"       | "--within"
  partial_within  | "--sensors 2 --within 1.5"      | "--within"
  empty_summary   | "--sensors 2 --summary 0"       | "--summary"
  empty_block     | "--sensors 2 --pack 0"          | "--pack"
}

test "options that make no sense are refused" with scenarios {
  mistake = each(Mistake.all)
  with_tool(() => {
    refused = run_command(mistake.arguments)
    expect refused.exit_code == 2 and refused.stdout == ""
    expect refused.stderr.contains(mistake.message)
  })
}

test "options right at their limits are accepted" with scenarios {
  options = each("--long 101", "--off 4", "--off 1.01", "--lead 0 --tail 0", "--within 0")
  with_tool(() => {
    expect run_command("--sensors 2 {options} in")
      == CommandResult { stdout: "quiet 0 1 1..3/2 2..2/1\n" }
  })
}

test "--unpack refuses every other option, even at its default" with scenarios {
  (name, value) = each(
    ("--pack", 3),
    ("--sensors", 2),
    ("--agree", 2),
    ("--within", 0),
    ("--short", 100),
    ("--long", 3000),
    ("--on", 4),
    ("--off", 2),
    ("--floor", 1),
    ("--lead", 1000),
    ("--tail", 1000),
    ("--summary", 1000),
  )

  with_tool(() => {
    options = each("--unpack {name} {value}", "{name}={value} --unpack")
    refused = run_command(options, input: "0 quiet 0 4 0..70/5 100..101/5 c744f6e0\n")
    expect refused.exit_code == 2 and refused.stdout == ""
    expect refused.stderr.contains("--unpack can't be used with {name}")
  })
}

test "after --, --unpack is a file's name" with scenarios {
  with_tool(() => {
    scenarios.write_file("--unpack", "0 1 2\n")
    expect run_command("--sensors 2 -- --unpack")
      == CommandResult { stdout: "quiet 0 0 1..1/1 2..2/1\n" }
  })
}
