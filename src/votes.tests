// Which votes count toward --agree, and for how long.
import server/scenarios { CommandResult, run_command }
import ./harness { with_tool }

test "votes agree if they're at most --within apart" with scenarios {
  input = """
    0 0 0
    1 0 0
    2 0 0
    3 0 0
    4 50 0
    5 50 0
    6 50 0
    7 50 60
    8 50 60
    9 50 60
    10 50 60

    """
  stdout = """
    quiet 0 2 0..0/3 0..0/3
    event 7 sensors 1 2
    3 0 0
    4 50 0
    5 50 0
    6 50 0
    7 50 60
    8 50 60
    settled 9
    quiet 9 10 50..50/2 60..60/2

    """
  options = "--sensors 2 --short 1 --long 3 --lead 4 --tail 1"
  with_tool(() => {
    expect run_command("{options} --within 3", input: input) == CommandResult { stdout }
    expect run_command("{options} --within 2", input: input)
      == CommandResult { stdout: "quiet 0 10 0..50/11 0..60/11\n" }
  })
}

test "a sensor's latest vote counts, though it has gone silent" with scenarios {
  input = """
    0 0 0 0
    1 0 0 0
    2 0 0 0
    3 0 0 50
    4 0 0 -50
    5 0 0 50
    6 70 0 -
    7 70 90 -
    8 70 90 -

    """
  stdout = """
    0 quiet 0 4 0..0/5 0..0/5 -50..50/5 adeb2100
    1 event 7 sensors 1 2 3 d8c9a346
    2 rows 5 ?kC ?? cB- e72b4363
    3 rows 7 kC sD - 4abb712d
    4 settled 8 c7ba023f
    5 quiet 8 8 70..70/1 90..90/1 - 2f01f913

    """
  options = "--sensors 3 --agree 3 --short 1 --long 3 --lead 2 --tail 0 --within 2 --pack 2"
  with_tool(() => {
    expect run_command(options, input: input) == CommandResult { stdout }
  })
}

test "--agree 3 takes three different sensors" with scenarios {
  two_sensors = """
    0 0 0 0
    1 0 0 0
    2 0 0 0
    3 50 0 0
    4 0 0 0
    5 0 0 0
    6 50 0 0
    7 50 60 0
    8 50 60 0

    """
  stdout = """
    quiet 0 7 0..50/8 0..60/8 0..0/8
    event 9 sensors 1 2 3
    8 50 60 0
    9 50 60 70
    settled 10
    quiet 10 10 50..50/1 60..60/1 70..70/1

    """
  options = "--sensors 3 --agree 3 --short 1 --long 3 --lead 1 --tail 0 --within 5"
  with_tool(() => {
    expect run_command(options, input: two_sensors)
      == CommandResult { stdout: "quiet 0 8 0..50/9 0..60/9 0..0/9\n" }
    expect run_command(options, input: two_sensors + "9 50 60 70\n10 50 60 70\n")
      == CommandResult { stdout }
  })
}

test "a gap uses up --within" with scenarios {
  input = """
    0 0 0 0
    1 0 0 0
    2 0 0 0
    3 50 0 0
    7 50 0 0
    8 50 60 0
    11 50 60 0
    12 50 60 70
    13 50 60 70

    """
  stdout = """
    quiet 0 3 0..50/4 0..0/4 0..0/4
    gap 4 6
    quiet 7 7 50..50/1 0..0/1 0..0/1
    event 12 sensors 2 3
    8 50 60 0
    gap 9 10
    11 50 60 0
    12 50 60 70
    settled 13
    quiet 13 13 50..50/1 60..60/1 70..70/1

    """
  options = "--sensors 3 --short 1 --long 3 --lead 2 --tail 0 --within 4"
  with_tool(() => {
    expect run_command(options, input: input) == CommandResult { stdout }
  })
}

test "a vote doesn't count across a rewind" with scenarios {
  input = """
    0 0 0 0
    1 0 0 0
    2 0 0 0
    3 50 0 0
    3 50 0 0
    4 50 60 0
    5 50 60 0
    6 50 60 70
    7 50 60 70

    """
  stdout = """
    quiet 0 3 0..50/4 0..0/4 0..0/4
    rewind 3 3
    quiet 3 4 50..50/2 0..60/2 0..0/2
    event 6 sensors 2 3
    5 50 60 0
    6 50 60 70
    settled 7
    quiet 7 7 50..50/1 60..60/1 70..70/1

    """
  options = "--sensors 3 --short 1 --long 3 --lead 1 --tail 0 --within 100"
  with_tool(() => {
    expect run_command(options, input: input) == CommandResult { stdout }
  })
}

test "a sensor whose samples are more than --short apart never votes" with scenarios {
  input = "0 0 0\n1 1 -\n2 0 1\n3 1 -\n4 500 900\n5 -500 -\n6 500 -900\n"
  with_tool(() => {
    expect run_command("--sensors 2 --short 1 --long 2 --lead 0 --tail 0 --within 5", input: input)
      == CommandResult { stdout: "quiet 0 6 -500..500/7 -900..900/4\n" }
  })
}

const longest_within =
  "--sensors 3 --short 1 --long 3 --lead 0 --tail 2 --within 9223372036854775807"

test "a vote doesn't count across an event, however long --within is" with scenarios {
  input = """
    0 0 0 0
    1 1 1 1
    2 0 0 0
    3 50 1 1
    4 51 60 0
    5 0 61 1
    6 1 60 0
    7 0 61 70
    8 1 60 71
    9 0 0 70
    10 1 1 71

    """
  stdout = """
    quiet 0 3 0..50/4 0..1/4 0..1/4
    event 4 sensors 1 2
    4 51 60 0
    5 0 61 1
    6 1 60 0
    settled 7
    quiet 7 8 0..1/2 60..61/2 70..71/2
    event 9 sensors 2 3
    9 0 0 70
    10 1 1 71

    """
  with_tool(() => {
    expect run_command(longest_within, input: input) == CommandResult { stdout }
  })
}

test "while the other sensors are stuck, each one's vote keeps an event going" with scenarios {
  calm = "0 0 0 0\n1 0 0 0\n2 0 0 0\n3 50 0 0\n"
  copied = "4 50 60 0\n5 0 60 0\n6 0 60 0\n7 0 60 70\n8 0 60 70\n9 0 0 70\n10 0 0 70\n"
  stdout = "quiet 0 3 0..50/4 0..0/4 0..0/4\nevent 4 sensors 1 2\n{copied}"
  with_tool(() => {
    expect run_command(longest_within, input: calm + copied) == CommandResult { stdout }
  })
}
