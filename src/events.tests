// Which rows the command copies, through tremors, outages, stuck sensors and changes in the noise.
import server/scenarios { CommandResult, run_command }
import ./harness { with_endings, with_tool }

test "a tremor is copied with its lead-up and tail" with scenarios {
  input = """
    0 0 100
    1 1 101
    2 0 100
    4 1 101
    5 0 100
    6 50 40
    7 -50 160
    8 -50 160
    9 -49 161
    10 -50 160

    """
  expected = """
    quiet 0 2 0..1/3 100..101/3
    event 6 sensors 1 2
    gap 3 3
    4 1 101
    5 0 100
    6 50 40
    7 -50 160
    8 -50 160
    settled 9
    quiet 9 10 -50..-49/2 160..161/2

    """
  with_tool(() => {
    expect run_command("--sensors 2 --short 1 --long 3 --lead 2 --tail 1", input: input)
      == CommandResult { stdout: expected }
  })
}

test "a lead-up doesn't reach back into the event before" with scenarios {
  first = "0 0 0\n1 1 1\n2 0 0\n3 50 50\n"
  second = "4 51 51\n5 50 50\n6 0 0\n"
  stdout = "event 3 sensors 1 2\n{first}settled 4\nevent 6 sensors 1 2\n{second}"
  with_tool(() => {
    expect run_command("--sensors 2 --short 1 --long 3 --lead 5 --tail 0", input: first + second)
      == CommandResult { stdout }
  })
}

test "--on and --off multiply --floor, if the background is below it" with scenarios {
  options = "--sensors 1 --agree 1 --short 1 --long 3 --on 2.5 --off 1.25 --floor 8"
  input = "0 0\n1 0\n2 0\n3 19\n4 39\n5 49\n6 58\n"
  stdout = "quiet 0 3 0..19/4\nevent 4 sensors 1\n4 39\n5 49\nsettled 6\nquiet 6 6 58..58/1\n"
  with_tool(() => {
    expect run_command("{options} --lead 0 --tail 0", input: input) == CommandResult { stdout }
  })
}

test "a tremor outlasts an outage that's written as rows with no samples" with scenarios {
  input = """
    0 0 0
    1 0 0
    2 0 0
    3 9 9
    4 - -
    5 - -
    6 - -
    7 0 0
    8 3 3
    9 -1 -1
    10 3 3

    """
  expected = """
    quiet 0 2 0..0/3 0..0/3
    event 3 sensors 1 2
    3 9 9
    quiet 4 6 - -
    7 0 0
    8 3 3
    9 -1 -1
    10 3 3

    """
  with_tool(() => {
    expect run_command("--sensors 2 --short 2 --long 3 --lead 0 --tail 1", input: input)
      == CommandResult { stdout: expected }
  })
}

test "an event goes on while the only sensor that's left votes" with scenarios {
  input = "0 0 0\n1 1 1\n2 0 0\n3 50 50\n4 -50 -\n5 50 -\n6 51 -\n"
  stdout = """
    quiet 0 2 0..1/3 0..1/3
    event 3 sensors 1 2
    3 50 50
    4 -50 -
    5 50 -
    settled 6
    quiet 6 6 51..51/1 -

    """
  with_tool(() => {
    expect run_command("--sensors 2 --short 1 --long 3 --lead 0 --tail 0", input: input)
      == CommandResult { stdout }
  })
}

test "a sensor that gives NaN doesn't silence the others" with scenarios {
  input = """
    0 0 100 7
    1 1 101 NaN
    2 0 100 nan
    3 1 101 NAN
    4 500 600 NaN
    5 500 600 NaN

    """
  expected = """
    quiet 0 2 0..1/3 100..101/3 7..7/1
    event 4 sensors 1 2
    3 1 101 -
    4 500 600 -
    settled 5
    quiet 5 5 500..500/1 600..600/1 -

    """
  with_tool(() => {
    expect run_command("--sensors 3 --short 1 --long 3 --lead 1 --tail 0", input: input)
      == CommandResult { stdout: expected }
  })
}

test "a sensor that sticks doesn't end the event, and is still copied" with scenarios {
  input = """
    0 0 0
    1 1 1
    2 0 0
    3 500 500
    4 500 -500
    5 500 500
    6 500 -500
    7 500 500
    8 500 501
    9 500 500
    10 500 501

    """
  stdout = """
    quiet 0 1 0..1/2 0..1/2
    event 3 sensors 1 2
    2 0 0
    3 500 500
    4 500 -500
    5 500 500
    6 500 -500
    7 500 500
    8 500 501
    settled 9
    quiet 9 10 500..500/2 500..501/2

    """
  with_tool(() => {
    expect run_command("--sensors 2 --short 1 --long 3 --lead 1 --tail 1", input: input)
      == CommandResult { stdout }
  })
}

test "a sensor stays stuck through a missing sample, until its value changes" with scenarios {
  input = """
    0 0 0
    1 1 1
    2 0 0
    3 500 500
    4 500 -500
    5 - 500
    6 500 -500
    7 501 500
    8 500 -500

    """
  stdout = """
    quiet 0 1 0..1/2 0..1/2
    event 3 sensors 1 2
    2 0 0
    3 500 500
    4 500 -500
    5 - 500
    6 500 -500
    settled 7
    quiet 7 8 500..501/2 -500..500/2

    """
  with_tool(() => {
    expect run_command("--sensors 2 --short 1 --long 3 --lead 1 --tail 0", input: input)
      == CommandResult { stdout }
  })
}

test "beside a stuck sensor, a calm one still ends the event" with scenarios {
  input = """
    0 0 0 0
    1 1 1 1
    2 0 0 0
    3 500 500 1
    4 500 -500 0
    5 500 500 1
    6 500 -500 0

    """
  stdout = """
    quiet 0 1 0..1/2 0..1/2 0..1/2
    event 3 sensors 1 2
    2 0 0 0
    3 500 500 1
    4 500 -500 0
    settled 5
    quiet 5 6 500..500/2 -500..500/2 0..1/2

    """
  with_tool(() => {
    expect run_command("--sensors 3 --short 1 --long 3 --lead 1 --tail 1", input: input)
      == CommandResult { stdout }
  })
}

// Rows in which two sensors swing this far to each side of 0 in turn.
fn swings(count: Size, first: Int, second: Int) -> List<Text> {
  List.filled_by(count, at => if at % 2 == 0 { "{first} {second}" } else { "{-first} {-second}" })
}

// Runs the command on ten calm rows and then these, which it numbers.
fn expect_after_calm(samples: [Text], expected: [Text]) {
  options = "--sensors 2 --short 1 --long 8 --lead 2 --tail 1"
  pairs = swings(10, 10, 10) + samples
  input = with_endings(List.filled_by(pairs.size, time => "{time} {pairs[time]}"))
  with_tool(() => {
    expect run_command(options, input: input) == CommandResult { stdout: with_endings(expected) }
  })
}

test "a tremor that grows slowly is an event" with scenarios {
  growth = [15, -25, 35, -45, 55, -65, 75, -10, 10, -10, 10].map(value => "{value} {value}")
  expect_after_calm(growth, [
    "quiet 0 11 -25..15/12 -25..15/12",
    "event 14 sensors 1 2",
    "12 35 35\n13 -45 -45\n14 55 55\n15 -65 -65\n16 75 75\n17 -10 -10\n18 10 10",
    "settled 19",
    "quiet 19 20 -10..10/2 -10..10/2",
  ])
}

test "a tremor that reaches the second sensor late is an event" with scenarios {
  expect_after_calm(swings(10, 300, 10) + swings(2, 300, 300) + swings(4, 10, 10), [
    "quiet 0 17 -300..300/18 -10..10/18",
    "event 20 sensors 1 2",
    "18 300 10\n19 -300 -10\n20 300 300\n21 -300 -300\n22 10 10\n23 -10 -10",
    "settled 24",
    "quiet 24 25 -10..10/2 -10..10/2",
  ])
}

test "a quake soon after a glitch is an event" with scenarios {
  glitch: List<Text> = ["8388607 10", "-10 -10"]
  expect_after_calm(glitch + swings(4, 10, 10) + swings(3, 200, 200) + swings(4, -10, -10), [
    "quiet 0 13 -10..8388607/14 -10..10/14",
    "event 16 sensors 1 2",
    "14 10 10\n15 -10 -10\n16 200 200\n17 -200 -200\n18 200 200\n19 -10 -10\n20 10 10",
    "settled 21",
    "quiet 21 22 -10..10/2 -10..10/2",
  ])
}

test "a sensor that has long been noisy doesn't second a knock on another" with scenarios {
  expect_after_calm(swings(28, 60, 10) + swings(1, 60, 200) + swings(3, -60, -10), [
    "quiet 0 41 -60..60/42 -10..200/42",
  ])
}

test "after a flat spell, noise is summarized and a quake is still an event" with scenarios {
  flat: List<Text> = List.filled(20, "-10 -10")
  expect_after_calm(flat + swings(6, 10, 10) + swings(2, 200, 200) + swings(4, 10, 10), [
    "quiet 0 33 -10..10/34 -10..10/34",
    "event 36 sensors 1 2",
    "34 10 10\n35 -10 -10\n36 200 200\n37 -200 -200\n38 10 10\n39 -10 -10",
    "settled 40",
    "quiet 40 41 -10..10/2 -10..10/2",
  ])
}
