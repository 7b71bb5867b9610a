// What --pack writes, and when it sends each block.
import random
import server/scenarios { CommandResult, run_command, start_command }
import ./harness { arguments, random_settings, with_endings, with_failing_logger, with_tool }
import ./model
import ./rows

pub const packed_tremor = """
  0 quiet 0 4 0..70/5 100..101/5 c744f6e0
  1 event 9 sensors 1 2 76d34d06
  2 gap 5 6 b37fe989
  3 rows 7 A@g^ iE@vB e0bac9b8
  4 rows 10 f^? _I? 0f9c9b2a
  5 settled 12 e613de14
  6 quiet 12 13 -500..-499/2 160..160/1 76489f92

  """

test "--pack cuts copied rows into blocks, and numbers and checks each line" with scenarios {
  input = """
    0 0 100
    1 1 101
    2 0 100
    3 70 101
    4 0 100
    7 1 101
    8 0 100
    9 500 40
    10 -500 160
    11 -500 160
    12 -499 -
    13 -500 160

    """
  with_tool(() => {
    expect run_command("--sensors 2 --short 1 --long 3 --lead 2 --tail 1 --pack 3", input: input)
      == CommandResult { stdout: packed_tremor }
  })
}

test "an outage, a gap or a rewind ends a block" with scenarios {
  input = """
    0 0 100 7
    1 1 101 7
    2 0 100 7
    3 - - -
    4 1 101 NaN
    5 500 600 7
    6 -500 -400 -
    7 500 600 8
    8 - - -
    9 - - -
    10 -500 -400 -
    11 500 x 7
    12 500 600 7
    12 -500 -400 7
    13 500 600 7

    """
  stdout = """
    0 quiet 0 2 0..1/3 100..101/3 7..7/3 9e01f35f
    1 event 5 sensors 1 2 ec69f4fd
    2 rows 3 -Ae^n}@o}@ -iEe^n}@o}@ --M-A 9ff8affb
    3 quiet 8 9 - - - 72874364
    4 rows 10 f^ ~W - 8f6b13f6
    5 gap 11 11 c97883ad
    6 rows 12 g^ od@ M 01d209aa
    7 rewind 12 12 ece93ece
    8 rows 12 f^o}@ ~Wo}@ M? f347ab4f

    """
  stderr = "keep-the-shaking: skipped line 12: {rows.Damage.bad_sample.message}\n"
  with_tool(() => {
    expect run_command("--sensors 3 --short 2 --long 3 --lead 2 --tail 2 --pack 100", input: input)
      == CommandResult { exit_code: 1, stdout, stderr }
  })
}

pub const packed_extremes = """
  0 quiet 9223372036854775803 9223372036854775804 0..0/2 0..0/2 01dd0b0c
  1 event 9223372036854775805 sensors 1 2 43bbadf3
  2 rows 9223372036854775805 }~~~~~~~~~~~N|~~~~~~~~~~~^ ~~~~~~~~~~~~N}~~~~~~~~~~~^ 8fa3b4c2
  3 rows 9223372036854775807 }~~~~~~~~~~~N ~~~~~~~~~~~~N 9b2368a7

  """

test "differences beyond 64 bits are packed exactly" with scenarios {
  input = """
    9223372036854775803 0 0
    9223372036854775804 0 0
    9223372036854775805 9223372036854775807 -9223372036854775808
    9223372036854775806 -9223372036854775808 9223372036854775807
    9223372036854775807 9223372036854775807 -9223372036854775808

    """
  with_tool(() => {
    expect run_command("--sensors 2 --short 1 --long 2 --lead 0 --tail 0 --pack 2", input: input)
      == CommandResult { stdout: packed_extremes }
  })
}

// With these options, the last row of `onset` starts an event, and is left in an unfinished block.
const in_threes = "--sensors 2 --short 1 --long 2 --lead 0 --tail 5 --pack 3"
const onset = "0 0 0\n1 0 0\n2 9 9\n"
pub const packed_onset = "0 quiet 0 1 0..0/2 0..0/2 9e80c9b8\n1 event 2 sensors 1 2 911af2a5\n"
pub const onset_block = "2 rows 2 Q Q 97c1e865\n"

test "a block is sent once it's full or a row can't join it, and no sooner" with scenarios {
  (more, sent) = each(
    ("3 0 0\n", ""),
    ("3 x 0\n# post\n", ""),
    ("3 0 0\n4 9 -\n", "2 rows 2 QPQ QP- 0fcd5e84\n"),
    ("3 - -\n", onset_block),
    ("3 - -\n\n", onset_block),
    ("4 0 0\n", "{onset_block}3 gap 3 3 d0e375f7\n"),
  )

  with_tool(() => {
    process = start_command(in_threes)
    process.type_text(onset)
    expect process.wait_for_exit(1h) is none
    expect process.stdout() == packed_onset

    process.type_text(more)
    expect process.wait_for_exit(1s) is none
    expect process.stdout() == packed_onset + sent
  })
}

test "a signal sends an unfinished block" with scenarios {
  with_tool(() => {
    process = start_command(in_threes)
    process.type_text(onset + "3 0 0")
    expect process.wait_for_exit(1s) is none

    process.signal(:term)
    expect process.wait_for_exit(1s) == 143
    expect process.stdout() == packed_onset + onset_block
  })
}

test "a failed read sends an unfinished block" with scenarios {
  with_failing_logger([onset + "3 0 0"], () => {
    ended = run_command(in_threes)
    expect ended.exit_code == 2 and ended.stdout == packed_onset + onset_block
  })
}

test "packed output is the model's, and unpacks to the plain output" with scenarios {
  var rng = random.new(each(1..=6))
  rows_per_block = each(1, 2, 7, 1000)
  rows = model.long_recording(edit rng)
  settings = random_settings(edit rng)
  input = with_endings(rows.map(row => row.line()))
  plain = model.output(rows, settings)
  packed = with_endings(model.packed(plain, rows_per_block).map(sent => sent.line))
  with_tool(() => {
    expect run_command("{arguments(settings)} --pack {rows_per_block}", input: input)
      == CommandResult { stdout: packed }
    expect run_command("--unpack", input: packed) == CommandResult { stdout: with_endings(plain) }
  })
}
