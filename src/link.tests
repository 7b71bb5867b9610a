// What the command does when the link closes or stalls, with no signal to stop.
import server/scenarios { start_command }
import ./harness { with_slow_link, with_tool }
import ./pack { packed_onset }

test "a link that goes away is reported, even if the input goes on" with scenarios {
  with_tool(() => {
    process = start_command(each("--sensors 2 in", "--sensors 2 --summary 1 --lead 0"))
    process.close_output()
    process.type_text("0 1 2\n")
    expect process.wait_for_exit(1m) == 3
    expect process.stderr().starts_with("keep-the-shaking: output was lost: ")
  })
}

test "--unpack reports lost output" with scenarios {
  with_tool(() => {
    process = start_command("--unpack")
    process.close_output()
    process.type_text(packed_onset)
    expect process.wait_for_exit(1m) == 3
    expect process.stderr().starts_with("keep-the-shaking: output was lost: ")
  })
}

test "without a signal, a link that's down for a day loses nothing" with scenarios {
  with_slow_link(24h, () => {
    process = start_command("--sensors 2", piped_input: "0 1 2\n1 3 4\n".bytes)
    expect process.wait_for_exit(25h) == 0
    expect process.stdout() == "quiet 0 1 1..3/2 2..4/2\n"
  })
}
