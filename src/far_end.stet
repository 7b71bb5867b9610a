// The far end of the link, which reads packed lines and writes the plain ones.
import io
import ./link { send }
import ./reading { Input }
import ./receiver { Receiver, received, without_cr }
import ./reports { Outcome }

// Each line's plain lines are written before the next is read, so nothing is ever held.
pub fn unpack(edit input: Input) -> Outcome {
  // Unless a write fails, the output is what the rules give for the lines that were read.
  claim if succeeds { link.taken() == received(packed_lines_read()).text }
  claim never uses Console except [Stdout.write_unbuffered]

  // It reads until the input ends or fails, and never takes a line that has no ending.
  claim if succeeds {
    last reading.wait_for_line returned false
      or last io.Reader.read_until returned none
      or io.Reader.fill failed _
      or io.Reader.read_until failed _
  }

  claim before io.Reader.read_until(reader, ending, _) {
    ending == '\n' and reader.buffered().has('\n')
  }

  claim reading.drop_line never called

  var receiver = Receiver()
  while input.next_packed_line() is some(line) {
    invariant receiver.heard == packed_lines_read()
      and link.taken() == received(receiver.heard).text

    plain = receiver.receive(line) catch damage {
      input.skip_line(damage.message)
      continue
    }

    send(plain)
  }

  outcome = input.outcome()
  if outcome is :complete and receiver.has_lost_lines { :lost_lines } else { outcome }
}

spec fn packed_lines_read() -> [List<u8>] {
  io.Reader.read_until.calls.flat_map(call => if call.result is some(some(line)) {
    [without_cr(line)]
  } else {
    []
  })
}
