// The command: reads rows from a file or standard input, and writes each result as it's ready.
// A panic would lose the rows that the filter holds.
must only panic explicitly

import cli
import io
import sockets
import ./command_line { Options, option_besides_unpack }
import ./filter { Filter }
import ./link { WriteFailed, send }
import ./packing { last_time, recording }
import ./reading { Input }
import ./receiver { Receiver, received, without_cr }
import ./records { Record, facts, written }
import ./reports { Outcome, program }
import ./rows { Positive, Row }
import ./sender { Sender, unpacks_to }

// However the input ends, all that the filter holds is sent.
fn run(options: Options, sensors: Positive, edit input: Input) -> Outcome {
  // Each line that's read is parsed once, and the reading goes on until the input ends or fails.
  claim rows.parse.calls.size == lines_read()
  claim before rows.parse(line, expected) {
    expected == sensors
      and rows.parse.calls.size == lines_read() - 1
      and last io.Reader.read_line returned some(read)
      and read == line
  }

  claim if succeeds {
    last reading.wait_for_line returned false
      or last reading.drop_line returned false
      or last io.Reader.read_line returned none
      or io.Reader.fill failed _
      or io.Reader.read_line failed _
  }

  // No line is read until its ending has come, so nothing from a cut one can be sent. It has to
  // come within the limit, and no more input than that is ever waited for.
  claim before io.Reader.read_line(reader, _) { reader.buffered().first_items(1_000_001).has('\n') }
  claim before io.Reader.fill(_, wanted) { wanted <= 1_000_001 }

  // Only a line that's past the limit is dropped unread.
  claim before reading.drop_line(reader) {
    reader.buffered().size > 1_000_000 and not reader.buffered().first_items(1_000_001).has('\n')
  }

  // Unless a write fails, the output is the filter's records, and they account for every row.
  claim if succeeds and options.pack is none { link.taken() == written(records_made()) }
  claim if succeeds and options.pack is not none {
    unpacks_to(link.taken(), written(records_made()))
  }

  claim if succeeds { facts(records_made()) == recording(rows_read()) }

  claim never uses Console except [Stdout.write_unbuffered]

  // One filter, set up as the options say, takes them all.
  claim Filter.new.calls.size == 1
  claim before Filter.new(rules, lead, summary) { options.are_followed_by(rules, lead, summary) }

  var filter = options.filter(), sender = Sender(options.pack)
  var ready = List<Record>(), is_copying = false
  while input.next_line() is some(line) {
    invariant link.taken() == sender.sent and sender.rows_per_block == options.pack
    invariant sender.taken() + written(ready) == written(records_made())
    invariant facts(records_made()) + filter.held() == recording(rows_read())
    invariant rows.parse.calls.size == lines_read()
    invariant filter.detector.sensors.size <= sensors
    invariant filter.detector.previous == last_time(rows_read())

    spec earlier = rows_read()
    spec made = records_made()
    parsed = rows.parse(line, sensors) catch damage {
      input.skip_line(damage.message)
      none
    }

    if parsed is some(row) {
      prove rows_read() == earlier + [row]
      proof packing.recording_grows(earlier, row)
      decided = filter.push(row)
      prove records_made() == made + decided

      // A row that isn't copied ends the block now, though its own summary may come much later.
      is_copying = decided.last() is some(:row(_))
      ready.append(decided)
    } else {
      prove rows_read() == earlier and records_made() == made
    }

    // The next read may wait, and what's ready mustn't wait with it.
    if not input.has_line_ready() { send(sender.lines(replace(edit ready, []), is_copying)) }
  }

  send(sender.lines(ready + filter.finish(), is_copying: false))
  input.outcome()
}

// Each line's plain lines are written before the next is read, so nothing is ever held.
fn unpack(edit input: Input) -> Outcome {
  // Unless a write fails, the output is what the rules give for the lines that were read.
  claim if succeeds { link.taken() == received(packed_lines_read()).text }
  claim never uses Console except [Stdout.write_unbuffered]

  // It reads until the input ends or fails, and never takes a line that has no ending.
  claim if succeeds {
    last reading.wait_for_line returned false
      or last io.Reader.read_until returned none
      or io.Reader.fill failed _
      or io.Reader.read_until failed _
  }

  claim before io.Reader.read_until(reader, ending, _) {
    ending == '\n' and reader.buffered().has('\n')
  }

  var receiver = Receiver()
  while input.next_packed_line() is some(line) {
    invariant receiver.heard == packed_lines_read()
      and link.taken() == received(receiver.heard).text

    plain = receiver.receive(line) catch damage {
      input.skip_line(damage.message)
      continue
    }

    send(plain)
  }

  outcome = input.outcome()
  if outcome is :complete and receiver.has_lost_lines { :lost_lines } else { outcome }
}

// Opens the input and runs one of the two ends on it, until that's done or a signal stops it.
fn run_end(path: Path?, end: fn(edit Input) -> Outcome fails WriteFailed) -> u8 {
  until_stopped(() => {
    var input = Input.open(path) else return Outcome.read_failed
    outcome = end(edit input) catch failure {
      Log.line("{program}: output was lost: {failure.reason}")
      Outcome.write_failed
    }

    input.skipped.report_total()
    outcome
  })
}

// Both ends stop in the same ways, and only `send` decides when to give up. Returns the exit code.
fn until_stopped(work: fn() -> Outcome) -> u8 {
  (outcome, stopped_by) = sockets.until_signal([:int, :term, :hup], forever, work)
  signal = stopped_by else return outcome.exit_code
  Signals.exit_with_signal(signal)

  // After a 0, Stet would report a write that the signal cut short, though its rest was sent.
  signal.exit_code()
}

fn main() -> u8 {
  claim before run(given, sensors, _) {
    any cli.read<Options>(_, _, _, _, _) returned options {
      identical(given, options) and options.sensors == sensors
    }
  }

  options = cli.read<Options>(program) catch e { return cli.report(e) }
  if options.unpack {
    if option_besides_unpack() is some(name) {
      return cli.report(cli.invalid(program, "--unpack can't be used with {name}"))
    }

    run_end(options.file?.path(), unpack)
  } else {
    sensors = options.sensors else return cli.report(cli.invalid(program, "--sensors is needed"))
    run_end(options.file?.path(), (edit input) => run(options, sensors, edit input))
  }
}

// What the claims say has happened so far.

spec fn lines_read() -> Int {
  io.Reader.read_line.calls.count(call => call.result is some(some(_)))
}

spec fn packed_lines_read() -> [List<u8>] {
  io.Reader.read_until.calls.flat_map(call => if call.result is some(some(line)) {
    [without_cr(line)]
  } else {
    []
  })
}

spec fn rows_read() -> [Row] {
  rows.parse.calls.flat_map(call => if call.result is some(some(row)) { [row] } else { [] })
}

spec fn records_made() -> [Record] {
  Filter.push.calls.flat_map(call => call.result else [])
    + Filter.finish.calls.flat_map(call => call.result else [])
}
