// The command: reads rows from a file or standard input, and writes each result as it's ready.
// A panic would lose the rows that the filter holds.
must only panic explicitly

import cli
import io
import sockets
import ./command_line { Options, option_besides_unpack }
import ./filter { Filter }
import ./link { WriteFailed, send }
import ./packing { last_time, recording }
import ./receiver { Receiver, received, without_cr }
import ./records { Record, facts, written }
import ./rows { Positive, Row }
import ./sender { Sender, unpacks_to }

const program: Literal = "keep-the-shaking"

// How many of a run's damaged lines are each reported.
const full_reports = 100

// A longer line of the filter's input is damaged. Every byte counts but its LF.
const max_line_bytes = 1_000_000

table Outcome   | exit_code: u8 {
  complete      | 0
  damaged_lines | 1
  lost_lines    | 1
  read_failed   | 2
  write_failed  | 3
  stopped       | 0  // The program then ends by the signal that stopped it.
}

// Counts a damaged line. Few are reported, since a standard error that's full blocks the program.
fn report_skipped(edit skipped: Size, line_number: Int, reason: LogLine) -> Outcome {
  skipped += 1
  if skipped <= full_reports or is_power_of_ten(skipped) {
    Log.line("{program}: skipped line {line_number}: {reason}")
  }

  :damaged_lines
}

fn is_power_of_ten(number: Size) -> Bool {
  var rest = number
  while rest >= 10 and rest % 10 == 0 { rest /= 10 }
  rest == 1
}

fn report_read_error(error: io.Error) -> Outcome {
  if error.reason is :canceled { return :stopped }
  Log.line("{program}: {error}")
  :read_failed
}

// Reads until a whole line is buffered, or more than `max_bytes` of one. Returns false if the input
// ends first. `read_line` alone wouldn't say whether its line had an ending.
fn wait_for_line(edit reader: io.Reader, max_bytes: Size = Size.largest()) -> Bool {
  claim if succeeds {
    result == (reader.buffered().has('\n') or reader.buffered().size > max_bytes)
  }

  claim if succeeds and not result {
    last io.Reader.fill(_, wanted) returned size and size < wanted
  }

  var searched = 0
  while not reader.buffered()[searched..].has('\n') {
    invariant searched <= reader.buffered().size and not reader.buffered()[..searched].has('\n')

    searched = reader.buffered().size
    if searched > max_bytes { break }
    if reader.fill(searched + 1) == searched { return false }
  }

  true
}

fn starts_with_long_line(buffered: [u8]) -> Bool {
  buffered.size > max_line_bytes and not buffered[..max_line_bytes + 1].has('\n')
}

// Drops a line and its LF as they come. Returns false if the input ends first.
fn drop_line(edit reader: io.Reader) -> Bool {
  claim if succeeds and not result { reader.buffered() == [] and last io.Reader.fill returned 0 }

  loop {
    if reader.buffered().find('\n') is some(at) {
      reader.skip(at + 1)
      return true
    }

    reader.skip(reader.buffered().size)
    if reader.fill(1) == 0 { return false }
  }
}

// A damaged line is reported and skipped, since nobody is at the post to restart the filter.
// If a read fails, `ready` has any records that are still to be sent.
fn feed(
  edit filter: Filter,
  edit ready: List<Record>,
  edit sender: Sender,
  edit skipped: Size,
  options: Options,
  sensors: Positive,
) -> Outcome {
  proved require ready == [] and filter.held() == [] and filter.detector.previous is none
  proved require filter.detector.sensors == []
  proved require sender.sent == [] and sender.taken() == []
  claim sender.rows_per_block == old sender.rows_per_block
  claim if succeeds or fails io.Error(_) {
    link.taken() == sender.sent and sender.taken() + written(ready) == written(records_made())
  }

  claim rows.parse.calls.size == lines_read()
  claim facts(records_made()) + filter.held() == recording(rows_read())

  var reader = io.reader_or_stdin(options.file?.path())
  var outcome = Outcome.complete, line_number = 0, is_copying = false
  while wait_for_line(edit reader, max_line_bytes) {
    invariant link.taken() == sender.sent and sender.rows_per_block == old sender.rows_per_block
    invariant sender.taken() + written(ready) == written(records_made())
    invariant facts(records_made()) + filter.held() == recording(rows_read())
    invariant rows.parse.calls.size == lines_read()
    invariant filter.detector.sensors.size <= sensors
    invariant filter.detector.previous == last_time(rows_read())

    spec earlier = rows_read()
    spec made = records_made()
    line_number += 1
    parsed = if starts_with_long_line(reader.buffered()) {
      outcome = report_skipped(edit skipped, line_number, "it's longer than 1,000,000 bytes")
      if not drop_line(edit reader) { break }
      none
    } else {
      line = reader.read_line() else break
      rows.parse(line, sensors) catch damage {
        outcome = report_skipped(edit skipped, line_number, damage.message)
        none
      }
    }

    if parsed is some(row) {
      prove rows_read() == earlier + [row]
      proof packing.recording_grows(earlier, row)
      decided = filter.push(row)
      prove records_made() == made + decided

      // A row that isn't copied ends the block now, though its own summary may come much later.
      is_copying = decided.last() is some(:row(_))
      ready.append(decided)
    } else {
      prove rows_read() == earlier and records_made() == made
    }

    // Both accounts balance here too, in case the write fails.
    prove facts(records_made()) + filter.held() == recording(rows_read())
    prove sender.taken() + written(ready) == written(records_made())

    // The next read may wait, and what's ready mustn't wait with it.
    if not reader.buffered().has('\n') { send(sender.lines(replace(edit ready, []), is_copying)) }
  }

  // Whatever follows the last LF may have been cut in the middle of a number.
  if not reader.buffered().is_empty() {
    line_number += 1
    outcome = report_skipped(edit skipped, line_number, "it has no line ending")
  }

  outcome
}

// However the input ends, all that the filter holds is sent.
fn run(options: Options, sensors: Positive, edit skipped: Size) -> Outcome {
  // Each line that's read is parsed once, and the reading goes on until the input ends or fails.
  claim rows.parse.calls.size == lines_read()
  claim before rows.parse(line, expected) {
    expected == sensors
      and rows.parse.calls.size == lines_read() - 1
      and last io.Reader.read_line returned some(read)
      and read == line
  }

  claim if succeeds {
    last wait_for_line returned false
      or last drop_line returned false
      or last io.Reader.read_line returned none
      or io.Reader.fill failed _
      or io.Reader.read_line failed _
      or io.reader_or_stdin failed _
  }

  // No line is read until its ending has come, so nothing from a cut one can be sent. It has to
  // come within the limit, and no more input than that is ever waited for.
  claim before io.Reader.read_line(reader, _) { reader.buffered().first_items(1_000_001).has('\n') }
  claim before io.Reader.fill(_, wanted) { wanted <= 1_000_001 }

  // Only a line that's past the limit is dropped unread.
  claim before drop_line(reader) {
    reader.buffered().size > 1_000_000 and not reader.buffered().first_items(1_000_001).has('\n')
  }

  // Unless a write fails, the output is the filter's records, and they account for every row.
  claim if succeeds and options.pack is none { link.taken() == written(records_made()) }
  claim if succeeds and options.pack is not none {
    unpacks_to(link.taken(), written(records_made()))
  }

  claim if succeeds { facts(records_made()) == recording(rows_read()) }

  claim never uses Console except [Stdout.write_unbuffered]

  // One filter, set up as the options say, takes them all.
  claim Filter.new.calls.size == 1
  claim before Filter.new(rules, lead, summary) { options.are_followed_by(rules, lead, summary) }

  var filter = options.filter(), ready = List<Record>(), sender = Sender(options.pack)
  outcome = feed(
    edit filter,
    edit ready,
    edit sender,
    edit skipped,
    options,
    sensors,
  ) catch io.Error(error) {
    report_read_error(error)
  }

  // The proof is slow without these steps, which follow the output through each of the two writes.
  spec made = records_made()
  spec read_rows = rows_read()
  prove facts(made) + filter.held() == recording(read_rows)
  prove link.taken() == sender.sent and sender.taken() + written(ready) == written(made)
  send(sender.lines(ready, is_copying: false))
  prove link.taken() == sender.sent and sender.taken() == written(made)
  rest = filter.finish()
  send(sender.lines(rest, is_copying: false))
  prove link.taken() == sender.sent and sender.plain == written(made) + written(rest)
  prove records_made() == made + rest
  prove facts(made) + facts(rest) == recording(read_rows) and rows_read() == read_rows
  prove facts(made + rest) == recording(read_rows)
  outcome
}

// Each line's plain lines are written before the next is read, so nothing is ever held.
fn unpack(options: Options, edit skipped: Size) -> Outcome {
  // Unless a write fails, the output is what the rules give for the lines that were read.
  claim if succeeds or fails io.Error(_) { link.taken() == received(packed_lines_read()).text }
  claim never uses Console except [Stdout.write_unbuffered]

  // It reads until the input ends or fails, and never takes a line that has no ending.
  claim if succeeds {
    last wait_for_line returned false or last io.Reader.read_until returned none
  }

  claim before io.Reader.read_until(reader, ending, _) {
    ending == '\n' and reader.buffered().has('\n')
  }

  var reader = io.reader_or_stdin(options.file?.path()), receiver = Receiver()
  var outcome = Outcome.complete, line_number = 0

  // `read_line` would drop a byte-order mark, which no check covers.
  while wait_for_line(edit reader) and reader.read_until('\n') is some(line) {
    invariant receiver.heard == packed_lines_read()
      and link.taken() == received(receiver.heard).text

    line_number += 1
    plain = receiver.receive(line.strip_suffix("\r") else line) catch damage {
      outcome = report_skipped(edit skipped, line_number, damage.message)
      continue
    }

    send(plain)
  }

  if not reader.buffered().is_empty() {
    line_number += 1
    outcome = report_skipped(edit skipped, line_number, "it has no line ending")
  }

  if receiver.has_lost_lines { :lost_lines } else { outcome }
}

// Both ends stop in the same ways, and only `send` decides when to give up. `work` counts the
// lines that it skips. Returns the exit code.
fn until_stopped(work: fn(edit Size) -> Outcome fails WriteFailed) -> u8 {
  (outcome, stopped_by) = sockets.until_signal([:int, :term, :hup], forever, () => {
    var skipped: Size = 0
    ended = work(edit skipped) catch failure {
      Log.line("{program}: output was lost: {failure.reason}")
      Outcome.write_failed
    }

    if skipped > full_reports { Log.line("{program}: skipped {skipped} lines in total") }
    ended
  })

  signal = stopped_by else return outcome.exit_code
  Signals.exit_with_signal(signal)

  // After a 0, Stet would report a write that the signal cut short, though its rest was sent.
  signal.exit_code()
}

fn main() -> u8 {
  claim before run(given, sensors, _) {
    any cli.read<Options>(_, _, _, _, _) returned options {
      identical(given, options) and options.sensors == sensors
    }
  }

  options = cli.read<Options>(program) catch e { return cli.report(e) }
  if options.unpack {
    if option_besides_unpack() is some(name) {
      return cli.report(cli.invalid(program, "--unpack can't be used with {name}"))
    }

    until_stopped((edit skipped) => unpack(options, edit skipped) catch io.Error(error) {
      report_read_error(error)
    })
  } else {
    sensors = options.sensors else return cli.report(cli.invalid(program, "--sensors is needed"))
    until_stopped((edit skipped) => run(options, sensors, edit skipped))
  }
}

// What the claims say has happened so far.

spec fn lines_read() -> Int {
  io.Reader.read_line.calls.count(call => call.result is some(some(_)))
}

spec fn packed_lines_read() -> [List<u8>] {
  io.Reader.read_until.calls.flat_map(call => if call.result is some(some(line)) {
    [without_cr(line)]
  } else {
    []
  })
}

spec fn rows_read() -> [Row] {
  rows.parse.calls.flat_map(call => if call.result is some(some(row)) { [row] } else { [] })
}

spec fn records_made() -> [Record] {
  Filter.push.calls.flat_map(call => call.result else [])
    + Filter.finish.calls.flat_map(call => call.result else [])
}
