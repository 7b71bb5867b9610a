// The end at the post, which reads rows, filters them, and sends each result as it's ready.
import io
import ./command_line { Options }
import ./filter { Filter }
import ./link { send }
import ./reading { Input, lines_read }
import ./records { Record, facts, written }
import ./reports { Outcome }
import ./rows { Positive, Row }
import ./sender { Sender, unpacks_to }
import ./summarizer { last_time, recording }

// However the input ends, all that the filter holds is sent.
pub fn run(options: Options, sensors: Positive, edit input: Input) -> Outcome {
  // Each line that's read is parsed once, and the reading goes on until the input ends or fails.
  claim rows.parse.calls.size == lines_read()
  claim before rows.parse(line, expected) {
    expected == sensors
      and rows.parse.calls.size == lines_read() - 1
      and last io.Reader.read_line returned some(read)
      and read == line
  }

  claim if succeeds {
    last reading.wait_for_line returned false
      or last reading.drop_line returned false
      or last io.Reader.read_line returned none
      or io.Reader.fill failed _
      or io.Reader.read_line failed _
  }

  // No line is read until its ending has come, so nothing from a cut one can be sent. It has to
  // come within the limit, and no more input than that is ever waited for.
  claim before io.Reader.read_line(reader, _) { reader.buffered().first_items(1_000_001).has('\n') }
  claim before io.Reader.fill(_, wanted) { wanted <= 1_000_001 }

  // Only a line that's past the limit is dropped unread.
  claim before reading.drop_line(reader) {
    reader.buffered().size > 1_000_000 and not reader.buffered().first_items(1_000_001).has('\n')
  }

  // Unless a write fails, the output is the filter's records, and they account for every row.
  claim if succeeds and options.pack is none { link.taken() == written(records_made()) }
  claim if succeeds and options.pack is not none {
    unpacks_to(link.taken(), written(records_made()))
  }

  claim if succeeds { facts(records_made()) == recording(rows_read()) }

  claim never uses Console except [Stdout.write_unbuffered]

  // One filter, set up as the options say, takes them all.
  claim Filter.new.calls.size == 1
  claim before Filter.new(rules, lead, summary) { options.are_followed_by(rules, lead, summary) }

  var filter = options.filter(), sender = Sender(options.pack)
  var ready = List<Record>(), is_copying = false
  while input.next_line() is some(line) {
    invariant link.taken() == sender.sent and sender.rows_per_block == options.pack
    invariant sender.given() + written(ready) == written(records_made())
    invariant facts(records_made()) + filter.held() == recording(rows_read())
    invariant rows.parse.calls.size == lines_read()
    invariant filter.detector.sensors.size <= sensors
    invariant filter.detector.previous == last_time(rows_read())

    spec earlier = rows_read()
    spec made = records_made()

    if parse_or_skip(line, sensors, edit input) is some(row) {
      decided = filter.push(row)

      // A row that isn't copied ends the block now, though its own summary may come much later.
      is_copying = decided.last() is some(:row(_))
      ready.append(decided)

      prove rows_read() == earlier + [row]
      prove last Filter.push returned records and records_made() == made + records
      proof summarizer.recording_grows(earlier, row)
    } else {
      prove rows_read() == earlier and records_made() == made
    }

    // The next read may wait, and what's ready mustn't wait with it.
    if not input.has_line_ready() { send(sender.lines(replace(edit ready, []), is_copying)) }
  }

  send(sender.lines(ready + filter.finish(), is_copying: false))
  input.outcome()
}

// Returns none for a blank line, a comment or a damaged line.
fn parse_or_skip(line: [u8], sensors: Positive, edit input: Input) -> Row? {
  rows.parse(line, sensors) catch damage {
    input.skip_line(damage.message)
    none
  }
}

// What the claims say has happened so far.

spec fn rows_read() -> [Row] {
  rows.parse.calls.flat_map(call => if call.result is some(some(row)) { [row] } else { [] })
}

spec fn records_made() -> [Record] {
  Filter.push.calls.flat_map(call => call.result else [])
    + Filter.finish.calls.flat_map(call => call.result else [])
}
