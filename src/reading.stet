// Reads whole lines for either end, and keeps count of those that are damaged.
import io
import ./reports { Outcome, SkippedLines, program }

// A longer line of the filter's input is damaged. Every byte counts but its LF.
const max_line_bytes = 1_000_000

// There's no next line once the input has ended, a read has failed or a signal has come. `outcome`
// then says how the reading went.
pub type Input {
  reader: io.Reader,
  line_number: Size = 0,  // of the latest line
  pub readonly skipped: SkippedLines = SkippedLines(),
  has_failed: Bool = false,
}

// Opens the file, or else standard input. If it can't, it says why and returns none.
pub fn Input.open(path: Path?) -> Input? {
  reader = io.reader_or_stdin(path) catch error {
    report_read_error(error)
    return none
  }

  Input { reader }
}

// Returns the next whole line of a recording, without its ending.
pub fn Input.next_line(edit self) -> List<u8>? {
  claim lines_read() == if result is none { 0 } else { 1 }

  @next(max_line_bytes, (edit reader) => reader.read_line())
}

// Says whether that line has already come, so that `next_line` won't wait.
pub fn Input.has_line_ready(self) -> Bool {
  @reader.buffered().find('\n') is some(size) and size <= max_line_bytes
}

// Returns the next whole packed line, of any length, without its ending.
pub inline fn Input.next_packed_line(edit self) -> List<u8>? {
  // `read_line` would drop a byte-order mark, which no check covers.
  var line = try @next(Size.largest(), (edit reader) => reader.read_until('\n'))
  if line.ends_with("\r") { line.truncate(line.size - 1) }
  line
}

// Counts the latest line as damaged. The reading goes on, since nobody may be there to restart it.
pub fn Input.skip_line(edit self, reason: LogLine) { @skipped.add(@line_number, reason) }

pub fn Input.outcome(self) -> Outcome {
  if @has_failed { :read_failed } else if @skipped.count > 0 { :damaged_lines } else { :complete }
}

// Skips any lines that are too long, and then has `read` take one whose ending has come. It's
// inline for speed, as `next_packed_line` is.
inline fn Input.next(
  edit self,
  max_bytes: Size,
  read: fn(edit io.Reader) -> List<u8>? fails io.Error,
) -> List<u8>? {
  {
    while wait_for_line(edit @reader, max_bytes) {
      @line_number += 1
      if not starts_with_long_line(@reader.buffered(), max_bytes) { return read(edit @reader) }

      @skip_line("it's longer than 1,000,000 bytes")
      if not drop_line(edit @reader) { break }
    }
  } catch error {
    report_read_error(error)
    @has_failed = not is_signal(error)
    return none
  }

  // Whatever follows the last LF may have been cut in the middle of a number.
  if not @reader.buffered().is_empty() {
    @line_number += 1
    @skip_line("it has no line ending")
  }

  none
}

// Reads until a whole line is buffered, or more than `max_bytes` of one. Returns false if the input
// ends first. `read_line` alone wouldn't say whether its line had an ending.
fn wait_for_line(edit reader: io.Reader, max_bytes: Size) -> Bool {
  claim if succeeds {
    result == (reader.buffered().has('\n') or reader.buffered().size > max_bytes)
  }

  claim if succeeds and not result {
    last io.Reader.fill(_, wanted) returned size and size < wanted
  }

  var searched = 0
  while not reader.buffered()[searched..].has('\n') {
    invariant searched <= reader.buffered().size and not reader.buffered()[..searched].has('\n')

    searched = reader.buffered().size
    if searched > max_bytes { break }
    if reader.fill(searched + 1) == searched { return false }
  }

  true
}

fn starts_with_long_line(buffered: [u8], max_bytes: Size) -> Bool {
  buffered.size > max_bytes and not buffered[..max_bytes + 1].has('\n')
}

// Drops a line and its LF as they come. Returns false if the input ends first.
fn drop_line(edit reader: io.Reader) -> Bool {
  claim if succeeds and not result { reader.buffered() == [] and last io.Reader.fill returned 0 }

  loop {
    if reader.buffered().find('\n') is some(at) {
      reader.skip(at + 1)
      return true
    }

    reader.skip(reader.buffered().size)
    if reader.fill(1) == 0 { return false }
  }
}

fn report_read_error(error: io.Error) {
  if not is_signal(error) { Log.line("{program}: {error}") }
}

// A signal to stop cancels the read that's waiting, which is no fault of the input's.
fn is_signal(error: io.Error) -> Bool { error.reason is :canceled }

// How many lines of a recording have been read so far.
pub spec fn lines_read() -> Int {
  io.Reader.read_line.calls.count(call => call.result is some(some(_)))
}
