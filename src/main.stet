// The command: reads rows from a file or standard input, and writes each result as it's ready.
import cli
import io
import sockets
import tasks
import ./detector { Rules }
import ./filter { Filter }
import ./records { Record }
import ./rows { Count, Positive }
import ./sensors { Ratio, Tuning }

const program: Literal = "keep-the-shaking"

// How long a slow link gets, after a signal to stop, to take what the filter still holds.
const stop_grace = 30s

// Passes ground motion at full detail around tremors, and summarizes the quiet stretches.
// Each line of input is a sample number and then one integer, or -, for each sensor.
data Options {
  file: cli.FileOrDash?,     // the recording, or else standard input
  sensors: Positive,         // how many samples each row has
  agree: Positive = 2,       // how many sensors have to rise together to start an event
  short: Positive = 100,     // how many samples the recent shaking averages over
  long: Positive = 3000,     // how many samples the background averages over
  on: Ratio = 4,             // a sensor rises at this many times its background
  off: Ratio = 1.5,          // and settles below this many
  floor: Positive = 1,       // the least background to compare with, in counts
  lead: Count = 1000,        // how many rows to copy before an event
  tail: Count = 1000,        // how many rows to copy after the sensors settle
  summary: Positive = 1000,  // the most rows that one summary covers
}
  where agree <= sensors, "--agree is more than --sensors, so no event could start",
    short < long, "--short has to be less than --long",
    off <= on, "--off is above --on"

Options is cli.Cli { file as "FILE", on as "--on RATIO", off as "--off RATIO" }

fn Options.filter(self) -> Filter {
  tuning = Tuning { short: @short, long: @long, on: @on, off: @off, floor: @floor }
  Filter(Rules { tuning, agree: @agree, tail: @tail }, @lead, @summary)
}

table Outcome   | exit_code: u8 {
  complete      | 0
  damaged_lines | 1
  read_failed   | 2
  write_failed  | 3
  stopped       | 0  // The program then ends by the signal that stopped it.
}

type WriteFailed { error: io.Error }

fn send(ready: [Record]) {
  if ready.is_empty() { return }
  var text = ""
  for record in ready { text.add("{record.line()}\n") }

  // A signal stops the reading only, since these records are no longer held anywhere else.
  tasks.uncanceled(forever, () => io.write_stdout(text)) catch error { fail WriteFailed { error } }
}

// A damaged line is reported and skipped, since nobody is at the post to restart the filter.
fn feed(edit filter: Filter, options: Options) -> Outcome {
  var reader = io.reader_or_stdin(options.file?.path())
  var outcome = Outcome.complete, line_number = 0, ready = List<Record>()
  while reader.read_line() is some(line) {
    line_number += 1
    parsed = rows.parse(line, options.sensors) catch damage {
      Log.line("{program}: skipped line {line_number}: {damage.message}")
      outcome = :damaged_lines
      none
    }

    if parsed is some(row) { ready.append(filter.push(row)) }

    // The next read may wait or fail, and what's ready mustn't depend on it.
    if not reader.buffered().has('\n') { send(replace(edit ready, [])) }
  }

  outcome
}

// However the input ends, all that the filter holds is sent.
fn run(options: Options) -> Outcome {
  var filter = options.filter()
  outcome = feed(edit filter, options) catch io.Error(error) {
    if error.reason is :canceled {
      Outcome.stopped
    } else {
      Log.line("{program}: {error}")
      Outcome.read_failed
    }
  }

  send(filter.finish())
  outcome
}

fn main() -> u8 {
  options = cli.read<Options>(program) catch e { return cli.report(e) }
  (outcome, received) = sockets.until_signal([:int, :term, :hup], stop_grace, () => {
    run(options) catch failure {
      Log.line("{program}: output was lost: {failure.error}")
      Outcome.write_failed
    }
  })

  if received is some(signal) { Signals.exit_with_signal(signal) }
  outcome.exit_code
}
