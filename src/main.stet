// The command: reads rows from a file or standard input, and writes each result as it's ready.
import cli
import io
import ./filter { Filter }
import ./records { Record }
import ./rows { Positive }

const program: Literal = "keep-the-shaking"

// Passes ground motion at full detail around tremors, and summarizes the quiet stretches.
// Each line of input is a sample number and then one integer, or -, for each sensor.
data Options {
  file: cli.FileOrDash?,     // the recording, or else standard input
  sensors: Positive,         // how many samples each row has
  summary: Positive = 1000,  // the most rows that one summary covers
}

Options is cli.Cli { file as "FILE" }

table Outcome   | exit_code: u8 {
  complete      | 0
  damaged_lines | 1
  read_failed   | 2
  write_failed  | 3
}

type WriteFailed { error: io.Error }

fn send(ready: [Record]) {
  if ready.is_empty() { return }
  var text = ""
  for record in ready { text.add("{record.line()}\n") }
  io.write_stdout(text) catch error { fail WriteFailed { error } }
}

// A damaged line is reported and skipped, since nobody is at the post to restart the filter.
fn feed(edit filter: Filter, options: Options) -> Outcome {
  var reader = io.reader_or_stdin(options.file?.path())
  var outcome = Outcome.complete, line_number = 0, ready = List<Record>()
  while reader.read_line() is some(line) {
    line_number += 1
    parsed = rows.parse(line, options.sensors) catch damage {
      Log.line("{program}: skipped line {line_number}: {damage.message}")
      outcome = :damaged_lines
      none
    }

    if parsed is some(row) { ready.append(filter.push(row)) }

    // The next read may wait or fail, and what's ready mustn't depend on it.
    if not reader.buffered().has('\n') { send(replace(edit ready, [])) }
  }

  outcome
}

fn run(options: Options) -> Outcome {
  var filter = Filter(options.summary)
  outcome = feed(edit filter, options) catch io.Error(error) {
    Log.line("{program}: {error}")
    Outcome.read_failed
  }

  send(filter.finish())
  outcome
}

fn main() -> u8 {
  options = cli.read<Options>(program) catch e { return cli.report(e) }
  outcome = run(options) catch failure {
    Log.line("{program}: output was lost: {failure.error}")
    Outcome.write_failed
  }

  outcome.exit_code
}
