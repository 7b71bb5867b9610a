// The command: reads rows from a file or standard input, and writes each result as it's ready.
import cli
import io
import ./rows

const program: Literal = "keep-the-shaking"

// Passes ground motion at full detail around tremors, and summarizes the quiet stretches.
// Each line of input is a sample number and then one integer, or -, for each sensor.
data Options {
  file: cli.FileOrDash?,  // the recording, or else standard input
  sensors: Positive,      // how many samples each row has
}

type Positive = Int where it >= 1

Options is cli.Cli { file as "FILE" }

table Outcome   | exit_code: u8 {
  complete      | 0
  damaged_lines | 1
  read_failed   | 2
  write_failed  | 3
}

type WriteFailed { error: io.Error }

fn send(text: Str) {
  io.write_stdout(text) catch error { fail WriteFailed { error } }
}

// A damaged line is reported and skipped, since nobody is at the post to restart the filter.
fn filter_input(options: Options) -> Outcome {
  var reader = io.reader_or_stdin(options.file?.path())
  var outcome = Outcome.complete, line_number = 0, output = ""
  while reader.read_line() is some(line) {
    line_number += 1
    parsed = rows.parse(line, options.sensors) catch damage {
      Log.line("{program}: skipped line {line_number}: {damage.message}")
      outcome = :damaged_lines
      none
    }

    if parsed is some(row) { output.add("{row.line()}\n") }

    // The next read may wait, and nothing that's ready should wait with it.
    if not reader.buffered().has('\n') { send(replace(edit output, "")) }
  }

  outcome
}

fn main() -> u8 {
  options = cli.read<Options>(program) catch e { return cli.report(e) }
  outcome = filter_input(options) catch e {
    return match e {
      io.Error(error) => io.report(Outcome.read_failed.exit_code, "{program}: {error}")
      WriteFailed(failure) =>
        io.report(Outcome.write_failed.exit_code, "{program}: output was lost: {failure.error}")
    }
  }

  outcome.exit_code
}
