// The command, which runs either the end at the post or the far end.
// A panic would lose the rows that the filter holds.
must only panic explicitly

import cli
import ./command_line { Options, option_besides_unpack }
import ./far_end
import ./link { WriteFailed }
import ./post
import ./reading { Input }
import ./reports { Outcome, program }
import ./stopping { until_stopped }

pub fn main() -> u8 {
  claim before post.run(given, sensors, _) {
    any cli.read<Options>(_, _, _, _, _) returned options {
      identical(given, options) and options.sensors == sensors
    }
  }

  options = cli.read<Options>(program) catch e { return cli.report(e) }
  if options.unpack {
    if option_besides_unpack() is some(name) {
      return cli.report(cli.invalid(program, "--unpack can't be used with {name}"))
    }

    run_end(options.file?.path(), far_end.unpack)
  } else {
    sensors = options.sensors else return cli.report(cli.invalid(program, "--sensors is needed"))
    run_end(options.file?.path(), (edit input) => post.run(options, sensors, edit input))
  }
}

// Opens the input and runs one of the two ends on it, until that's done or a signal stops it.
fn run_end(path: Path?, end: fn(edit Input) -> Outcome fails WriteFailed) -> u8 {
  until_stopped(() => {
    var input = Input.open(path) else return Outcome.read_failed
    outcome = end(edit input) catch failure {
      Log.line("{program}: output was lost: {failure.reason}")
      Outcome.write_failed
    }

    input.skipped.report_total()
    outcome
  })
}
