// How a run says what went wrong: by messages on standard error, and by its exit code.

pub const program: Literal = "keep-the-shaking"

pub table Outcome | exit_code: u8 {
  complete        | 0
  damaged_lines   | 1
  lost_lines      | 1
  read_failed     | 2
  write_failed    | 3
}

// How many of a run's damaged lines are each reported. After those, only each power of ten is.
const full_reports = 100

// Counts damaged lines. Few are reported, since a standard error that's full blocks the program.
pub type SkippedLines { pub readonly count: Size = 0, next_power_of_ten: Int = 1 }

pub fn SkippedLines.new() -> SkippedLines { SkippedLines {} }

pub fn SkippedLines.add(edit self, line_number: Int, reason: LogLine) {
  @count += 1
  is_power_of_ten = @count == @next_power_of_ten
  if is_power_of_ten { @next_power_of_ten = 10 * @count }
  if @count <= full_reports or is_power_of_ten {
    Log.line("{program}: skipped line {line_number}: {reason}")
  }
}

// Gives the total, if any line went unreported.
pub fn SkippedLines.report_total(self) {
  if @count > full_reports { Log.line("{program}: skipped {@count} lines in total") }
}
