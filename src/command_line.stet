// The options, and the filter that they set up.
import cli
import ./detector { Rules }
import ./filter { Filter }
import ./rows { Count, Positive }
import ./sensors { Ratio, Tuning }

// Passes ground motion at full detail around tremors, and summarizes the quiet stretches.
// Each line of input is a sample number and then one integer, or -, for each sensor.
pub data Options {
  file: cli.FileOrDash?,     // the recording, or else standard input
  sensors: Positive?,        // how many samples each row has, which is needed unless unpacking
  agree: Positive = 2,       // how many sensors it takes to start an event
  within: Count = 0,         // how long a vote goes on counting
  short: Positive = 100,     // how many samples the recent shaking averages over
  long: Positive = 3000,     // how many samples the background averages over
  on: Ratio = 4,             // a sensor rises at this many times its background
  off: Ratio = 1.5,          // and settles below this many
  floor: Positive = 1,       // the least background to compare with, in counts
  lead: Count = 1000,        // how many rows to copy before an event
  tail: Count = 1000,        // how many rows to copy after the sensors settle
  summary: Positive = 1000,  // the most rows that one summary covers
  pack: Positive? = none,    // number and check each line, and copy rows in blocks of this many
  unpack: Bool = false,      // turn packed lines back into plain ones, and take no other option
}
  where if sensors is some(count) { agree <= count },
    "--agree is more than --sensors, so no event could start",
    short < long, "--short has to be less than --long",
    off <= on, "--off is above --on"

Options is cli.Cli { file as "FILE", on as "--on RATIO", off as "--off RATIO" }

// Options can't tell a default from the same value when it's given, so this looks at the arguments.
pub fn option_besides_unpack() -> Text? {
  for argument in Env.args() {
    if argument == "--" { break }
    if argument.starts_with("--") and argument != "--unpack" { return argument.cut('=').0 }
  }

  none
}

pub fn Options.filter(self) -> Filter {
  tuning = Tuning { short: @short, long: @long, on: @on, off: @off, floor: @floor }
  Filter(Rules { tuning, agree: @agree, within: @within, tail: @tail }, @lead, @summary)
}

pub spec fn Options.are_followed_by(self, rules: Rules, lead: Int, summary: Int) -> Bool {
  Tuning { short, long, on, off, floor } = rules.tuning
  short == @short
    and long == @long
    and on == @on
    and off == @off
    and floor == @floor
    and rules.agree == @agree
    and rules.within == @within
    and rules.tail == @tail
    and lead == @lead
    and summary == @summary
}
