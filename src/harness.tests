// Runs the real main on a simulated machine, for all the tests that try the whole command.
import random
import system
import tasks
import unix
import server/scenarios { start_command }
import ./detector { Rules }
import ./main
import ./model

// The machine has a recording of two rows, in a file named "in".
pub fn with_tool(scene: fn()) {
  scenarios.run(main.main, autostart: false, files: [("in", "0 1 2\r\n1 3 -\n")], scene)
}

pub fn with_endings(lines: [Text]) -> Text { lines.map(line => "{line}\n").join("") }

// Each signal that stops the command, and the exit code that a shell then gives.
pub const stop_signals: List<(unix.SignalKind, Int)> = [(:term, 143), (:int, 130), (:hup, 129)]

// All of an input of this size has been read before anything is sent.
pub const first_read = 4096

pub fn arguments(settings: model.Settings) -> Text {
  Rules { tuning, agree, within, tail } = settings.rules()
  "--sensors 3 --agree {agree} --within {within} --short {tuning.short} --long {tuning.long}"
    + " --on {tuning.on} --off {tuning.off} --floor {tuning.floor}"
    + " --lead {settings.lead} --tail {tail} --summary {1 + settings.summary}"
}

pub fn random_settings(edit rng: random.Rng) -> model.Settings {
  model.Settings {
    short: rng.below(4),
    long: rng.below(4),
    on: rng.below(4),
    off: rng.below(4),
    floor: rng.below(4),
    agree: rng.below(4),
    within: rng.below(4),
    lead: rng.below(4),
    tail: rng.below(4),
    summary: rng.below(4),
  }
}

// A logger that gives one of its pieces to each read, and then breaks.
shared type FailingLogger { pieces: List<Text> }

FailingLogger is Stdin {
  fn read(edit self, _max_bytes: Int) -> Stdin.read {
    if @pieces.is_empty() { :failed(:other) } else { :ok(@pieces.remove(0).into_bytes()) }
  }

  fn read_into(edit self, edit into: [u8]) -> Stdin.read_into {
    system.copy_input_(@read(into.size), edit into)
  }

  forward open_file, stat_file
}

pub fn with_failing_logger(pieces: [Text], scene: fn()) {
  scenarios.run(() => {
    with Stdin = FailingLogger { pieces } { main.main() }
  }, autostart: false, scene)
}

// A link that makes room for `gulp` more bytes after each pause, until it has taken `most`.
type SlowLink {
  pause: Duration,
  gulp: Size = 1000,
  most: Size = Size.largest(),
  opened: MonotonicTime,
  taken: Int = 0,
}

SlowLink is Stdout {
  fn write_unbuffered(edit self, data: [u8], _more_ms: Int) -> Stdout.write_unbuffered {
    var count = 0
    loop {
      pauses = (Clock.monotonic() - @opened) / @pause
      part = data[count..].first_items(min(pauses * @gulp, @most) - @taken)
      if not part.is_empty() {
        written = tasks.uncanceled(forever, () => Stdout.write_unbuffered(part, 0))
        expect written is :done
      }

      count += part.size
      @taken += part.size
      if count == data.size { return :done }

      ended = tasks.sleep(@opened + @pause * (pauses + 1) - Clock.monotonic())
      if ended is :woke { continue }
      if count > 0 { return :torn(count) }
      return if ended is :canceled { :canceled } else { :timed_out }
    }
  }

  forward write, flush
}

pub fn with_slow_link(
  pause: Duration,
  gulp: Size = 1000,
  most: Size = Size.largest(),
  scene: fn(),
) {
  scenarios.run(() => {
    with Stdout = SlowLink { pause, gulp, most, opened: Clock.monotonic() } { main.main() }
  }, autostart: false, scene)
}

// The ways that the reading of an input with a damaged line can end.
pub table Ending | exit_code: Int | message: Str? {
  end_of_input   | 1              | none
  cut_line       | 1              | none
  failed_read    | 2              | "\"standard input\": the system reported an error"
  lost_output    | 3              | "output was lost: \"standard output\": it's closed"
  signal         | 143            | none
}

fn Ending.with_logger(self, input: Str, scene: fn()) {
  if self is :failed_read {
    with_failing_logger(input.bytes.chunks(first_read).map(piece => piece.utf8_lossy()), scene)
  } else {
    with_tool(scene)
  }
}

// Runs the command, ends its reading in this way, and expects these messages and no others.
pub fn Ending.expect_messages(self, options: Str, input: Str, messages: [Text]) {
  @with_logger(input, () => {
    process = start_command(options)
    if self is :lost_output { process.close_output() }
    process.type_text(input)
    _ = process.wait_for_exit(1s)

    if self is :signal { process.signal(:term) } else { process.close_input() }
    expect process.wait_for_exit(1s) == @exit_code
    expect process.stderr() == with_endings(messages.map(message => "keep-the-shaking: {message}"))
  })
}
