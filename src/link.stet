// Writes to the link, which is standard output, for as long as it keeps taking bytes.
import io
import tasks

// After a signal to stop, how long the link may take nothing before it's given up.
const patience = 30s

// A full pipe or socket only has room again once a whole page or an earlier write has been read. At
// 240 bytes a second, two writes of this size are read well within `patience`.
const piece_size = 2048

// A socket doesn't wake its writer until it's nearly empty, so room has to be looked for.
const retry_interval = 100ms

pub type WriteFailed { pub reason: LogLine }

// A signal stops the reading only, since these lines are no longer held anywhere else.
pub fn send(lines: [u8]) {
  claim if succeeds { taken() == lines }

  var sent = 0
  while sent < lines.size { sent += write_some(lines[sent..].first_items(piece_size)) }
}

// Waits until the link takes some of the piece, and returns how many bytes it took.
fn write_some(piece: [u8]) -> Size {
  claim if succeeds { result <= piece.size and taken() == piece[..result] }

  var count = offer(piece)
  if count > 0 { return count }

  // Only a signal ends that wait.
  deadline = Clock.monotonic() + patience
  loop {
    is_last_try = Clock.monotonic() >= deadline
    count = tasks.uncanceled(retry_interval, () => offer(piece))
    if count > 0 { return count }
    if is_last_try {
      fail WriteFailed { reason: "the link took nothing for {patience}" }
    }
  }
}

// `io.write_stdout` wouldn't say how much was written before a signal or a time limit.
fn offer(piece: [u8]) -> Size {
  claim if succeeds { result <= piece.size and taken() == piece[..result] }

  reason = match Stdout.write_unbuffered(piece, more_ms: 0) {
    :done => return piece.size
    :torn(count) => return count
    :canceled | :timed_out => return 0
    :failed(error) => error
    :malformed => :other
  }

  fail WriteFailed { reason: "{io.Error { path: "standard output", reason }}" }
}

// All that the link has taken so far.
pub spec fn taken() -> [u8] {
  Stdout.write_unbuffered.calls.flat_map(call => match call.result {
    some(:done) => call.args.data
    some(:torn(count)) if count > 0 => call.args.data.first_items(count)
    else => []
  })
}
