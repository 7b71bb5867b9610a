// Writes to the link, which is standard output, for as long as it keeps taking bytes.
import io
import tasks

// After a signal to stop, how long the link may take nothing before it's given up.
const patience = 30s

// A full pipe or socket only has room again once a whole page or an earlier write has been read. At
// 240 bytes a second, two writes of this size are read well within `patience`.
const piece_size = 2048

// A socket doesn't wake its writer until it's nearly empty, so room has to be looked for.
const retry_interval = 100ms

pub type WriteFailed { pub reason: LogLine }

// Either the link took this many bytes, or a signal or a time limit came before it took any.
type Offer = took(Size) | interrupted

// A signal to stop doesn't end this, since these lines are no longer held anywhere else.
pub fn send(lines: [u8]) {
  claim if succeeds { taken() == lines }

  var sent = 0
  while sent < lines.size {
    piece = lines[sent..].first_items(piece_size)

    // This offer has no time limit, so only a signal interrupts it, whether now or earlier.
    sent += match offer(piece) {
      :took(count) => count
      :interrupted => write_after_signal(piece)
    }
  }
}

// Gives the link `patience` to take some of the piece, and returns how many bytes it took.
fn write_after_signal(piece: [u8]) -> Size {
  claim if succeeds { result <= piece.size and taken() == piece[..result] }

  deadline = Clock.monotonic() + patience
  loop {
    is_last_try = Clock.monotonic() >= deadline
    if tasks.uncanceled(retry_interval, () => offer(piece)) is :took(count) { return count }
    if is_last_try {
      fail WriteFailed { reason: "the link took nothing for {patience}" }
    }
  }
}

// `io.write_stdout` wouldn't say how much was written before a signal or a time limit.
fn offer(piece: [u8]) -> Offer {
  claim if succeeds and result is :took(count) { count <= piece.size and taken() == piece[..count] }
  claim if succeeds and result is :interrupted { taken() == [] }

  reason = match Stdout.write_unbuffered(piece, more_ms: 0) {
    :done => return :took(piece.size)
    :torn(count) => return :took(count)
    :canceled | :timed_out => return :interrupted
    :failed(error) => error
    :malformed => :other
  }

  fail WriteFailed { reason: "{io.Error { path: "standard output", reason }}" }
}

// All that the link has taken so far.
pub spec fn taken() -> [u8] {
  Stdout.write_unbuffered.calls.flat_map(call => match call.result {
    some(:done) => call.args.data
    some(:torn(count)) if count > 0 => call.args.data.first_items(count)
    else => []
  })
}
