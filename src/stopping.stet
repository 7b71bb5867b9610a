// How either end stops on SIGINT, SIGTERM or SIGHUP.
//
// A signal doesn't break the work off. It only interrupts each wait from then on. So `Input` has no
// next line, and the end finishes as it would at the end of its input, by sending what it holds.
// `link.send` goes on through the interruptions, and it alone decides when to give the link up.
import sockets
import unix
import ./reports { Outcome }

// Does the work, and returns the code for main to return.
pub fn until_stopped(work: fn() -> Outcome) -> u8 {
  (outcome, stopped_by) = sockets.until_signal([:int, :term, :hup], grace: forever, work)
  if stopped_by is some(signal) { end_by_signal(signal) } else { outcome.exit_code }
}

// Shells and service managers expect a stopped program to end by its signal, whatever its outcome.
// `exit_with_signal` doesn't exit, though. It only arranges that ending for when main returns, so
// main still needs a code. Nobody sees it, but it mustn't be 0, or Stet would report a write that
// the signal cut short, though `link.send` went on to send the rest.
fn end_by_signal(signal: unix.SignalKind) -> u8 {
  Signals.exit_with_signal(signal)
  signal.exit_code()
}
