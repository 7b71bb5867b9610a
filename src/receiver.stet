// Turns packed lines back into plain ones, and states what's missing between them.
import ./frames

pub type Receiver {
  last_line: List<u8> = [],  // the latest good line
  last_number: Int = -1,     // and its number, so that 0 is expected first
  pub readonly has_lost_lines: Bool = false,
}

pub fn Receiver.new() -> Receiver { Receiver {} }

// Takes a line without its ending, and returns what to write. Fails if the line is damaged.
pub fn Receiver.receive(edit self, line: [u8]) -> List<u8> {
  if line.is_empty() or line == @last_line { return [] }
  frame = frames.read(line)

  is_restart = frame.number <= @last_number
  lost = if is_restart { frame.number } else { frame.number - 1 - @last_number }
  var notices = ""
  if is_restart { notices.add("restart\n") }
  if lost > 0 {
    notices.add("lost {lost}\n")
    @has_lost_lines = true
  }

  @last_line = copy line
  @last_number = frame.number
  notices.into_bytes() + frame.plain
}
