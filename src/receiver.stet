// Turns packed lines back into plain ones, and states what's missing between them.
import ./frames

pub type Receiver {
  last_line: List<u8> = [],  // the latest good line
  last_number: Int = -1,     // and its number, so that 0 is expected first
  pub readonly has_lost_lines: Bool = false,
  pub readonly heard: ProofOnly<List<List<u8>>> = proof_only([]),
}
  claim @last_line == received(@heard).last_line
  claim @last_number + 1 == received(@heard).expected and @last_number >= -1
  claim @has_lost_lines == received(@heard).has_lost_lines

pub fn Receiver.new() -> Receiver {
  claim result.heard == []

  Receiver {}
}

// Takes a line without its ending, and returns what to write. Fails if the line is damaged.
pub fn Receiver.receive(edit self, line: [u8]) -> List<u8> {
  claim @heard == old @heard + [line]
  claim received(@heard).text == received(old @heard).text + if succeeds { result } else { [] }
  claim fails == (line.size > 0 and frames.meaning(line) is none)

  proof hears_one_more(@heard, line)
  @heard = proof_only(@heard + [line])
  if line.is_empty() or line == @last_line { return [] }
  frame = frames.read(line)

  is_restart = frame.number <= @last_number
  lost = if is_restart { frame.number } else { frame.number - 1 - @last_number }
  var notices = ""
  if is_restart { notices.add("restart\n") }
  if lost > 0 {
    notices.add("lost {lost}\n")
    @has_lost_lines = true
  }

  @last_line = copy line
  @last_number = frame.number
  notices.into_bytes() + frame.plain
}

// Where the far end stands after some lines. `text` is all that it has written.
pub spec data Reception { text: List<u8>, expected: Int, last_line: List<u8>, has_lost_lines: Bool }

pub spec fn received(lines: [List<u8>]) -> Reception {
  claim result.expected >= 0
  claim result.last_line == []
    or frames.meaning(result.last_line) is some((number, _)) and result.expected == number + 1

  line = lines.last()
    else return Reception { text: [], expected: 0, last_line: [], has_lost_lines: false }
  after_line(received(lines[..lines.size - 1]), line)
}

spec fn after_line(before: Reception, line: [u8]) -> Reception {
  some((number, plain)) = frames.meaning(line) else return before
  if line == before.last_line { return before }

  (restart, expected) = if number < before.expected {
    ("restart\n".bytes, 0)
  } else {
    ("".bytes, before.expected)
  }

  Reception {
    text: before.text + restart + loss_notice(number - expected) + plain,
    expected: number + 1,
    last_line: line,
    has_lost_lines: before.has_lost_lines or number > expected,
  }
}

spec fn loss_notice(count: Int) -> [u8] {
  if count > 0 { "lost ".bytes + signed_decimal(count) + "\n".bytes } else { [] }
}

proof fn hears_one_more(earlier: [List<u8>], line: [u8]) {
  claim received(earlier + [line]) == after_line(received(earlier), line)
}

// Damaged lines leave no trace, however many there are.
pub proof fn damage_is_ignored(earlier: [List<u8>], damaged: [List<u8>]) {
  require every line in damaged { frames.meaning(line) is none }
  decreases damaged.size
  claim received(earlier + damaged) == received(earlier)

  if damaged.last() is some(line) {
    others = damaged[..damaged.size - 1]
    damage_is_ignored(earlier, others)
  }
}

// Whatever came earlier, a good line is written in full unless it repeats the last one.
pub proof fn good_line_is_written(earlier: [List<u8>], line: [u8], number: Int, plain: [u8]) {
  require frames.meaning(line) == (number, plain), line != received(earlier).last_line
  claim received(earlier + [line]).text.ends_with(plain)
}

// Between two good lines of one run, the exact count of those that were lost or damaged is stated.
pub proof fn loss_is_stated(earlier: [List<u8>], first: [u8], damaged: [List<u8>], second: [u8]) {
  require every line in damaged { frames.meaning(line) is none }
  claim if frames.meaning(first) is some((from, _))
      and frames.meaning(second) is some((to, plain))
      and from < to {
    received(earlier + [first] + damaged + [second]).text
      == received(earlier + [first]).text + loss_notice(to - from - 1) + plain
  }

  damage_is_ignored(earlier + [first], damaged)
}

// A line as it's read, up to its LF, without the CR of a CR LF.
pub spec fn without_cr(line: [u8]) -> [u8] { line.strip_suffix("\r") else line }
