// Turns records into the bytes that go over the link, either plain or packed.
import ./blocks { Block }
import ./frames
import ./receiver { received, without_cr }
import ./records { Record, written }
import ./rows { Positive, Row }

pub type Sender {
  pub readonly rows_per_block: Positive?,                    // The output is plain if this is none.
  number: Size = 0,                                          // of the next packed line
  open: Block? = none,                                       // the block that's still taking rows
  pub readonly sent: ProofOnly<List<u8>> = proof_only([]),   // all that it has returned
  pub readonly plain: ProofOnly<List<u8>> = proof_only([]),  // and what that stands for
}
  claim if @rows_per_block is none {
    @sent == @plain and @open is none
  } else {
    is_run(@sent, @number, @plain)
  }

pub fn Sender.new(rows_per_block: Positive?) -> Sender {
  claim result.rows_per_block == rows_per_block and result.sent == [] and result.given() == []

  Sender { rows_per_block }
}

// The plain lines of all the records that it has been given, whether they're sent or held.
pub spec fn Sender.given(self) -> [u8] {
  if @open is some(block) { @plain + blocks.plain(block.rows) } else { @plain }
}

// Returns the lines to write. An unfinished block is only held back if `is_copying` says that the
// next row may still join it.
pub fn Sender.lines(edit self, ready: [Record], is_copying: Bool) -> List<u8> {
  claim @has_sent(old self, result) and @given() == (old self).given() + written(ready)
  claim is_copying or @plain == @given()

  rows_per_block = @rows_per_block else {
    text = plain_lines(ready).into_bytes()
    (@sent, @plain) = (proof_only(@sent + text), proof_only(@plain + text))
    return text
  }

  var lines = List<u8>()
  for at, record in ready {
    invariant @has_sent(old self, lines) and @given() == (old self).given() + written(ready[..at])

    lines.append(@pack(record, rows_per_block))
  }

  if not is_copying { lines.append(@close()) }
  lines
}

fn plain_lines(ready: [Record]) -> Text {
  claim result.bytes == written(ready)

  var text = ""
  for record in ready { text.add("{record.line()}\n") }
  text
}

fn Sender.pack(edit self, record: Record, rows_per_block: Positive) -> List<u8> {
  proved require @rows_per_block is not none
  claim @has_sent(old self, result) and @given() == (old self).given() + written([record])

  // A block needs a word. The command's rows always have a sensor.
  if record is :row(row) and row.samples.size > 0 { return @pack_row(row, rows_per_block) }
  closed = @close()
  proof stands_for_itself(record)
  closed + @frame(record.line())
}

fn Sender.pack_row(edit self, row: Row, rows_per_block: Positive) -> List<u8> {
  proved require @rows_per_block is not none and row.samples.size > 0
  claim @has_sent(old self, result) and @given() == (old self).given() + blocks.plain([row])

  var lines = List<u8>()
  if edit @open is some(block) and block.is_followed_by(row) {
    block.add(row)
  } else {
    lines = @close()
    @open = Block(row)
  }

  if @open is some(latest) and latest.rows.size >= rows_per_block { lines.append(@close()) }
  lines
}

// Ends the open block, if there is one.
fn Sender.close(edit self) -> List<u8> {
  claim @has_sent(old self, result) and @given() == (old self).given() and @open is none

  if @open.take() is some(block) { @frame(block.body()) } else { [] }
}

fn Sender.frame(edit self, body: [u8]) -> List<u8> {
  proved require @rows_per_block is not none and @open is none
  proved require body.size > 0 and not body.has('\n') and blocks.meaning(body) is not none
  claim @has_sent(old self, result) and @open is none
  claim blocks.meaning(body) is some(more) and @plain == old @plain + more

  line = frames.write(@number, body)
  spec more = blocks.meaning(body) else []
  proof frames.reads_back(@number, body, more)
  proof run_grows(@sent, @number, @plain, line, more)
  (@sent, @plain) = (proof_only(@sent + line + ['\n']), proof_only(@plain + more))
  @number += 1
  line + ['\n']
}

spec fn Sender.has_sent(self, before: Sender, lines: [u8]) -> Bool {
  @rows_per_block == before.rows_per_block and @sent == before.sent + lines
}

// The output is whole lines, for which the far end writes exactly `plain`.
pub spec fn unpacks_to(output: [u8], plain: [u8]) -> Bool {
  (output.size == 0 or output[output.size - 1] == '\n') and received(lines_in(output)).text == plain
}

spec fn lines_in(output: [u8]) -> [List<u8>] {
  parts = output.parts('\n')
  parts[..parts.size - 1].map(part => without_cr(part))
}

spec fn is_run(output: [u8], count: Int, plain: [u8]) -> Bool {
  unpacks_to(output, plain) and received(lines_in(output)).expected == count
}

proof fn run_grows(output: [u8], count: Int, plain: [u8], line: [u8], more: [u8]) {
  require is_run(output, count, plain), frames.meaning(line) == (count, more)
  require not line.has('\n'), not line.ends_with("\r")
  claim is_run(output + line + ['\n'], count + 1, plain + more)

  lines_grow(output, line)
}

proof fn lines_grow(output: [u8], line: [u8]) {
  require output.size == 0 or output[output.size - 1] == '\n', not line.has('\n')
  claim lines_in(output + line + ['\n']) == lines_in(output) + [without_cr(line)]

  if output.size > 0 {
    earlier = output[..output.size - 1]
    prove output == earlier + ['\n']
  }
}

// No record's line can be taken for a block, or for two lines.
proof fn stands_for_itself(record: Record) {
  spec line = record.written()
  claim line.size > 0 and not line.has('\n') and blocks.meaning(line) == written([record])
}
