// Turns records into the bytes that go over the link, either plain or packed.
import ./blocks { Block }
import ./frames
import ./records { Record }
import ./rows { Count, Positive, Row }

pub type Sender {
  pub readonly rows_per_block: Positive?,  // The output is plain if this is none.
  number: Count = 0,                       // of the next packed line
  open: Block? = none,                     // the block that's still taking rows
}

pub fn Sender.new(rows_per_block: Positive?) -> Sender { Sender { rows_per_block } }

// Returns the lines to write. An unfinished block is only held back if `is_copying` says that the
// next row may still join it.
pub fn Sender.lines(edit self, ready: [Record], is_copying: Bool) -> List<u8> {
  rows_per_block = @rows_per_block else return plain_lines(ready).into_bytes()
  var lines = List<u8>()
  for record in ready { lines.append(@pack(record, rows_per_block)) }
  if not is_copying { lines.append(@close()) }
  lines
}

fn plain_lines(ready: [Record]) -> Text {
  var text = ""
  for record in ready { text.add("{record.line()}\n") }
  text
}

fn Sender.pack(edit self, record: Record, rows_per_block: Positive) -> List<u8> {
  // A block needs a word. The command's rows always have a sensor.
  if record is :row(row) and row.samples.size > 0 { return @pack_row(row, rows_per_block) }
  closed = @close()
  closed + @frame(record.line())
}

fn Sender.pack_row(edit self, row: Row, rows_per_block: Positive) -> List<u8> {
  proved require row.samples.size > 0

  var lines = List<u8>()
  if edit @open is some(block) and block.is_followed_by(row) {
    block.add(row)
  } else {
    lines = @close()
    @open = Block(row)
  }

  if @open is some(latest) and latest.rows.size >= rows_per_block { lines.append(@close()) }
  lines
}

// Ends the open block, if there is one.
fn Sender.close(edit self) -> List<u8> {
  if @open.take() is some(block) { @frame(block.body()) } else { [] }
}

fn Sender.frame(edit self, body: [u8]) -> List<u8> {
  line = frames.write(@number, body)
  @number += 1
  line + ['\n']
}
