// Copied rows that share one packed line, whose body is such as "rows 7 A@g^ iE@vB".
import ./rows { Row, Time }
import ./words

pub type Block { pub readonly rows: List<Row> }

pub fn Block.new(take row: Row) -> Block { Block { rows: [row] } }

// Says whether the row comes straight after the block's last one, from the same sensors.
pub fn Block.is_followed_by(self, row: Row) -> Bool {
  row.time - @rows.size == @rows[0].time and row.samples.size == @rows[0].samples.size
}

pub fn Block.add(edit self, take row: Row) {
  require @is_followed_by(row)

  @rows.push(row)
}

pub fn Block.body(self) -> List<u8> {
  var body = "rows {@rows[0].time}".into_bytes()
  for sensor in 0..@rows[0].samples.size {
    body.push(' ')
    body.append(words.write(@rows.map(row => row.samples[sensor])))
  }

  body
}

// Returns the plain lines that a body stands for, or none if it's a damaged block.
pub fn unpack(body: [u8]) -> List<u8>? {
  if body != "rows".bytes and not body.starts_with("rows ") { return concat([body, "\n"]) }

  parts = body.split(' ').list()
  if parts.size < 3 { return none }
  first = try Time.of(try parts[1].to_int())
  var columns = List<List<Int?>>()
  for word in parts[2..] { columns.push(try words.read(word)) }

  count = columns[0].size
  if count == 0 or columns.any(column => column.size != count) { return none }
  if count - 1 > Int.max_value() - first { return none }

  var lines = List<u8>()
  for at in 0..count {
    lines.extend(Row { time: first + at, samples: columns.map(column => column[at]) }.line())
    lines.push('\n')
  }

  lines
}
