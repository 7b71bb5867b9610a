// Copied rows that share one packed line, whose body is such as "rows 7 A@g^ iE@vB".
import ./rows { Row, Time, written_samples }
import ./words

pub type Block { pub readonly rows: List<Row> }
  // Its rows follow each other, and come from the same sensors.
  claim @rows.size > 0 and @rows[0].samples.size > 0
  claim every at, row in @rows {
    row.time == @rows[0].time + at and row.samples.size == @rows[0].samples.size
  }

pub fn Block.new(take row: Row) -> Block {
  proved require row.samples.size > 0
  claim result.rows == [row]

  Block { rows: [row] }
}

// Says whether the row comes straight after the block's last one, from the same sensors.
pub fn Block.is_followed_by(self, row: Row) -> Bool {
  row.time - @rows.size == @rows[0].time and row.samples.size == @rows[0].samples.size
}

pub fn Block.add(edit self, take row: Row) {
  require @is_followed_by(row)
  claim @rows == old @rows + [row]

  @rows.push(row)
}

pub fn Block.body(self) -> List<u8> {
  claim meaning(result) == plain(@rows)
  claim result.size > 0 and not result.has('\n')

  var body = "rows {@rows[0].time}".into_bytes()
  for sensor in 0..@rows[0].samples.size {
    invariant body == written(@rows[0].time, @rows, sensor)

    samples = @rows.map(row => row.samples[sensor])
    body.push(' ')
    body.append(words.write(samples))
  }

  proof reads_back(self)
  body
}

// Returns the plain lines that a body stands for, or none if it's a damaged block.
pub fn unpack(body: [u8]) -> List<u8>? {
  claim result == meaning(body)

  if body != "rows".bytes and not body.starts_with("rows ") { return concat([body, "\n"]) }

  parts = body.split(' ').list()
  if parts.size < 3 { return none }
  first = try Time.of(try parts[1].to_int())
  var columns = List<List<Int?>>()
  for word in parts[2..] { columns.push(try words.read(word)) }

  prove columns == columns_of(parts[2..])
  count = columns[0].size
  if count == 0 or columns.any(column => column.size != count) { return none }
  if count - 1 > Int.max_value() - first { return none }

  var lines = List<u8>()
  for at in 0..count {
    invariant lines == table_lines(first, columns, at)

    samples = columns.map(column => column[at])
    lines.extend(Row { time: first + at, samples }.line())
    lines.push('\n')
  }

  lines
}

// The plain lines that a body stands for, or none if it's a damaged block.
pub spec fn meaning(body: [u8]) -> [u8]? {
  if body != "rows".bytes and not body.starts_with("rows ") { return body + "\n".bytes }

  parts = body.parts(' ')
  if parts.size < 3 { return none }
  first = try parsed_int(parts[1])
  if any word in parts[2..] { words.meaning(word, 0) is none } { return none }

  columns = columns_of(parts[2..])
  count = columns[0].size
  if count == 0 or any column in columns { column.size != count } { return none }
  if first < 0 or first + count - 1 > Int.max_value() { return none }
  table_lines(first, columns, count)
}

spec fn columns_of(all: [List<u8>]) -> [List<Int?>] {
  all.map(word => words.meaning(word, 0) else [])
}

spec fn across(columns: [List<Int?>], at: Int) -> [Int?] {
  columns.map(column => if 0 <= at < column.size { column[at] } else { none })
}

spec fn table_lines(first: Int, columns: [List<Int?>], count: Int) -> [u8] {
  if count <= 0 { return [] }
  at = count - 1
  table_lines(first, columns, at)
    + signed_decimal(first + at)
    + written_samples(across(columns, at))
    + "\n".bytes
}

// The lines that these rows have without --pack.
pub spec fn plain(all: [Row]) -> [u8] { all.flat_map(row => row.written() + "\n".bytes) }

spec fn samples_of(all: [Row], sensor: Int) -> [Int?] {
  all.map(row => if 0 <= sensor < row.samples.size { row.samples[sensor] } else { none })
}

// A block's body, with the words of this many sensors.
spec fn written(first: Int, all: [Row], sensors: Int) -> [u8] {
  if sensors <= 0 { return "rows ".bytes + signed_decimal(first) }
  written(first, all, sensors - 1) + [' '] + words.written(samples_of(all, sensors - 1), 0)
}

proof fn reads_back(block: Block) {
  spec all = block.rows
  spec first = all[0].time
  spec sensors = all[0].samples.size
  spec body = written(first, all, sensors)
  claim meaning(body) == plain(all)
  claim body.size > 0 and not body.has('\n')

  body_splits(first, all, sensors)
  parts = body.parts(' ')
  prove every sensor in 0..sensors {
    words.meaning(parts[2..][sensor], 0) == samples_of(all, sensor)
  } by {
    words.reads_back(samples_of(all, sensor), 0)
  }

  columns = columns_of(parts[2..])
  prove every sensor, column in columns { column == samples_of(all, sensor) }
  table_is_plain(first, columns, all, all.size)
}

proof fn body_splits(first: Int, all: [Row], sensors: Int) {
  require sensors >= 0
  decreases sensors

  spec body = written(first, all, sensors)
  spec parts = body.parts(' ')
  claim body.starts_with("rows ") and not body.has('\n')
  claim parts.size == sensors + 2 and parts[1] == signed_decimal(first)
  claim every sensor in 0..sensors {
    parts[sensor + 2] == words.written(samples_of(all, sensor), 0)
  }

  if sensors > 0 { body_splits(first, all, sensors - 1) }
}

proof fn table_is_plain(first: Int, columns: [List<Int?>], all: [Row], count: Int) {
  require 0 <= count <= all.size
  require every at, row in all {
    row.time == first + at and across(columns, at) == row.samples
  }

  decreases count
  claim table_lines(first, columns, count) == plain(all[..count])

  if count > 0 { table_is_plain(first, columns, all, count - 1) }
}
