// What stands in for a quiet stretch of rows.
import ./rows { Row, Time }

// The smallest and largest of the samples that one sensor gave, and how many there were.
pub data Range { min: Int, max: Int, count: Int }

pub type Summary {
  pub readonly first: Time,
  pub readonly last: Time,
  pub readonly ranges: List<Range?>,  // A sensor that gave no samples at all has none.
  pub readonly rows: ProofOnly<List<Row>>,
}
  // It stands for one row at each time from first to last.
  claim @first <= @last and @rows.size == @last - @first + 1
  claim every at, row in @rows { row.time == @first + at and row.samples.size == @ranges.size }

  // Each range is true of its sensor's samples in those rows.
  claim every sensor, range in @ranges { describes(range, column(@rows, sensor)) }

// The samples that one sensor gave in these rows.
spec fn column(rows: [Row], sensor: Int) -> [Int] {
  rows.flat_map(row => if row.samples.get(sensor) is some(some(value)) { [value] } else { [] })
}

spec fn describes(range: Range?, values: [Int]) -> Bool {
  some(Range { min, max, count }) = range else return values.size == 0
  count == values.size
    and values.has(min)
    and values.has(max)
    and every value in values { min <= value <= max }
}

pub fn Summary.new(row: Row) -> Summary {
  claim result.rows == [row]

  ranges = row.samples.map(sample => widened(none, sample))
  Summary { first: row.time, last: row.time, ranges, rows: proof_only([row]) }
}

// Says whether the row comes straight after the summary's last one, from the same sensors.
pub fn Summary.is_followed_by(self, row: Row) -> Bool {
  row.time - 1 == @last and row.samples.size == @ranges.size
}

pub fn Summary.add(edit self, row: Row) {
  require @is_followed_by(row)
  claim @rows == old @rows + [row]

  @ranges = List.filled_by(@ranges.size, sensor => widened(@ranges[sensor], row.samples[sensor]))
  @last = row.time
  @rows = proof_only(@rows + [row])
}

fn widened(range: Range?, sample: Int?) -> Range? {
  value = sample else return range
  known = range else return Range { min: value, max: value, count: 1 }
  count = known.count.checked_add(1) else panic("no run lasts for 2^63 rows")
  Range { min: min(known.min, value), max: max(known.max, value), count }
}

// Returns a line such as "quiet 0 99 -3..4/100 -2..5/97 -".
pub fn Summary.line(self) -> Text {
  claim result.bytes == @written()

  var line = "quiet {@first} {@last}"
  for range in @ranges {
    line.add(if range is some(known) { " {known.min}..{known.max}/{known.count}" } else { " -" })
  }

  line
}

pub spec fn Summary.written(self) -> [u8] {
  "quiet {@first} {@last}".bytes + @ranges.flat_map(range => written_range(range))
}

spec fn written_range(range: Range?) -> [u8] {
  some(Range { min, max, count }) = range else return " -".bytes
  " {min}..{max}/{count}".bytes
}
