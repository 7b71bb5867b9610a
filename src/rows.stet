// The rows of a recording, and their form as lines of text.

// A sample number. It goes up by one with each row of an unbroken recording.
pub type Time = Int where it >= 0

pub type Count = Int where it >= 0
pub type Positive = Int where it >= 1

// What the sensors read at one time. A sensor that gave no reading has none.
pub data Row { time: Time, samples: List<Int?> }

pub fn Row.has_samples(self) -> Bool { @samples.any(sample => sample is not none) }

pub table Damage | message: LogLine {
  bad_time       | "the time isn't a whole number from 0 up that fits in 64 bits"
  bad_sample     | "a sample is neither - nor an integer that fits in 64 bits"
  too_few        | "there are fewer samples than sensors"
  too_many       | "there are more samples than sensors"
}

// Reads a line such as "1200 15 -3 -". Returns none for a blank line or a comment.
pub fn parse(line: [u8], sensors: Int) -> Row? {
  claim if succeeds and result is some(row) { row.samples.size == sensors and spells(line, row) }

  // No line that spells a row for these sensors is skipped.
  claim every row: Row {
    if spells(line, row) and row.samples.size == sensors { succeeds and result == row }
  }

  var words = line.words()
  first = try words.next()
  if first.starts_with("#") { return none }
  time = Time.of(first.to_int() else fail Damage.bad_time) else fail Damage.bad_time

  var samples = List<Int?>()
  while words.next() is some(word) {
    invariant words.remaining() == line.word_list()[samples.size + 1..]

    samples.push(parse_sample(word))
  }

  if samples.size < sensors { fail Damage.too_few }
  if samples.size > sensors { fail Damage.too_many }
  Row { time, samples }
}

fn parse_sample(word: [u8]) -> Int? {
  claim if succeeds { spells_sample(word, result) }
  claim every sample: Int? {
    if spells_sample(word, sample) { succeeds and result == sample }
  }

  if word == "-".bytes or word.equals_no_case_ascii("NaN") { return none }
  some(word.to_int() else fail Damage.bad_sample)
}

// Returns the line that `parse` reads back as this row, without a line ending.
pub fn Row.line(self) -> Text {
  claim result.bytes == @written()

  var line = "{@time}"
  for sample in @samples {
    line.add(if sample is some(value) { " {value}" } else { " -" })
  }

  line
}

pub spec fn Row.written(self) -> [u8] { signed_decimal(@time) + written_samples(@samples) }

pub spec fn written_samples(samples: [Int?]) -> [u8] {
  samples.flat_map(sample => " ".bytes + written_sample(sample))
}

spec fn written_sample(sample: Int?) -> [u8] {
  if sample is some(value) { signed_decimal(value) } else { "-".bytes }
}

// The line's words are the row's time, and then its samples.
pub spec fn spells(line: [u8], row: Row) -> Bool {
  words = line.word_list()
  words.size == row.samples.size + 1
    and parsed_int(words[0]) == row.time
    and every at, sample in row.samples { spells_sample(words[at + 1], sample) }
}

spec fn spells_sample(word: [u8], sample: Int?) -> Bool {
  value = sample else return word is ['-'] | ['N' | 'n', 'A' | 'a', 'N' | 'n']
  parsed_int(word) == value
}

// A copy is exact: it spells the row, so `parse` reads the same row back from it.
pub proof fn copy_is_exact(row: Row) {
  claim spells(row.written(), row)

  row_splits(row)
}

// A written row splits back into the words that it was made from.
proof fn row_splits(row: Row) {
  claim row.written().word_list()
    == [signed_decimal(row.time)] + row.samples.map(sample => written_sample(sample))

  samples_split(row.samples)
}

proof fn samples_split(samples: [Int?]) {
  decreases samples.size
  claim written_samples(samples).word_list() == samples.map(sample => written_sample(sample))
  claim written_samples(samples).size == 0 or written_samples(samples)[0] == ' '

  if samples.size > 0 {
    samples_split(samples[1..])
    prove samples == [samples[0]] + samples[1..]
  }
}
