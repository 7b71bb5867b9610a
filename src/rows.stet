// The rows of a recording, and their form as lines of text.

// A sample number. It goes up by one with each row of an unbroken recording.
pub type Time = Int where it >= 0

pub type Count = Int where it >= 0
pub type Positive = Int where it >= 1

// What the sensors read at one time. A sensor that gave no reading has none.
pub data Row { time: Time, samples: List<Int?> }

pub table Damage | message: LogLine {
  bad_time       | "the time isn't a whole number from 0 up that fits in 64 bits"
  bad_sample     | "a sample is neither - nor an integer that fits in 64 bits"
  too_few        | "there are fewer samples than sensors"
  too_many       | "there are more samples than sensors"
}

// Reads a line such as "1200 15 -3 -". Returns none for a blank line or a comment.
pub fn parse(line: [u8], sensors: Int) -> Row? {
  claim if succeeds and result is some(row) { row.samples.size == sensors }

  var words = line.words()
  first = try words.next()
  if first.starts_with("#") { return none }
  time = Time.of(first.to_int() else fail Damage.bad_time) else fail Damage.bad_time

  var samples = List<Int?>()
  while words.next() is some(word) { samples.push(parse_sample(word)) }
  if samples.size < sensors { fail Damage.too_few }
  if samples.size > sensors { fail Damage.too_many }
  Row { time, samples }
}

fn parse_sample(word: [u8]) -> Int? {
  if word == "-".bytes { return none }
  some(word.to_int() else fail Damage.bad_sample)
}

// Returns the line that `parse` reads back as this row, without a line ending.
pub fn Row.line(self) -> Text {
  var line = "{@time}"
  for sample in @samples {
    line.add(if sample is some(value) { " {value}" } else { " -" })
  }

  line
}
