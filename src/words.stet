// One sensor's samples in a block, as a word such as "A-@_@".

// A number is written in base 32, lowest digit first. These are the characters for a digit of 0.
const last_zero = 63
const inner_zero = 95  // for every digit but the last

// No difference between two samples has a code this large.
const code_limit: i128 = 1 << 65

pub fn write(samples: [Int?]) -> List<u8> {
  var word = List<u8>(), previous = 0
  for sample in samples {
    if sample is some(value) {
      difference = i128(value) - previous
      add_digits(edit word, if difference < 0 { -2 * difference - 1 } else { 2 * difference })
      previous = value
    } else {
      word.push('-')
    }
  }

  word
}

fn add_digits(edit word: List<u8>, code: i128) {
  require code >= 0

  var rest = code
  while rest >= 32 {
    word.push(u8(inner_zero + rest % 32))
    rest /= 32
  }

  word.push(u8(last_zero + rest))
}

// Returns none if the word is unfinished, has other characters, or has a sample beyond 64 bits.
pub fn read(word: [u8]) -> List<Int?>? {
  var samples = List<Int?>(), previous = 0, rest = word
  while not rest.is_empty() {
    if rest[0] == '-' {
      samples.push(none)
      rest = rest[1..]
    } else {
      size = 1 + try rest.find_where(byte => byte < inner_zero)
      code = try read_digits(rest[..size])
      previous = try Int.of(previous + if code % 2 == 0 { code / 2 } else { -(code + 1) / 2 })
      samples.push(previous)
      rest = rest[size..]
    }
  }

  samples
}

// It starts at the highest digit, so that no number of needless zeros can overflow.
fn read_digits(digits: [u8]) -> i128? {
  var code: i128 = 0
  for byte in reverse digits {
    if byte is not '?'..='~' { return none }
    code = 32 * code + (byte - last_zero) % 32
    if code >= code_limit { return none }
  }

  code
}
