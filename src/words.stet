// One sensor's samples in a block, as a word such as "A-@_@".

// A number is written in base 32, lowest digit first. These are the characters for a digit of 0.
const last_zero = 63
const inner_zero = 95  // for every digit but the last

// No difference between two samples has a code this large.
const code_limit: i128 = 1 << 65

pub fn write(samples: [Int?]) -> List<u8> {
  claim result == written(samples, 0)

  var word = List<u8>(), previous = 0
  for at, sample in samples {
    invariant word + written(samples[at..], previous) == written(samples, 0)

    if sample is some(value) {
      difference = i128(value) - previous
      add_digits(edit word, if difference < 0 { -2 * difference - 1 } else { 2 * difference })
      previous = value
    } else {
      word.push('-')
    }
  }

  word
}

fn add_digits(edit word: List<u8>, code: i128) {
  require code >= 0
  claim word == old word + digits_of(code)

  var rest = code
  while rest >= 32 {
    word.push(u8(inner_zero + rest % 32))
    rest /= 32
  }

  word.push(u8(last_zero + rest))
}

// Returns none if the word is unfinished, has other characters, or has a sample beyond 64 bits.
pub fn read(word: [u8]) -> List<Int?>? {
  claim result == meaning(word, 0)

  var samples = List<Int?>(), previous = 0, rest = word
  while not rest.is_empty() {
    invariant meaning(word, 0) == followed_by(samples, meaning(rest, previous))

    if rest[0] == '-' {
      samples.push(none)
      rest = rest[1..]
    } else {
      size = 1 + try rest.find_where(byte => byte < inner_zero)
      code = try read_digits(rest[..size])
      previous = try Int.of(previous + if code % 2 == 0 { code / 2 } else { -(code + 1) / 2 })
      samples.push(previous)
      rest = rest[size..]
    }
  }

  samples
}

// It starts at the highest digit, so that no number of needless zeros can overflow.
fn read_digits(digits: [u8]) -> i128? {
  claim if result is some(code) { 0 <= code < code_limit and code == value_of(digits) }
  claim (result is not none) == (are_digits(digits) and value_of(digits) < code_limit)

  var code: i128 = 0
  for byte in reverse digits {
    if byte is not '?'..='~' { return none }
    code = 32 * code + (byte - last_zero) % 32
    if code >= code_limit { return none }
  }

  code
}

// The word for these samples, if `previous` is the sample before them.
pub spec fn written(samples: [Int?], previous: Int) -> [u8] {
  claim every byte in result { byte is '-' | '?'..='~' }

  if samples.size == 0 { return [] }
  value = samples[0] else return ['-'] + written(samples[1..], previous)
  digits_of(code_of(value - previous)) + written(samples[1..], value)
}

spec fn code_of(difference: Int) -> Int {
  if difference < 0 { -2 * difference - 1 } else { 2 * difference }
}

spec fn digits_of(code: Int) -> [u8] {
  claim result.size > 0 and are_digits(result)

  if code < 32 { [u8(63 + max(code, 0))] } else { [u8(63 + 32 + code % 32)] + digits_of(code / 32) }
}

// The samples that a word gives after `previous`, or none if it's damaged.
pub spec fn meaning(word: [u8], previous: Int) -> [Int?]? {
  decreases word.size

  if word.size == 0 { return [] }
  if word[0] == '-' { return followed_by([none], meaning(word[1..], previous)) }
  size = 1 + try word.find_where(byte => byte < inner_zero)
  code = value_of(word[..size])
  sample = previous + if code % 2 == 0 { code / 2 } else { -(code + 1) / 2 }
  if not are_digits(word[..size]) or not fits(sample) { return none }
  followed_by([sample], meaning(word[size..], sample))
}

spec fn followed_by(samples: [Int?], more: [Int?]?) -> [Int?]? { samples + try more }

spec fn are_digits(digits: [u8]) -> Bool {
  every byte in digits { 63 <= byte < 63 + 64 }
}

spec fn value_of(digits: [u8]) -> Int {
  claim result >= 0

  if digits.size == 0 {
    0
  } else {
    (Int(digits[0]) - 63).floor_mod(32) + 32 * value_of(digits[1..])
  }
}

pub spec fn fits(sample: Int?) -> Bool {
  if sample is some(value) { Int.min_value() <= value <= Int.max_value() } else { true }
}

// A word gives back the samples that it was written from.
pub proof fn reads_back(samples: [Int?], previous: Int) {
  require every sample in samples { fits(sample) }
  decreases samples.size
  claim meaning(written(samples, previous), previous) == samples

  if samples.size > 0 {
    reads_back(samples[1..], samples[0] else previous)
    if samples[0] is some(value) {
      digits = digits_of(code_of(value - previous))
      word = written(samples, previous)
      digits_read_back(code_of(value - previous))
      prove word.find_where(byte => byte < inner_zero) == digits.size - 1
    }
  }
}

proof fn digits_read_back(code: Int) {
  require code >= 0
  decreases code
  claim value_of(digits_of(code)) == code
  claim every at, byte in digits_of(code) {
    (byte < inner_zero) == (at == digits_of(code).size - 1)
  }

  if code >= 32 { digits_read_back(code / 32) }
}
