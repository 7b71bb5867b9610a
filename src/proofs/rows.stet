// Why a written row splits back into the words that it was made from.
part of rows

proof fn row_splits(row: Row) {
  claim row.written().word_list()
    == [signed_decimal(row.time)] + row.samples.map(sample => written_sample(sample))

  samples_split(row.samples)
  sample_is_word(row.time)
  word_splits_off([], signed_decimal(row.time), written_samples(row.samples))
}

spec fn is_word(bytes: [u8]) -> Bool {
  bytes.size > 0 and every byte in bytes { byte > ' ' }
}

proof fn sample_is_word(sample: Int?) {
  claim is_word(written_sample(sample)) and spells_sample(written_sample(sample), sample)

  if sample is some(value) { int_reads_back(value, 0) }
}

proof fn samples_split(samples: [Int?]) {
  decreases samples.size
  claim written_samples(samples).word_list() == samples.map(sample => written_sample(sample))
  claim written_samples(samples).size == 0 or written_samples(samples)[0] == ' '

  if samples.size > 0 {
    samples_split(samples[1..])
    sample_is_word(samples[0])
    prove samples == [samples[0]] + samples[1..]
    prove written_samples(samples)
      == " ".bytes + written_sample(samples[0]) + written_samples(samples[1..])
    word_splits_off(" ".bytes, written_sample(samples[0]), written_samples(samples[1..]))
  }
}

proof fn word_splits_off(spaces: [u8], word: [u8], rest: [u8]) {
  require every byte in spaces { byte == ' ' }
  require is_word(word), rest.size == 0 or rest[0] == ' '
  claim (spaces + word + rest).word_list() == [word] + rest.word_list()

  line = spaces + word + rest
  (start, end) = (spaces.size, spaces.size + word.size)
  prove line[start] == word[0]
  prove line.word_start(0) == start
  prove end == line.size or line[end] == ' '
  prove line.word_end(start + 1) == end
  prove line[start..end] == word and line[end..] == rest
}
