expect parse("7 15 -3 -", 3) == Row { time: 7, samples: [15, -3, none] }
expect parse(" 7\t+15   007 ", 2) == Row { time: 7, samples: [15, 7] }
expect parse("", 2) is none
expect parse("  # station 4", 2) is none
expect parse("#7 1 2", 2) is none
expect parse("7 1 #2", 2) fails :bad_sample

expect parse("-1 0", 1) fails :bad_time
expect parse("1.5 0", 1) fails :bad_time
expect parse("9223372036854775808 0", 1) fails :bad_time
expect parse("1 1.5", 1) fails :bad_sample
expect parse("1 9223372036854775808", 1) fails :bad_sample
expect parse(['1', ' ', 0xff], 1) fails :bad_sample
expect parse("1 5", 2) fails :too_few
expect parse("1 5 6 7", 2) fails :too_many

expect parse("7 NaN 5 nAN", 3)?.line() == "7 - 5 -"
expect parse("NaN 5", 1) fails :bad_time

test "no other word is a missing sample" {
  word = each("-NaN", "+nan", "NaNs", "Na", "inf", "null")
  expect parse("7 {word}", 1) fails :bad_sample
}

test "a row's line reads back as the same row" (row: Row) {
  expect parse(row.line(), row.samples.size) == row
}

test "the widest numbers are copied exactly" {
  line = "9223372036854775807 -9223372036854775808 9223372036854775807"
  expect parse(line, 2)?.line() == line
}
