fn unpacked_text(body: Str) -> Text? { (try unpack(body)).into_text() }

expect unpacked_text("rows 20 A-@_@ --?-") == "20 1 -\n21 - -\n22 0 0\n23 16 -\n"

expect unpacked_text("rows 9223372036854775806 AA")
  == "9223372036854775806 1\n9223372036854775807 2\n"

expect unpacked_text("rows +007 A") == "7 1\n"

test "a block unpacks to its rows' lines" (first: Size, head: [Int?; 2], tail: List<[Int?; 2]>) {
  var block = Block(Row { time: first, samples: copy head[..] })
  for at, samples in tail {
    block.add(Row { time: first + at + 1, samples: copy samples[..] })
  }

  expect unpack(block.body()) == block.rows.map(row => "{row.line()}\n").join("").bytes
}

test "a body that isn't a block stands as it is" {
  body = each("gap 5 6", "7  +1", "rowsy 5 A", " rows 5 A", "ROWS", "rows\t5 A")
  expect unpacked_text(body) == "{body}\n"
  expect unpack([0xff]) == [0xff, '\n']
}

test "a block with no words, or an empty one, is damaged" {
  expect unpack(each("rows", "rows ", "rows 5", "rows 5 ", "rows 5  ", "rows 5 A ", "rows 5  A"))
    is none
}

test "a block with a bad word, or with unequal words, is damaged" {
  expect unpack(each("rows 5 A _", "rows 5 A 1", "rows 5 AA A", "rows 5 A A -A")) is none
}

test "a block with a time that the filter wouldn't allow is damaged" {
  first = each("", "-1", "x", "1.0", "9223372036854775807", "9223372036854775808")
  expect unpack("rows {first} AA") is none
}
