fn entry(time: Size, after: Break? = none) -> Entry {
  Entry { after, row: Row { time, samples: [time] } }
}

fn lines(ready: [Record]) -> Text { ready.map(record => record.line()).join("; ") }

test "a summary is sent as soon as it's full" {
  var packer = Packer(2)
  expect lines(packer.summarize(entry(1))) == ""
  expect lines(packer.summarize(entry(2))) == "quiet 1 2 1..2/2"
  expect lines(packer.summarize(entry(3))) == ""
  expect lines(packer.close()) == "quiet 3 3 3..3/1"
  expect lines(packer.close()) == ""
}

test "a gap ends the summary before it" {
  var packer = Packer(10)
  _ = packer.summarize(entry(1))
  expect lines(packer.summarize(entry(5, :gap(2, 4)))) == "quiet 1 1 1..1/1; gap 2 4"
  expect lines(packer.close()) == "quiet 5 5 5..5/1"
}
