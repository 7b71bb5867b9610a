fn entry(time: Size, after: Break? = none) -> Entry {
  Entry { after, row: Row { time, samples: [time] } }
}

fn lines(ready: [Record]) -> Text { ready.map(record => record.line()).join("; ") }

test "a summary is sent as soon as it's full" {
  var summarizer = Summarizer(2)
  expect lines(summarizer.summarize(entry(1))) == ""
  expect lines(summarizer.summarize(entry(2))) == "quiet 1 2 1..2/2"
  expect lines(summarizer.summarize(entry(3))) == ""
  expect lines(summarizer.close()) == "quiet 3 3 3..3/1"
  expect lines(summarizer.close()) == ""
}

test "a gap ends the summary before it" {
  var summarizer = Summarizer(10)
  _ = summarizer.summarize(entry(1))
  expect lines(summarizer.summarize(entry(5, :gap(2, 4)))) == "quiet 1 1 1..1/1; gap 2 4"
  expect lines(summarizer.close()) == "quiet 5 5 5..5/1"
}
