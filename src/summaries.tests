test "a summary has each sensor's minimum, maximum and count" {
  var summary = Summary(Row { time: 10, samples: [5, none, none] })
  expect summary.line() == "quiet 10 10 5..5/1 - -"

  summary.add(Row { time: 11, samples: [-2, 7, none] })
  summary.add(Row { time: 12, samples: [3, none, none] })
  expect summary.line() == "quiet 10 12 -2..5/3 7..7/1 -"
}

test "only the very next row can join a summary" {
  summary = Summary(Row { time: 10, samples: [5] })
  time = each(0, 9, 10, 11, 12, Int.max_value())
  expect summary.is_followed_by(Row { time, samples: [5] }) == (time == 11)
}
