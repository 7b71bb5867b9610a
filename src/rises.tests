test "a rise counts once, until exactly `within` after its latest vote" {
  var rises = Rises()
  rises.vote(4, was_raised: false, agree: 3)
  rises.vote(5, was_raised: true, agree: 3)
  rises.expire(8, within: 3)
  expect rises.count() == 1
  rises.expire(9, within: 3)
  expect rises.count() == 0
}

test "a rise that has expired or been forgotten counts again from its next vote" {
  var rises = Rises()
  rises.vote(4, was_raised: false, agree: 3)
  if each(false, true) { rises.forget() } else { rises.expire(6, within: 1) }
  expect rises.count() == 0
  rises.vote(6, was_raised: true, agree: 3)
  expect rises.count() == 1
}

test "a sensor that keeps rising holds only its latest rises" {
  var rises = Rises()
  for time in 0..1000 by 2 { rises.vote(time, was_raised: false, agree: 3) }
  expect rises.latest_votes == [994, 996, 998]
}

test "the longest span doesn't overflow" {
  var rises = Rises()
  rises.vote(each(0, Int.max_value()), was_raised: false, agree: 2)
  rises.expire(Int.max_value(), within: Int.max_value())
  expect rises.count() == 1
}
