fn break_line(previous: Time?, time: Time) -> Text? {
  break_between(previous, time).map(place => Record.broken(place).line())
}

expect break_line(none, 5) is none
expect break_line(4, 5) is none
expect break_line(3, 5) == "gap 4 4"
expect break_line(0, Int.max_value()) == "gap 1 9223372036854775806"
expect break_line(5, 5) == "rewind 5 5"
expect break_line(Int.max_value(), 0) == "rewind 9223372036854775807 0"
