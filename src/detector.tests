import ./model { Small }

const tuning = Tuning { short: 1, long: 4, on: 4, off: 2, floor: 1 }

// Each sensor is drawn as a text with a character for each row: a digit for how far its sample
// moved, or a space for no sample. Returns an E for each row that's in an event. Four flat rows
// come first. A 1 is calm, and a 0 is stuck.
fn events(traces: [Text], agree: Positive = 2, tail: Count = 0, within: Count = 0) -> Text {
  var detector = Detector(Rules { tuning, agree, within, tail })
  for time in 0..4 {
    detector.observe(Row { time, samples: traces.map(_ => some(0)) })
  }

  var values = traces.map(_ => 0), shown = ""
  for at in 0..traces[0].size {
    var samples = List<Int?>()
    for sensor, drawn in traces {
      step = drawn[at].to_digit(10)
      values[sensor] += step else 0
      samples.push(step.map(_ => values[sensor]))
    }

    detector.observe(Row { time: 4 + at, samples })
    shown.add(if detector.in_event { "E" } else { "." })
  }

  shown
}

test "one sensor alone can't start an event, unless that's allowed" {
  expect events(["09990", "00000", "00000"]) == "....."
  expect events(["09990", "     ", "     "]) == "....."
  expect events(["09990", "00000", "00000"], agree: 1) == ".EEE."
}

test "sensors have to be raised at the same time" {
  expect events(["09000", "00900", "00090"]) == "....."
  expect events(["09990", "00990", "00000"]) == "..EE."
  expect events(["09990", "00990", "00000"], agree: 3) == "....."
}

test "a vote goes on counting after its sensor has settled or gone silent" {
  first = each("09000", "09   ")
  expect events([first, "00090"], within: 2) == "...E."
  expect events([first, "00090"], within: 1) == "....."
}

test "one sensor that rises again and again can't start an event" {
  other = each("0000000", "       ")
  expect events(["9090909", other, other], agree: each(2, 3), within: 100) == "......."
}

test "a sensor counts once, however often it votes" {
  first = each("90900", "99900")
  expect events([first, "00009", "00000"], agree: 3, within: each(3, 4)) == "....."
  expect events([first, "00009", "00009"], agree: 3, within: 2) == "....E"
  expect events([first, "00009", "00009"], agree: 3, within: 1) == "....."
}

test "the longest --within doesn't overflow" {
  var detector = Detector(Rules { tuning, agree: 2, within: Int.max_value(), tail: 0 })
  for time in 0..5 { detector.observe(Row { time, samples: [time / 4 * 9, 0] }) }
  detector.observe(Row { time: Int.max_value(), samples: [none, none] })
  expect detector.voters() == [1]
}

test "an event that was started by votes in turn winds down on each row's own votes" {
  expect events(["9111111", "1199911"], tail: 1, within: 100) == "..EE..."
}

test "votes from an event don't count after it, but those in the row that ends it do" {
  expect events(["99111", "91119"], tail: 1, within: 100) == "EE..."
  expect events(["99911", "91119"], tail: 1, within: 100) == "EE..E"
}

test "an event goes on for its tail, which more shaking starts again" {
  expect events(["900900000", "900900000"], tail: 2) == "EEEEEE..."
  expect events(["900090000", "900090000"], tail: 2) == "EEE.EEE.."
}

test "a sensor that stays noisy can't hold an event open" {
  expect events(["99999", "99111", "11111"]) == "EE..."
}

test "a noisy sensor can't hold an event open when a settled one misses a sample" {
  expect events(["9999999999", "911 11 11 "], tail: 3) == "EEEE......"
}

type Step = Int where 0 <= it <= 9

// The first two sensors do anything. The third is calm or stuck, and misses up to `tail` samples at
// a time.
test "a settled sensor's brief dropouts change no event" (
  steps: List<(Step, Step?, Bool)>,
  agree: Small,
  tail: Small,
) {
  third = each("0", "1")
  var first = "9", second = "9", steady = "{third}", patchy = "{third}"
  for (one, other, is_missed) in steps {
    first.add("{one}")
    second.add(if other is some(step) { "{step}" } else { " " })
    steady.add(third)
    patchy.add(if is_missed and not patchy.ends_with(" ".repeat(tail)) { " " } else { third })
  }

  expect events([first, second, patchy], 1 + agree, tail)
    == events([first, second, steady], 1 + agree, tail)
}

test "the last sensor that reports can carry an event on" {
  expect events(["99990", "9    ", "9    "]) == "EEEE."
}

test "a stuck sensor isn't one of those that are left" {
  expect events(["99991", "90000"]) == "EEEE."
  expect events(["99991", "90000", "00000"]) == "EEEE."
  expect events(["99999", "90010"]) == "EEE.."
}

test "rows in which every sensor is stuck count toward the tail" {
  expect events(["90000", "90000"], tail: 2) == "EEE.."
}

test "rows with no samples don't count toward the tail, or start it again" {
  expect events(["9    ", "9    "], tail: 1) == "EEEEE"
  expect events(["90   000", "90   000"], tail: 2) == "EEEEEE.."
}

test "a sensor that dies before it rises doesn't cut an event short" {
  expect events(["9999990", "9      ", "1      "], tail: 2) == "EEEEEEE"
}

test "a long tremor can't hide itself" {
  tremor = "4".repeat(5000) + "0"
  expect events([tremor, tremor]) == "E".repeat(5000) + "."
}

test "outside an event, the background gets used to a noisy sensor" {
  expect events(["9999999999", "0000000009"]) == ".........E"
  expect events(["99999999999", "00000000009"]) == "..........."
}
