import ./model { Settings, Tick }

const tuning = Tuning { short: 1, long: 4, on: 4, off: 2, floor: 1 }

// Shows a ^ for each row in which the sensor votes. With `short` at 1, the recent level is just the
// distance from the sample before. The background is learned from the first four rows alone.
fn votes(samples: [Int?], in_event: Bool = false) -> Text {
  var sensor = Sensor(), shown = ""
  for time, sample in samples {
    sensor.observe(time, sample, in_event, tuning)
    shown.add(if sensor.is_voting() { "^" } else { "." })
    if time < 4 { sensor.learn(tuning) }
  }

  shown
}

test "a sensor rises at exactly the on ratio, and settles just under the off ratio" {
  // The first four distances are 0, 4, 4 and 4, so the background is 3.
  expect votes([0, 4, 0, 4, 15, 3, 9, 4, 15]) == ".....^^.."
}

test "a constant offset isn't shaking" {
  offset = each(-8_000_000, 8_000_000)
  expect votes([0, 4, 0, 4, 15, 3, 9, 4, 15].map(value => some(value + offset))) == ".....^^.."
}

test "a sensor doesn't vote until it has a background" {
  expect votes([0, 0, 0, 900, 9000]) == "....^"
}

test "the floor keeps a flat sensor from rising at the least flicker" {
  expect votes([7, 7, 7, 7, 10, 6]) == ".....^"
}

test "an offset that moved during a silence isn't shaking" {
  expect votes([0, 4, 0, 4, none, 5000, 5004, 0]) == ".......^"
}

test "after a long silence, a raised sensor only goes on voting in an event" {
  slow = Tuning { ..tuning, short: 2 }
  in_event = each(false, true)
  var sensor = Sensor { heard: 0, learned: 4 }
  sensor.observe(1, 1000, in_event, slow)
  expect sensor.is_voting()
  sensor.observe(2, none, in_event, slow)
  expect not sensor.is_voting()

  time = each(3, 4)
  sensor.observe(time, 500, in_event, slow)
  expect sensor.is_voting() == (in_event or time == 3)
}

test "the widest swings don't overflow" {
  (low, high) = (Int.min_value(), Int.max_value())
  expect votes([low, low, low, low, high, low, high]) == "....^^^"
  expect votes([low, high, low, high, low, high]) == "......"
}

test "the settling level stands in for the shaking from exactly the off ratio up" {
  // The settling level is 16. The sensor isn't raised below 32.
  (shaking, counted) = each((15, 15), (16, 16), (17, 16), (32, 16), (Int.max_value(), 16))
  var sensor = Sensor { heard: 0, learned: 4, background: 8 * one_count }
  sensor.observe(1, shaking, false, tuning)
  sensor.learn(tuning)
  expect sensor.background == (3 * 8 + counted) * one_count / 4
}

test "a noisy sensor's background rises, however long its window" {
  slow = Tuning { ..tuning, long: 50_000_000, off: 1.01 }
  var sensor = Sensor { heard: 0, learned: slow.long, background: one_count }
  sensor.observe(1, 1000, false, slow)
  sensor.learn(slow)
  expect sensor.background > one_count
}

test "a sensor that turns noisier settles in the end" (swing: u16, settings: Settings) {
  drawn = settings.rules().tuning
  var sensor = Sensor()

  // At the slowest settings, the background takes about 9,500 rows to reach the widest swing.
  for time in 0..10_000 {
    sensor.observe(time, time % 2 * if time < 20 { 1 } else { 1000 + Int(swing) }, false, drawn)
    sensor.learn(drawn)
    if time == 22 { expect sensor.is_raised }
  }

  expect not sensor.is_raised
}

data Beat { tick: Tick, is_missed: Bool, in_event: Bool }

test "a flat spell only changes the background in its first samples, whatever interrupts it" (
  held: Int,
  spell: List<Beat>,
  settings: Settings,
) {
  drawn = settings.rules().tuning
  var sensor = Sensor()
  for time in 0..drawn.long {
    sensor.observe(time, time % 2 * 50, false, drawn)
    sensor.learn(drawn)
  }

  var time = drawn.long - 1, length = 0
  for beat in spell {
    time = max(time + beat.tick.step, 0)
    background = sensor.background
    sensor.observe(time, if beat.is_missed { none } else { held }, beat.in_event, drawn)
    if not beat.in_event { sensor.learn(drawn) }
    if not beat.is_missed { length += 1 }
    if length > drawn.short { expect sensor.background == background }
  }
}
