// What the default options make of long recordings. These tests give rows straight to the filter.
import random
import ./command_line { Options }
import ./rows { Row }

// Returns the times at which events start, for two sensors with these options. `sample` is given a
// time, a sensor's position and some ordinary noise.
fn event_times(options: Options, count: Size, sample: fn(Int, Int, Int) -> Int) -> List<Int> {
  var filter = options.filter(), rng = random.new(1), times = List<Int>()
  for time in 0..count {
    samples = [0, 1].map(sensor => some(sample(time, sensor, rng.below(81) - 40)))
    if filter.push(Row { time, samples }).any(record => record is :event(_, _)) { times.push(time) }
  }

  times
}

fn default_options() -> Options { Options { file: none, sensors: 2 } }

test "at the defaults, a tremor that takes 60 s to grow to 30 times the noise is an event" {
  times = event_times(default_options(), 10_000, (time, _, noise) => {
    noise + noise * 29 * max(time - 4000, 0) / 6000
  })

  expect times is [start] and 4000 < start < 5500
}

test "at the defaults, a tremor that reaches the second sensor 35 s late is an event" {
  times = event_times(default_options(), 9000, (time, sensor, noise) => {
    if time >= 4000 + 3500 * sensor { 30 * noise } else { noise }
  })

  expect times is [start] and 7500 <= start < 7600
}

test "a small quake that reaches the second sensor 4 s late needs --within" {
  (within, events) = each((0, 0), (400, 1))
  times = event_times(Options { ..default_options(), within }, 9000, (time, sensor, noise) => {
    if 0 <= time - (4000 + 400 * sensor) < 50 { 30 * noise } else { noise }
  })

  expect times.size == events and times.all(start => 4400 <= start < 4450)
}

test "at the defaults, a quake 30 s after a full-scale glitch is an event" {
  times = event_times(default_options(), 8000, (time, sensor, noise) => {
    if (time, sensor) == (4000, 0) { 8388607 } else if time >= 7000 { 30 * noise } else { noise }
  })

  expect times is [start] and 7000 <= start < 7100
}

test "at the defaults, noise that comes back after 5 flat minutes is no event" {
  times = event_times(default_options(), 40_000, (time, _, noise) => {
    if 4000 <= time < 34_000 { 17 } else { noise }
  })

  expect times == []
}

test "at the defaults, a quake is copied to its end though one of two sensors sticks" {
  held = each(0, 1234, 8388607)
  var filter = default_options().filter(), rng = random.new(1)
  for time in 0..12_000 {
    strength = if 4000 <= time < 10_000 { 100 } else { 1 }
    (first, second) = (strength * (rng.below(81) - 40), strength * (rng.below(81) - 40))
    _ = filter.push(Row { time, samples: [if time < 5000 { first } else { held }, second] })
    if 4100 <= time < 11_000 { expect filter.detector.in_event }
  }

  expect not filter.detector.in_event
}

test "a long --short hides the quakes that README.md warns of" {
  (short, strength, events) = each((100, 6, 1), (750, 6, 0), (750, 200, 1), (2000, 200, 0))
  times = event_times(Options { ..default_options(), short }, 20_000, (time, _, noise) => {
    if time >= 10_000 { strength * noise } else { noise }
  })

  expect times.size == events
}
