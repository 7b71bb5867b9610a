// Compares the filter with a plain model.
import random
import ./model { Settings, Stretch }

fn filtered(rows: [Row], settings: Settings) -> List<Text> {
  var filter = Filter(settings.rules(), settings.lead, 1 + settings.summary)
  var sent = List<Record>()
  for row in rows { sent.append(filter.push(row)) }
  sent.append(filter.finish())
  sent.map(record => record.line())
}

test "the output matches the model's" (stretches: List<Stretch>, settings: Settings) {
  rows = model.recording(stretches)
  expect filtered(rows, settings) == model.output(rows, settings)
}

test "a long recording, with every kind of line, matches the model's" {
  var rng = random.new(each(1..=20))
  rows = model.long_recording(edit rng)
  settings = Settings {
    short: 1,
    long: 3,
    on: 0,
    off: 0,
    floor: 0,
    agree: 1,
    within: each(0..=3),
    lead: 3,
    tail: 1,
    summary: 3,
  }

  lines = filtered(rows, settings)
  expect lines == model.output(rows, settings)
  for kind in ["quiet", "gap", "rewind", "event", "settled"] {
    expect lines.any(line => line.starts_with(kind))
  }
}

test "outages anywhere in a long recording match the model's" (settings: Settings, seed: u8) {
  var rng = random.new(seed), is_out = false
  var rows = model.long_recording(edit rng)
  for edit row in rows {
    is_out = rng.below(if is_out { 2 } else { 8 }) == 0
    if is_out { row.samples = [none, none, none] }
  }

  expect filtered(rows, settings) == model.output(rows, settings)
}

test "votes that come in turn match the model's, at every --agree and --within" {
  var rng = random.new(each(1..=5))
  rows = model.long_recording(edit rng)
  settings = Settings {
    short: 0,
    long: 3,
    on: 0,
    off: 3,
    floor: 3,
    agree: each(0..=2),
    within: each(0..=3),
    lead: 3,
    tail: 0,
    summary: 3,
  }

  lines = filtered(rows, settings)
  expect lines == model.output(rows, settings)

  // --within has to matter in these recordings, unless one vote is enough.
  expect (lines == filtered(rows, Settings { ..settings, within: 0 }))
    == (settings.agree == 0 or settings.within == 0)
}
