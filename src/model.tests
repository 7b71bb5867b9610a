// A plain model of the filter, which sees the whole recording at once, and recordings to try it on.
import crc
import random
import ./detector { Rules }
import ./rows { Count, Row }
import ./sensors { Ratio, Tuning }

pub type Small = Int where 0 <= it <= 3

// How far the clock moves. Most cases are 1, so that most generated rows follow each other.
pub table Tick   | step: Int {
  next           | 1
  next_again     | 1
  next_once_more | 1
  skip_one       | 2
  skip_many      | 9
  stand_still    | 0
  go_back        | -5
}

// How widely a sensor swings, or none if it gives no samples.
pub table Motion | swing: Int? {
  calm           | 2
  flat           | 0
  lively         | 7
  violent        | 90
  silent         | none
}

// Some rows in which each of three sensors keeps to one kind of motion.
pub data Stretch { tick: Tick, motions: [Motion; 3], extra_rows: Small }

// Each of these picks one of a few values for an option.
pub data Settings {
  short: Small,
  long: Small,
  on: Small,
  off: Small,
  floor: Small,
  agree: Small,
  within: Small,
  lead: Small,
  tail: Small,
  summary: Small,
}

const on_ratios: List<Ratio> = [2.5, 2, 3.75, 6]
const off_ratios: List<Ratio> = [1.5, 1.01, 1.25, 2]
const within_values: List<Count> = [0, 2, 10, Int.max_value()]

pub fn Settings.rules(self) -> Rules {
  short = 1 + @short
  (on, off) = (on_ratios[@on], off_ratios[@off])
  tuning = Tuning { short, long: short + 1 + @long, on, off, floor: 1 + @floor }
  Rules { tuning, agree: 1 + @agree % 3, within: within_values[@within], tail: @tail }
}

// It begins calmly, so that there's a background to rise from.
pub fn recording(stretches: [Stretch]) -> List<Row> {
  calm = Stretch { tick: :next, motions: [:calm, :calm, :calm], extra_rows: 3 }
  var rows = List<Row>(), time = 0
  for stretch in List.filled(2, calm) + stretches {
    for at in 0..=stretch.extra_rows {
      time = max(time + if at == 0 { stretch.tick.step } else { 1 }, 0)
      wave = rows.size % 3 - 1
      samples = stretch.motions.map(motion => motion.swing.map(swing => 1000 + swing * wave))
      rows.push(Row { time, samples })
    }
  }

  rows
}

fn mostly_calm(edit rng: random.Rng) -> Motion {
  if rng.below(8) < 3 { :calm } else { Motion.all[rng.below(Motion.all.size)] }
}

// Generated recordings are short, so this one has about 750 rows.
pub fn long_recording(edit rng: random.Rng) -> List<Row> {
  recording(List.filled_by(300, _ => Stretch {
    tick: Tick.all[rng.below(Tick.all.size)],
    motions: [mostly_calm(edit rng), mostly_calm(edit rng), mostly_calm(edit rng)],
    extra_rows: rng.below(4),
  }))
}

// Levels are in 2^32nds of a count.
data Gauge {
  heard: Int? = none,
  samples: List<Int> = [],
  center: Int = 0,
  recent: Int = 0,
  background: Int = 0,
  samples_learned: Int = 0,
  is_raised: Bool = false,
}

fn Gauge.is_stuck(self, tuning: Tuning) -> Bool {
  @samples.size > tuning.short and Set.of(@samples.last_items(tuning.short + 1)).size == 1
}

// Sensors are numbered from 1.
data Vote { time: Int, sensor: Int }

fn is_empty(row: Row) -> Bool { row.samples == [none, none, none] }

// For each row, none if it's outside an event. An event's first row has the sensors that started
// it.
fn model_events(rows: [Row], rules: Rules) -> List<List<Int>?> {
  tuning = rules.tuning
  var gauges = List.filled(3, Gauge {}), events = List<List<Int>?>(), last_shaking_row: Int? = none
  var votes = List<Vote>()  // all since the last rewind or event
  for index, row in rows {
    was_in_event = index > 0 and events[index - 1] is not none
    if was_in_event or index > 0 and row.time <= rows[index - 1].time { votes = [] }

    var voters = List<Int>(), distances = List<(Int, Int)>()
    for sensor, edit gauge in gauges {
      sample = row.samples[sensor] else continue
      if gauge.heard is none or ((gauge.heard else 0) - row.time).abs() > tuning.short {
        gauge.center = sample << 32
        if not was_in_event { (gauge.recent, gauge.is_raised) = (gauge.background, false) }
      }

      offset = (sample << 32) - gauge.center
      gauge.heard = row.time
      gauge.samples.push(sample)
      gauge.center += offset / tuning.short
      gauge.recent += (offset.abs() - gauge.recent) / tuning.short
      usual = max(gauge.background, tuning.floor << 32)
      if gauge.recent * 100 >= usual * tuning.on.units and gauge.samples_learned >= tuning.long {
        gauge.is_raised = true
      }

      if gauge.recent * 100 < usual * tuning.off.units { gauge.is_raised = false }
      if gauge.is_raised {
        voters.push(sensor + 1)
        votes.push(Vote { time: row.time, sensor: sensor + 1 })
      }

      distances.push((sensor, offset.abs()))
    }

    one_is_settled = gauges.any(gauge => {
      if gauge.is_raised or gauge.is_stuck(tuning) { return false }
      gauge.heard is some(heard) and (heard - row.time).abs() <= rules.tail
    })

    fresh = votes.filter(vote => row.time - vote.time <= rules.within)
    agreeing = Set.of(fresh.map(vote => vote.sensor)).keys().sorted()
    starts = agreeing.size >= rules.agree

    goes_on = voters.size >= rules.agree or voters.size > 0 and not one_is_settled
    if was_in_event and goes_on or not was_in_event and starts { last_shaking_row = index }
    if last_shaking_row is some(last)
        and rows[last + 1..index + 1].count(later => not is_empty(later)) <= rules.tail {
      events.push(agreeing)
      continue
    }

    events.push(none)
    for (sensor, distance) in distances {
      edit learner = gauges[sensor]
      if learner.samples_learned >= tuning.long and learner.is_stuck(tuning) { continue }

      settling = max(learner.background, tuning.floor << 32) * tuning.off.units  // in hundredths
      is_unsettled = learner.samples_learned >= tuning.long and learner.recent * 100 >= settling
      counted = if is_unsettled { settling / 100 } else { distance }
      learner.samples_learned += 1
      window = min(learner.samples_learned, tuning.long)
      learner.background += (counted - learner.background) / window
    }
  }

  events
}

fn model_summary(rows: [Row]) -> Text {
  var line = "quiet {rows[0].time} {rows[rows.size - 1].time}"
  for sensor in 0..3 {
    values = rows.filter_map(row => row.samples[sensor]).sorted()
    count = values.size
    line.add(if count == 0 { " -" } else { " {values[0]}..{values[count - 1]}/{count}" })
  }

  line
}

pub fn output(rows: [Row], settings: Settings) -> List<Text> {
  events = model_events(rows, settings.rules())

  // For each row, the first row of an event that is at most `lead` rows ahead.
  causes = List.filled_by(rows.size, at => {
    events[at..].first_items(settings.lead + 1)
      .find_where(event => event is not none)
      .map(n => at + n)
  })

  var lines = List<Text>(), at = 0
  while at < rows.size {
    time = rows[at].time
    was_in_event = at > 0 and events[at - 1] is not none
    if was_in_event and events[at] is none { lines.push("settled {time}") }
    if causes[at] is some(cause)
        and (at == 0 or causes[at - 1] is none or was_in_event and events[at] is none) {
      voters = (events[cause] else []).map(number => " {number}").join("")
      lines.push("event {rows[cause].time} sensors{voters}")
    }

    before = if at > 0 { rows[at - 1].time } else { time - 1 }
    if time > before + 1 { lines.push("gap {before + 1} {time - 1}") }
    if time <= before { lines.push("rewind {before} {time}") }

    var end = at + 1
    is_outage = events[at] is not none and is_empty(rows[at])
    if causes[at] is not none and not is_outage {
      shown = rows[at].samples.map(sample => sample.map(value => " {value}") else " -")
      lines.push("{time}{shown.join("")}")
    } else {
      while end < rows.size
          and end - at <= settings.summary
          and (if is_outage { is_empty(rows[end]) } else { causes[end] is none })
          and rows[end].time == rows[end - 1].time + 1 {
        end += 1
      }

      lines.push(model_summary(rows[at..end]))
    }

    at = end
  }

  lines
}

fn model_word(samples: [Str]) -> Text {
  var word = "", previous: i128 = 0
  for sample in samples {
    value = sample.to_int() else {
      word.add("-")
      continue
    }

    var code = 2 * (value - previous).abs() - (if value < previous { 1 } else { 0 })
    previous = value
    loop {
      word.push_char(Char(u8(code % 32 + 63 + (if code >= 32 { 32 } else { 0 }))))
      code /= 32
      if code == 0 { break }
    }
  }

  word
}

fn is_copied_row(line: Str) -> Bool { line[0].is_digit() }

// A line that --pack writes, and the plain lines that it stands for.
pub data Packed { line: Text, plain: List<Text> }

// It works from the plain output's text.
pub fn packed(plain: [Text], rows_per_block: Size) -> List<Packed> {
  var all = List<Packed>()
  for run in plain.chunks_by(line => is_copied_row(line)) {
    for lines in run.chunks(if is_copied_row(run[0]) { rows_per_block } else { 1 }) {
      var body = copy lines[0]
      if is_copied_row(lines[0]) {
        cells = lines.map(line => line.words().list())
        body = "rows {cells[0][0]}"
        for at in 1..cells[0].size { body.add(" {model_word(cells.map(row => row[at]))}") }
      }

      checked = "{all.size} {body}"
      all.push(Packed { line: "{checked} {Int(crc.crc32(0, checked)).hex(8)}", plain: copy lines })
    }
  }

  all
}
