// Decides from all the sensors together when an event starts and ends.
import ./rises { Rises }
import ./rows { Count, Positive, Row, Time }
import ./sensors { Sensor, Tuning }

pub data Rules {
  tuning: Tuning,
  agree: Positive,  // how many rises it takes to start an event
  within: Count,    // how long a rise goes on counting after its latest vote
  tail: Count,      // how many calm rows an event goes on for
}

pub type Detector {
  pub readonly rules: Rules,
  pub readonly sensors: List<Sensor> = [],  // These are made when the first row comes.
  rises: List<Rises> = [],                  // one for each sensor
  pub readonly previous: Time? = none,      // the time of the latest row
  pub readonly in_event: Bool = false,
  pub readonly calm_rows: Count = 0,  // how many of the event's latest rows were calm
}
  claim @rises.size == @sensors.size

pub fn Detector.new(rules: Rules) -> Detector {
  claim not result.in_event and result.rules == rules and result.sensors == []

  Detector { rules }
}

// Takes the next row. `in_event` then says whether that row is part of an event.
pub fn Detector.observe(edit self, row: Row) {
  require row.samples.size >= @sensors.size
  claim @rules == old @rules
  claim @has_judged_each_sensor(old self, row)
  claim @has_followed_votes(old self, row)
  claim @has_learned_unless_frozen(old self)
  claim @has_kept_sensors_useful(old self)
  claim @is_not_started_alone(old self, row)
  claim @is_not_hiding_tremor(old self)
  claim @is_not_ended_by_silence(old self, row)

  // No vote counts across a rewind or an event.
  is_cut_off = @in_event or @previous is some(last) and row.time <= last
  @previous = row.time

  @sensors.grow_to(row.samples.size, Sensor())
  @rises.grow_to(row.samples.size, Rises())
  for at, edit sensor in @sensors {
    was_raised = sensor.is_raised
    sensor.observe(row.time, row.samples[at], @in_event, @rules.tuning)

    edit rises = @rises[at]
    if is_cut_off { rises.forget() } else { rises.expire(row.time, @rules.within) }
    if sensor.is_voting() { rises.vote(row.time, was_raised, @rules.agree) }
  }

  voting = @sensors.count(sensor => sensor.is_voting())

  // A settled sensor that misses a few samples is still there, or each one would restart the tail.
  present = @sensors.count(sensor => {
    sensor.shaking is not none or sensor.was_settled_within(@rules.tail, row.time)
  })

  // A sustained sensor always votes.
  prove if old @in_event { voting >= sustained(@sensors, old self) }

  // A row with no samples says no more about the ground than a gap does.
  if @in_event and not row.has_samples() { return }

  // If a quake silences some of the sensors, those that are left are enough to go on with.
  is_shaking = if @in_event {
    voting >= present.clamp(1, @rules.agree)
  } else {
    do_rises_agree(@rises, @rules.agree)
  }

  if is_shaking {
    (@in_event, @calm_rows) = (true, 0)

    // Two votes come from two different sensors, and each of those is lively.
    prove @is_not_started_alone(old self, row) by { two_votes_need_two(self, row) }
  } else if @in_event and @calm_rows < @rules.tail {
    @calm_rows += 1
  } else {
    (@in_event, @calm_rows) = (false, 0)
    for edit sensor in @sensors { sensor.learn(@rules.tuning) }
  }
}

// However often one sensor rises, it can't agree with itself.
fn do_rises_agree(all: [Rises], agree: Positive) -> Bool {
  all.sum(rises => rises.count()) >= agree
    and all.count(rises => rises.count() > 0) >= min(agree, 2)
}

// Returns the sensors that have a rise that counts, numbered from 1.
pub fn Detector.voters(self) -> List<Int> {
  claim result == range_list(0, @rises.size).filter(at => @rises[at].count() > 0).map(at => at + 1)

  var numbers = List<Int>()
  for at, rises in @rises {
    if rises.count() > 0 { numbers.push(at + 1) }
  }

  numbers
}

// The rest of this file is for the claims, which Filter.push makes too. `before` is the detector as
// it was before the row.

// Each sensor has measured its own sample in this row, and voted on that.
pub spec fn Detector.has_judged_each_sensor(self, before: Detector, row: Row) -> Bool {
  @sensors.size == row.samples.size and every at, sensor in @sensors {
    (earlier, sample) = (before.sensor(at), row.samples[at])
    sensor.has_measured(earlier, row.time, sample, before.in_event, @rules.tuning)
      and sensor.has_voted(earlier, row.time, sample, before.in_event, @rules.tuning)
  }
}

// An event starts exactly when enough sensors agree. It goes on while enough of them shake, and
// then for `tail` calm rows. A row with no samples doesn't count either way.
pub spec fn Detector.has_followed_votes(self, before: Detector, row: Row) -> Bool {
  if not before.in_event {
    @in_event == (votes(@sensors) >= @rules.agree) and @calm_rows == 0
  } else if row.samples.all(sample => sample is none) {
    @in_event and @calm_rows == before.calm_rows
  } else if holds_event(@sensors, @rules, row.time) {
    @in_event and @calm_rows == 0
  } else if before.calm_rows < @rules.tail {
    @in_event and @calm_rows == before.calm_rows + 1
  } else {
    not @in_event
  }
}

// The backgrounds are frozen in every row of an event, from its first, and learn from every other.
pub spec fn Detector.has_learned_unless_frozen(self, before: Detector) -> Bool {
  every at, sensor in @sensors {
    if @in_event {
      sensor.background == before.sensor(at).background
        and sensor.learned == before.sensor(at).learned
    } else {
      sensor.has_learned(before.sensor(at), @rules.tuning)
    }
  }
}

// No sample deafens a sensor, and outside an event, none is stuck with too low a background.
pub spec fn Detector.has_kept_sensors_useful(self, before: Detector) -> Bool {
  every at, sensor in @sensors {
    sensor.is_not_deafened(before.sensor(at), @rules.tuning)
      and (@in_event or sensor.is_adapting(before.sensor(at), @rules.tuning))
  }
}

// One sensor alone can't start an event: two that gave a sample are each above their background.
pub spec fn Detector.is_not_started_alone(self, before: Detector, row: Row) -> Bool {
  if before.in_event or not @in_event or @rules.agree == 1 { return true }
  any one in 0..@sensors.size {
    any other in 0..one { is_lively(self, row, one) and is_lively(self, row, other) }
  }
}

// However long an event has lasted, it doesn't wind down while enough sensors keep up their
// shaking.
pub spec fn Detector.is_not_hiding_tremor(self, before: Detector) -> Bool {
  not before.in_event or sustained(@sensors, before) < @rules.agree or @in_event and @calm_rows == 0
}

// Silence isn't calm: an event only winds down in a row that has a sample, and only while a sensor
// that has been heard from is settled.
pub spec fn Detector.is_not_ended_by_silence(self, before: Detector, row: Row) -> Bool {
  if not before.in_event or @in_event and @calm_rows <= before.calm_rows { return true }
  row.samples.any(sample => sample is not none)
    and @sensors.any(sensor => sensor.heard is not none and not sensor.is_raised)
}

spec fn sustained(all: [Sensor], before: Detector) -> Int {
  range_list(0, all.size)
    .count(at => before.sensor(at).is_sustained_by(all.get(at)?.shaking, before.rules.tuning))
}

// A sensor is new until its first row.
spec fn Detector.sensor(self, at: Int) -> Sensor { @sensors.get(at) else Sensor() }

spec fn votes(all: [Sensor]) -> Int { all.count(sensor => sensor.is_voting()) }

// Enough sensors vote, or else every one that's left does.
spec fn holds_event(all: [Sensor], rules: Rules, time: Time) -> Bool {
  votes(all) >= rules.agree
    or votes(all) > 0 and votes(all) >= all.count(sensor => is_left(sensor, time, rules.tail))
}

// It gave a sample in this row, or its last one found it settled, no more than a tail ago.
spec fn is_left(sensor: Sensor, time: Time, tail: Int) -> Bool {
  sensor.shaking is not none
    or not sensor.is_raised and sensor.heard is some(last) and last - tail <= time <= last + tail
}

spec fn is_lively(detector: Detector, row: Row, at: Int) -> Bool {
  0 <= at < detector.sensors.size
    and row.samples.get(at) is some(some(_))
    and detector.sensors[at].recent > detector.sensors[at].background
}

proof fn two_votes_need_two(detector: Detector, row: Row) {
  require every at, sensor in detector.sensors {
    if sensor.is_voting() { is_lively(detector, row, at) }
  }

  claim if votes(detector.sensors) >= 2 {
    any one in 0..detector.sensors.size {
      any other in 0..one {
        is_lively(detector, row, one) and is_lively(detector, row, other)
      }
    }
  }
}
