// Decides from all the sensors together when an event starts and ends.
part detector/rules, detector/promises, detector/lemmas

import ./rows { Count, Positive, Row, Time }
import ./sensors { Sensor, Tuning }

pub data Rules {
  tuning: Tuning,
  agree: Positive,  // how many sensors it takes to start an event
  within: Count,    // how long a vote goes on counting
  tail: Count,      // how many calm rows an event goes on for
}

pub type Detector {
  pub readonly rules: Rules,
  pub readonly sensors: List<Sensor> = [],  // These are made when the first row comes.
  latest_votes: List<Time?> = [],           // each sensor's, if it still counts
  pub readonly previous: Time? = none,      // the time of the latest row
  pub readonly in_event: Bool = false,
  pub readonly calm_rows: Count = 0,  // how many of the event's latest rows were calm
}
  claim @latest_votes.size == @sensors.size
  claim every latest in @latest_votes {
    if latest is some(vote) { @previous is some(time) and vote <= time }
  }

pub fn Detector.new(rules: Rules) -> Detector {
  claim not result.in_event and result.rules == rules and result.sensors == []
  claim result.previous is none and not result.is_event_overdue()

  Detector { rules }
}

// Takes the next row. `in_event` then says whether that row is part of an event.
pub fn Detector.observe(edit self, row: Row) {
  require row.samples.size >= @sensors.size
  claim @rules == old @rules and @previous == row.time
  claim @has_followed_rules(old self, row)
  claim @has_kept_promises(old self, row)

  // An event starts as soon as it can, so its first row has a sample.
  claim not @is_event_overdue()
  claim if @in_event and not old @in_event { row.has_samples() or (old self).is_event_overdue() }

  @take_votes(row)
  spec voted = self
  @decide(row)
  if not @in_event {
    for edit sensor in @sensors { sensor.learn(@rules.tuning) }
  }

  proof only_own_votes_count(voted, old self, row)
  proof agreement_needs_a_vote(voted, old self, row)
  proof sustained_sensors_vote(voted, old self)
  proof only_calm_sensors_abstain(voted, row.time)

  // Learning changes nothing that the decision went by.
  prove count_voting(@sensors) == count_voting(voted.sensors)
  prove count_sustained(@sensors, old self) == count_sustained(voted.sensors, old self)
  prove holds_event(@sensors, @rules, row.time) == holds_event(voted.sensors, @rules, row.time)
}

// Gives each sensor its sample, and brings its latest vote up to date. It's inline for speed.
inline fn Detector.take_votes(edit self, row: Row) {
  require row.samples.size >= @sensors.size
  claim self
    == Detector { ..old self, sensors: @sensors, latest_votes: @latest_votes, previous: row.time }
  claim @has_judged_each_sensor(old self, row) and @has_kept_votes(old self, row)
  claim @holds_only_fresh_votes(old self, row)
  claim every at, sensor in @sensors {
    earlier = (old self).sensor(at)
    sensor.background == earlier.background
      and sensor.learned == earlier.learned
      and (not @in_event
        or not earlier.is_sustained_by(sensor.shaking, @rules.tuning)
        or sensor.is_voting())
      and (not sensor.is_voting() or is_lively(self, old self, row, at))
  }

  // No vote counts across a rewind or an event.
  is_cut_off = @in_event or @previous is some(last) and row.time <= last
  @previous = row.time

  @sensors.grow_to(row.samples.size, Sensor())
  @latest_votes.grow_to(row.samples.size, none)
  for at, edit sensor in @sensors {
    sensor.observe(row.time, row.samples[at], @in_event, @rules.tuning)

    edit latest = @latest_votes[at]
    if sensor.is_voting() {
      latest = row.time
    } else if is_cut_off or latest is some(vote) and row.time - vote > @rules.within {
      latest = none
    }
  }
}

// Starts an event, keeps it going or winds it down, by the votes that have been taken.
fn Detector.decide(edit self, row: Row) {
  // A row with no samples says no more about the ground than a gap does.
  if @in_event and not row.has_samples() { return }

  is_shaking = if @in_event { @do_votes_hold_event(row.time) } else { @do_sensors_agree() }
  if is_shaking {
    (@in_event, @calm_rows) = (true, 0)
  } else if @in_event and @calm_rows < @rules.tail {
    @calm_rows += 1
  } else {
    (@in_event, @calm_rows) = (false, 0)
  }
}

fn Detector.do_sensors_agree(self) -> Bool {
  claim result == @has_agreement()

  @latest_votes.count(latest => latest is not none) >= @rules.agree
}

fn Detector.do_votes_hold_event(self, time: Time) -> Bool {
  claim result == holds_event(@sensors, @rules, time)

  voting = @sensors.count(sensor => sensor.is_voting())

  // A settled sensor that misses a few samples is still there, or each one would restart the tail.
  // One that's stuck says no more about the ground than a dead one does.
  present = @sensors.count(sensor => {
    if sensor.is_stuck(@rules.tuning) { return sensor.is_voting() }
    sensor.shaking is not none or sensor.was_settled_within(@rules.tail, time)
  })

  // If a quake silences some of the sensors, those that are left are enough to go on with.
  voting >= present.clamp(1, @rules.agree)
}

// Returns the sensors that have a vote that counts, numbered from 1.
pub fn Detector.voters(self) -> List<Int> {
  claim result == range_list(0, @latest_votes.size)
    .filter(at => @latest_votes[at] is not none)
    .map(at => at + 1)

  var numbers = List<Int>()
  for at, latest in @latest_votes {
    if latest is not none { numbers.push(at + 1) }
  }

  numbers
}
