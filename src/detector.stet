// Decides from all the sensors together when an event starts and ends.
import ./rows { Count, Positive, Row, Time }
import ./sensors { Sensor, Tuning }

pub data Rules {
  tuning: Tuning,
  agree: Positive,  // how many sensors it takes to start an event
  within: Count,    // how long a vote goes on counting
  tail: Count,      // how many calm rows an event goes on for
}

pub type Detector {
  pub readonly rules: Rules,
  pub readonly sensors: List<Sensor> = [],  // These are made when the first row comes.
  latest_votes: List<Time?> = [],           // each sensor's, if it still counts
  pub readonly previous: Time? = none,      // the time of the latest row
  pub readonly in_event: Bool = false,
  pub readonly calm_rows: Count = 0,  // how many of the event's latest rows were calm
}
  claim @latest_votes.size == @sensors.size
  claim every latest in @latest_votes {
    if latest is some(vote) { @previous is some(time) and vote <= time }
  }

pub fn Detector.new(rules: Rules) -> Detector {
  claim not result.in_event and result.rules == rules and result.sensors == []
  claim result.previous is none and not result.is_event_overdue()

  Detector { rules }
}

// Takes the next row. `in_event` then says whether that row is part of an event.
pub fn Detector.observe(edit self, row: Row) {
  require row.samples.size >= @sensors.size
  claim @rules == old @rules and @previous == row.time
  claim @has_judged_each_sensor(old self, row)
  claim @has_kept_votes(old self, row)
  claim @has_followed_votes(old self, row)
  claim @has_learned_unless_frozen(old self)
  claim @has_kept_sensors_useful(old self)
  claim @is_not_started_by_too_few(old self, row)
  claim @is_not_started_by_stale_votes(old self, row)
  claim @is_on_own_votes_at_within_zero(old self)
  claim @is_not_hiding_tremor(old self)
  claim @is_not_ended_by_silence(old self, row)
  claim @is_not_ended_by_stuck_sensors(old self)

  // An event starts as soon as it can, so its first row has a sample.
  claim not @is_event_overdue()
  claim if @in_event and not old @in_event { row.has_samples() or (old self).is_event_overdue() }

  @take_votes(row)
  proof only_own_votes_count(self, old self, row)
  proof agreement_needs_a_vote(self, old self, row)

  // A sustained sensor always votes.
  prove if old @in_event { votes(@sensors) >= sustained(@sensors, old self) }

  // Unless some sensor is settled and isn't stuck, all that are left vote.
  prove if votes(@sensors) < @sensors.count(sensor => is_left(sensor, @rules, row.time)) {
    @sensors.any(sensor => {
      sensor.heard is not none
        and not sensor.is_raised
        and not sensor.has_stuck_samples(@rules.tuning)
    })
  }

  // A row with no samples says no more about the ground than a gap does.
  if @in_event and not row.has_samples() { return }

  is_shaking = if @in_event { @do_votes_hold_event(row.time) } else { @do_sensors_agree() }
  prove @in_event or is_shaking == @has_agreement()
  if is_shaking {
    (@in_event, @calm_rows) = (true, 0)
  } else if @in_event and @calm_rows < @rules.tail {
    @calm_rows += 1
  } else {
    (@in_event, @calm_rows) = (false, 0)
    spec judged = @sensors
    for edit sensor in @sensors { sensor.learn(@rules.tuning) }
    prove votes(@sensors) == votes(judged)
    prove sustained(@sensors, old self) == sustained(judged, old self)
    prove holds_event(@sensors, @rules, row.time) == holds_event(judged, @rules, row.time)
  }
}

// Gives each sensor its sample, and brings its latest vote up to date. It's inline for speed.
inline fn Detector.take_votes(edit self, row: Row) {
  require row.samples.size >= @sensors.size
  claim self
    == Detector { ..old self, sensors: @sensors, latest_votes: @latest_votes, previous: row.time }
  claim @has_judged_each_sensor(old self, row) and @has_kept_votes(old self, row)
  claim @holds_only_fresh_votes(old self, row)
  claim every at, sensor in @sensors {
    earlier = (old self).sensor(at)
    sensor.background == earlier.background
      and sensor.learned == earlier.learned
      and (not @in_event
        or not earlier.is_sustained_by(sensor.shaking, @rules.tuning)
        or sensor.is_voting())
      and (not sensor.is_voting() or is_lively(self, old self, row, at))
  }

  // No vote counts across a rewind or an event.
  is_cut_off = @in_event or @previous is some(last) and row.time <= last
  @previous = row.time

  @sensors.grow_to(row.samples.size, Sensor())
  @latest_votes.grow_to(row.samples.size, none)
  for at, edit sensor in @sensors {
    sensor.observe(row.time, row.samples[at], @in_event, @rules.tuning)

    edit latest = @latest_votes[at]
    if sensor.is_voting() {
      latest = row.time
    } else if is_cut_off or latest is some(vote) and row.time - vote > @rules.within {
      latest = none
    }
  }
}

fn Detector.do_sensors_agree(self) -> Bool {
  @latest_votes.count(latest => latest is not none) >= @rules.agree
}

fn Detector.do_votes_hold_event(self, time: Time) -> Bool {
  claim result == holds_event(@sensors, @rules, time)

  voting = @sensors.count(sensor => sensor.is_voting())

  // A settled sensor that misses a few samples is still there, or each one would restart the tail.
  // One that's stuck says no more about the ground than a dead one does.
  present = @sensors.count(sensor => {
    if sensor.is_stuck(@rules.tuning) { return sensor.is_voting() }
    sensor.shaking is not none or sensor.was_settled_within(@rules.tail, time)
  })

  // If a quake silences some of the sensors, those that are left are enough to go on with.
  voting >= present.clamp(1, @rules.agree)
}

// Returns the sensors that have a vote that counts, numbered from 1.
pub fn Detector.voters(self) -> List<Int> {
  claim result == range_list(0, @latest_votes.size)
    .filter(at => @latest_votes[at] is not none)
    .map(at => at + 1)

  var numbers = List<Int>()
  for at, latest in @latest_votes {
    if latest is not none { numbers.push(at + 1) }
  }

  numbers
}

// The rest of this file is for the claims, which Filter.push makes too. `before` is the detector as
// it was before the row.

// Each sensor has measured its own sample in this row, and voted on that.
pub spec fn Detector.has_judged_each_sensor(self, before: Detector, row: Row) -> Bool {
  @sensors.size == row.samples.size and every at, sensor in @sensors {
    (earlier, sample) = (before.sensor(at), row.samples[at])
    sensor.has_measured(earlier, row.time, sample, before.in_event, @rules.tuning)
      and sensor.has_voted(earlier, row.time, sample, before.in_event, @rules.tuning)
  }
}

// What's held for each sensor is its vote in this row, or else its latest that still counts.
pub spec fn Detector.has_kept_votes(self, before: Detector, row: Row) -> Bool {
  @latest_votes.size == @sensors.size and every at, latest in @latest_votes {
    latest == if @sensors[at].is_voting() { some(row.time) } else { before.lent_vote(row, at) }
  }
}

// An event starts exactly when enough sensors have a vote that counts. It goes on while enough of
// them shake, and then for `tail` calm rows. A row with no samples doesn't count either way.
pub spec fn Detector.has_followed_votes(self, before: Detector, row: Row) -> Bool {
  if not before.in_event {
    @in_event == @has_agreement() and @calm_rows == 0
  } else if row.samples.all(sample => sample is none) {
    @in_event and @calm_rows == before.calm_rows
  } else if holds_event(@sensors, @rules, row.time) {
    @in_event and @calm_rows == 0
  } else if before.calm_rows < @rules.tail {
    @in_event and @calm_rows == before.calm_rows + 1
  } else {
    not @in_event
  }
}

// The backgrounds are frozen in every row of an event, from its first, and learn from every other.
pub spec fn Detector.has_learned_unless_frozen(self, before: Detector) -> Bool {
  every at, sensor in @sensors {
    if @in_event {
      sensor.background == before.sensor(at).background
        and sensor.learned == before.sensor(at).learned
    } else {
      sensor.has_learned(before.sensor(at), @rules.tuning)
    }
  }
}

// No sample deafens a sensor, and outside an event, none keeps too low a background.
pub spec fn Detector.has_kept_sensors_useful(self, before: Detector) -> Bool {
  every at, sensor in @sensors {
    sensor.is_not_deafened(before.sensor(at), @rules.tuning)
      and (@in_event or sensor.is_adapting(before.sensor(at), @rules.tuning))
  }
}

// No event starts on fewer than `agree` different sensors: that many have each been above their
// background, in this row or at a vote that still counts.
pub spec fn Detector.is_not_started_by_too_few(self, before: Detector, row: Row) -> Bool {
  if before.in_event or not @in_event { return true }
  range_list(0, @sensors.size).count(at => @was_lively(before, row, at)) >= @rules.agree
}

// An event takes `agree` of the votes that are held, and none of those is stale.
pub spec fn Detector.is_not_started_by_stale_votes(self, before: Detector, row: Row) -> Bool {
  @holds_only_fresh_votes(before, row) and (before.in_event or not @in_event or @has_agreement())
}

// Each is a lively sensor's vote in this row, or else it was already held, it's at most `within`
// old, and no rewind or event has come between.
spec fn Detector.holds_only_fresh_votes(self, before: Detector, row: Row) -> Bool {
  every at, latest in @latest_votes {
    if latest is some(vote) {
      vote == row.time and is_lively(self, before, row, at) or before.lent_vote(row, at) == vote
    }
  }
}

// If `within` is 0, an event starts exactly when enough sensors vote in one row, and names those.
pub spec fn Detector.is_on_own_votes_at_within_zero(self, before: Detector) -> Bool {
  if before.in_event or @rules.within > 0 { return true }
  @in_event == (votes(@sensors) >= @rules.agree)
    and every at, latest in @latest_votes { (latest is not none) == @sensor(at).is_voting() }
}

// However long an event has lasted, it doesn't wind down while enough sensors keep up their
// shaking.
pub spec fn Detector.is_not_hiding_tremor(self, before: Detector) -> Bool {
  not before.in_event or sustained(@sensors, before) < @rules.agree or @in_event and @calm_rows == 0
}

// Silence isn't calm: an event only winds down in a row that has a sample, and only while a sensor
// that has been heard from is settled.
pub spec fn Detector.is_not_ended_by_silence(self, before: Detector, row: Row) -> Bool {
  if not before.in_event or @in_event and @calm_rows <= before.calm_rows { return true }
  row.samples.any(sample => sample is not none)
    and @sensors.any(sensor => sensor.heard is not none and not sensor.is_raised)
}

// Nor is a held value calm: while some sensor votes, and each of the others is raised or stuck, an
// event doesn't wind down.
pub spec fn Detector.is_not_ended_by_stuck_sensors(self, before: Detector) -> Bool {
  if not before.in_event or @in_event and @calm_rows == 0 { return true }
  votes(@sensors) == 0
    or @sensors.any(sensor => not sensor.is_raised and not sensor.has_stuck_samples(@rules.tuning))
}

pub spec fn Detector.is_event_overdue(self) -> Bool { not @in_event and @has_agreement() }

spec fn sustained(all: [Sensor], before: Detector) -> Int {
  range_list(0, all.size)
    .count(at => before.sensor(at).is_sustained_by(all.get(at)?.shaking, before.rules.tuning))
}

// A sensor is new until its first row.
spec fn Detector.sensor(self, at: Int) -> Sensor { @sensors.get(at) else Sensor() }

// A sensor's vote from before this row, if it's at most `within` old and no rewind or event has
// come between.
spec fn Detector.lent_vote(self, row: Row, at: Int) -> Time? {
  if @in_event or @previous is some(last) and row.time <= last { return none }
  some(some(vote)) = @latest_votes.get(at) else return none
  if row.time - @rules.within <= vote < row.time { vote } else { none }
}

spec fn Detector.was_lively(self, before: Detector, row: Row, at: Int) -> Bool {
  is_lively(self, before, row, at) or before.lent_vote(row, at) is not none
}

spec fn Detector.has_agreement(self) -> Bool { counting(@latest_votes) >= @rules.agree }

spec fn counting(latest_votes: [Time?]) -> Int { latest_votes.count(latest => latest is not none) }

spec fn votes(all: [Sensor]) -> Int { all.count(sensor => sensor.is_voting()) }

// Enough sensors vote, or else every one that's left does.
spec fn holds_event(all: [Sensor], rules: Rules, time: Time) -> Bool {
  votes(all) >= rules.agree
    or votes(all) > 0 and votes(all) >= all.count(sensor => is_left(sensor, rules, time))
}

// It gave a sample in this row, or its last one found it settled, no more than a tail ago. But a
// stuck sensor is only left if it votes.
spec fn is_left(sensor: Sensor, rules: Rules, time: Time) -> Bool {
  if sensor.has_stuck_samples(rules.tuning) and not sensor.is_voting() { return false }
  tail = rules.tail
  sensor.shaking is not none
    or not sensor.is_raised and sensor.heard is some(last) and last - tail <= time <= last + tail
}

// It gave a sample that took its recent level above the background that it had until then.
spec fn is_lively(detector: Detector, before: Detector, row: Row, at: Int) -> Bool {
  0 <= at < detector.sensors.size
    and row.samples.get(at) is some(some(_))
    and detector.sensors[at].recent > before.sensor(at).background
}

// If `within` is 0, or an event took in the row before, the votes that count are this row's.
proof fn only_own_votes_count(detector: Detector, before: Detector, row: Row) {
  require detector.has_kept_votes(before, row)
  claim if before.rules.within == 0 or before.in_event {
    counting(detector.latest_votes) == votes(detector.sensors)
      and every at, latest in detector.latest_votes {
        (latest is not none) == detector.sensor(at).is_voting()
      }
  }
}

// Time alone can't make sensors agree.
proof fn agreement_needs_a_vote(detector: Detector, before: Detector, row: Row) {
  require detector.has_kept_votes(before, row) and detector.rules == before.rules
  claim if votes(detector.sensors) == 0 and detector.has_agreement() { before.has_agreement() }

  if votes(detector.sensors) == 0 { fewer_count(detector.latest_votes, before.latest_votes) }
}

proof fn fewer_count(now: [Time?], earlier: [Time?]) {
  require every at, latest in now { latest is none or earlier.get(at) is some(some(_)) }
  claim counting(now) <= counting(earlier)

  if now.size > 0 and earlier.size > 0 { fewer_count(now[1..], earlier[1..]) }
}
