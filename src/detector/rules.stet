// The exact rule for what the detector does with a row. In each of these, `before` is the detector
// as it was before that row.
part of detector

// Both `observe` and `Filter.push` claim this, so a clause that's added here is proved of both.
pub spec fn Detector.has_followed_rules(self, before: Detector, row: Row) -> Bool {
  @has_judged_each_sensor(before, row)
    and @has_kept_votes(before, row)
    and @has_followed_votes(before, row)
    and @has_learned_unless_frozen(before)
}

// Each sensor has measured its own sample in this row, and voted on that.
spec fn Detector.has_judged_each_sensor(self, before: Detector, row: Row) -> Bool {
  @sensors.size == row.samples.size and every at, sensor in @sensors {
    (earlier, sample) = (before.sensor(at), row.samples[at])
    sensor.has_measured(earlier, row.time, sample, before.in_event, @rules.tuning)
      and sensor.has_voted(earlier, row.time, sample, before.in_event, @rules.tuning)
  }
}

// What's held for each sensor is its vote in this row, or else its latest that still counts.
spec fn Detector.has_kept_votes(self, before: Detector, row: Row) -> Bool {
  @latest_votes.size == @sensors.size and every at, latest in @latest_votes {
    latest == if @sensors[at].is_voting() { some(row.time) } else { before.lent_vote(row, at) }
  }
}

// An event starts exactly when enough sensors have a vote that counts. It goes on while enough of
// them shake, and then for `tail` calm rows. A row with no samples doesn't count either way.
spec fn Detector.has_followed_votes(self, before: Detector, row: Row) -> Bool {
  if not before.in_event {
    @in_event == @has_agreement() and @calm_rows == 0
  } else if row.samples.all(sample => sample is none) {
    @in_event and @calm_rows == before.calm_rows
  } else if holds_event(@sensors, @rules, row.time) {
    @in_event and @calm_rows == 0
  } else if before.calm_rows < @rules.tail {
    @in_event and @calm_rows == before.calm_rows + 1
  } else {
    not @in_event
  }
}

// The backgrounds are frozen in every row of an event, from its first, and learn from every other.
spec fn Detector.has_learned_unless_frozen(self, before: Detector) -> Bool {
  every at, sensor in @sensors {
    if @in_event {
      sensor.background == before.sensor(at).background
        and sensor.learned == before.sensor(at).learned
    } else {
      sensor.has_learned(before.sensor(at), @rules.tuning)
    }
  }
}

pub spec fn Detector.is_event_overdue(self) -> Bool { not @in_event and @has_agreement() }

// A sensor is new until its first row.
spec fn Detector.sensor(self, at: Int) -> Sensor { @sensors.get(at) else Sensor() }

// A sensor's vote from before this row, if it's at most `within` old and no rewind or event has
// come between.
spec fn Detector.lent_vote(self, row: Row, at: Int) -> Time? {
  if @in_event or @previous is some(last) and row.time <= last { return none }
  some(some(vote)) = @latest_votes.get(at) else return none
  if row.time - @rules.within <= vote < row.time { vote } else { none }
}

spec fn Detector.has_agreement(self) -> Bool { count_held_votes(@latest_votes) >= @rules.agree }

// How many sensors have a vote that still counts, from this row or an earlier one.
spec fn count_held_votes(latest_votes: [Time?]) -> Int {
  latest_votes.count(latest => latest is not none)
}

// How many sensors vote in this row.
spec fn count_voting(all: [Sensor]) -> Int { all.count(sensor => sensor.is_voting()) }

// Enough sensors vote, or else every one that's left does.
spec fn holds_event(all: [Sensor], rules: Rules, time: Time) -> Bool {
  count_voting(all) >= rules.agree
    or count_voting(all) > 0
      and count_voting(all) >= all.count(sensor => is_left(sensor, rules, time))
}

// It gave a sample in this row, or its last one found it settled, no more than a tail ago. But a
// stuck sensor is only left if it votes.
spec fn is_left(sensor: Sensor, rules: Rules, time: Time) -> Bool {
  if sensor.has_stuck_samples(rules.tuning) and not sensor.is_voting() { return false }
  tail = rules.tail
  sensor.shaking is not none
    or not sensor.is_raised and sensor.heard is some(last) and last - tail <= time <= last + tail
}
