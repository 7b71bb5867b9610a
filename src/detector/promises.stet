// What the detector promises in NOTES.md, by the rules' numbers there. These name the harm that
// must never happen, and stand beside the exact rule in rules.stet. In each, `before` is the
// detector as it was before the row.
part of detector

// Both `observe` and `Filter.push` claim this, so a promise that's added here is proved of both.
pub spec fn Detector.has_kept_promises(self, before: Detector, row: Row) -> Bool {
  @is_not_started_by_too_few(before, row)
    and @is_not_ended_by_silence(before, row)
    and @is_not_ended_by_stuck_sensors(before)
    and @is_not_hiding_tremor(before)
    and @has_kept_sensors_useful(before)
    and @holds_only_fresh_votes(before, row)
    and @is_on_own_votes_at_within_zero(before)
}

// Rule 4. No event starts on fewer than `agree` different sensors: that many have each been above
// their background, in this row or at a vote that still counts.
spec fn Detector.is_not_started_by_too_few(self, before: Detector, row: Row) -> Bool {
  if before.in_event or not @in_event { return true }
  range_list(0, @sensors.size).count(at => @was_lively(before, row, at)) >= @rules.agree
}

// Rule 5. Silence isn't calm: an event only winds down in a row that has a sample, and only while a
// sensor that has been heard from is settled.
spec fn Detector.is_not_ended_by_silence(self, before: Detector, row: Row) -> Bool {
  if not before.in_event or @in_event and @calm_rows <= before.calm_rows { return true }
  row.samples.any(sample => sample is not none)
    and @sensors.any(sensor => sensor.heard is not none and not sensor.is_raised)
}

// Rule 5. A held value isn't calm: while some sensor votes, and each of the others is raised or
// stuck, an event doesn't wind down.
spec fn Detector.is_not_ended_by_stuck_sensors(self, before: Detector) -> Bool {
  if not before.in_event or @in_event and @calm_rows == 0 { return true }
  count_voting(@sensors) == 0
    or @sensors.any(sensor => not sensor.is_raised and not sensor.has_stuck_samples(@rules.tuning))
}

// Rule 6. However long an event has lasted, it doesn't wind down while enough sensors keep up their
// shaking.
spec fn Detector.is_not_hiding_tremor(self, before: Detector) -> Bool {
  not before.in_event
    or count_sustained(@sensors, before) < @rules.agree
    or @in_event and @calm_rows == 0
}

// Rules 7 and 8. No sample deafens a sensor, and outside an event, none keeps too low a background.
spec fn Detector.has_kept_sensors_useful(self, before: Detector) -> Bool {
  every at, sensor in @sensors {
    sensor.is_not_deafened(before.sensor(at), @rules.tuning)
      and (@in_event or sensor.is_adapting(before.sensor(at), @rules.tuning))
  }
}

// Rule 12. No stale vote can help to start an event. Each that's held is a lively sensor's vote in
// this row, or else it was already held, it's at most `within` old, and no rewind or event has come
// between.
spec fn Detector.holds_only_fresh_votes(self, before: Detector, row: Row) -> Bool {
  every at, latest in @latest_votes {
    if latest is some(vote) {
      vote == row.time and is_lively(self, before, row, at) or before.lent_vote(row, at) == vote
    }
  }
}

// Rule 12. If `within` is 0, an event starts exactly when enough sensors vote in one row, and names
// those.
spec fn Detector.is_on_own_votes_at_within_zero(self, before: Detector) -> Bool {
  if before.in_event or @rules.within > 0 { return true }
  @in_event == (count_voting(@sensors) >= @rules.agree)
    and every at, latest in @latest_votes { (latest is not none) == @sensor(at).is_voting() }
}

// How many raised sensors kept up their shaking in this row, at their settling levels or above.
spec fn count_sustained(all: [Sensor], before: Detector) -> Int {
  range_list(0, all.size)
    .count(at => before.sensor(at).is_sustained_by(all.get(at)?.shaking, before.rules.tuning))
}

spec fn Detector.was_lively(self, before: Detector, row: Row, at: Int) -> Bool {
  is_lively(self, before, row, at) or before.lent_vote(row, at) is not none
}

// It gave a sample that took its recent level above the background that it had until then.
spec fn is_lively(detector: Detector, before: Detector, row: Row, at: Int) -> Bool {
  0 <= at < detector.sensors.size
    and row.samples.get(at) is some(some(_))
    and detector.sensors[at].recent > before.sensor(at).background
}
