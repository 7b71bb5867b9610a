// Facts that the proof of `observe` needs.
part of detector

// If `within` is 0, or an event took in the row before, the votes that count are this row's.
proof fn only_own_votes_count(detector: Detector, before: Detector, row: Row) {
  require detector.has_kept_votes(before, row)
  claim if before.rules.within == 0 or before.in_event {
    count_held_votes(detector.latest_votes) == count_voting(detector.sensors)
      and every at, latest in detector.latest_votes {
        (latest is not none) == detector.sensor(at).is_voting()
      }
  }
}

// Time alone can't make sensors agree.
proof fn agreement_needs_a_vote(detector: Detector, before: Detector, row: Row) {
  require detector.has_kept_votes(before, row) and detector.rules == before.rules
  claim if count_voting(detector.sensors) == 0 and detector.has_agreement() {
    before.has_agreement()
  }

  if count_voting(detector.sensors) == 0 { fewer_count(detector.latest_votes, before.latest_votes) }
}

proof fn fewer_count(now: [Time?], earlier: [Time?]) {
  require every at, latest in now { latest is none or earlier.get(at) is some(some(_)) }
  claim count_held_votes(now) <= count_held_votes(earlier)

  if now.size > 0 and earlier.size > 0 { fewer_count(now[1..], earlier[1..]) }
}

// If each sustained sensor votes, at least that many do.
proof fn sustained_sensors_vote(detector: Detector, before: Detector) {
  require every at, sensor in detector.sensors {
    not before.in_event
      or not before.sensor(at).is_sustained_by(sensor.shaking, before.rules.tuning)
      or sensor.is_voting()
  }

  claim if before.in_event {
    count_voting(detector.sensors) >= count_sustained(detector.sensors, before)
  }
}

// Unless some sensor is settled and isn't stuck, all that are left vote.
proof fn only_calm_sensors_abstain(detector: Detector, time: Time) {
  require every sensor in detector.sensors { sensor.shaking is none or sensor.heard is not none }

  spec rules = detector.rules
  claim count_voting(detector.sensors)
      >= detector.sensors.count(sensor => is_left(sensor, rules, time))
    or detector.sensors.any(sensor => {
      sensor.heard is not none
        and not sensor.is_raised
        and not sensor.has_stuck_samples(rules.tuning)
    })
}
