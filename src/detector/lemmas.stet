// Facts that the proof of `observe` needs.
part of detector

// If `within` is 0, or an event took in the row before, the votes that count are this row's.
proof fn only_own_votes_count(detector: Detector, before: Detector, row: Row) {
  require detector.has_kept_votes(before, row)
  claim if before.rules.within == 0 or before.in_event {
    count_held_votes(detector.latest_votes) == count_voting(detector.sensors)
      and every at, latest in detector.latest_votes {
        (latest is not none) == detector.sensor(at).is_voting()
      }
  }
}

// Time alone can't make sensors agree.
proof fn agreement_needs_a_vote(detector: Detector, before: Detector, row: Row) {
  require detector.has_kept_votes(before, row) and detector.rules == before.rules
  claim if count_voting(detector.sensors) == 0 and detector.has_agreement() {
    before.has_agreement()
  }

  if count_voting(detector.sensors) == 0 { fewer_count(detector.latest_votes, before.latest_votes) }
}

proof fn fewer_count(now: [Time?], earlier: [Time?]) {
  require every at, latest in now { latest is none or earlier.get(at) is some(some(_)) }
  claim count_held_votes(now) <= count_held_votes(earlier)

  if now.size > 0 and earlier.size > 0 { fewer_count(now[1..], earlier[1..]) }
}
