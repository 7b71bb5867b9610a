// Remembers one sensor's rises for as long as they count toward starting an event.
import ./rows { Count, Positive, Time }

// A rise is one spell of being raised.
pub type Rises {
  pub readonly latest_votes: List<Time> = [],  // one for each rise that counts, oldest first
  pub readonly history: ProofOnly<List<Time>> = proof_only([]),  // and for each since `forget`
}
  claim @latest_votes.size <= @history.size
  claim @latest_votes == @history[@history.size - @latest_votes.size..]
  claim every later in 0..@history.size {
    every earlier in 0..later { @history[earlier] < @history[later] }
  }

pub fn Rises.new() -> Rises {
  claim result.latest_votes == [] and result.history == []

  Rises {}
}

pub fn Rises.count(self) -> Size { @latest_votes.size }

pub fn Rises.forget(edit self) {
  claim @latest_votes == [] and @history == []

  self = Rises()
}

// Drops the rises whose latest vote is more than `within` before this time.
pub fn Rises.expire(edit self, time: Time, within: Count) {
  claim @history == old @history
  claim every vote in @latest_votes { (old @latest_votes).has(vote) }
  claim every last: Time, agree: Positive {
    if last < time and (old self).is_up_to_date(last, within, agree) {
      @is_up_to_date(time, within, agree)
    }
  }

  while @latest_votes.first() is some(oldest) and time - oldest > within {
    _ = @latest_votes.remove(0)
  }
}

// Takes a vote, which begins a rise unless the sensor was already raised.
pub fn Rises.vote(edit self, time: Time, was_raised: Bool, agree: Positive) {
  proved require every earlier in @history { earlier < time }
  claim @history == with_vote(old @history, time, was_raised)
  claim every vote in @latest_votes { vote == time or (old @latest_votes).has(vote) }
  claim every within: Count {
    if (old self).is_up_to_date(time, within, agree) { @is_up_to_date(time, within, agree) }
  }

  if was_raised { _ = @latest_votes.pop() }
  @latest_votes.push(time)
  @history = proof_only(with_vote(@history, time, was_raised))

  // More than `agree` would change nothing, and a sensor that rises alone could pile them up.
  if @latest_votes.size > agree { _ = @latest_votes.remove(0) }
}

// The rest of this file is for the claims.

// A vote is the latest of the rise that the sensor is in, or else the first of a new one.
pub spec fn with_vote(history: [Time], time: Time, was_raised: Bool) -> [Time] {
  if was_raised and history.size > 0 {
    history[..history.size - 1] + [time]
  } else {
    history + [time]
  }
}

// How many rises count at this time, with no limit on their number.
pub spec fn Rises.counting(self, time: Time, within: Count) -> Int {
  @history.count(vote => time - vote <= within)
}

// It holds only rises that count, and leaves none of those out unless it holds `agree` of them.
pub spec fn Rises.is_up_to_date(self, time: Time, within: Count, agree: Positive) -> Bool {
  @history.all(vote => vote <= time)
    and @latest_votes.all(vote => time - vote <= within)
    and @latest_votes.size <= agree
    and (@latest_votes.size == agree
      or every at in 0..@history.size - @latest_votes.size { time - @history[at] > within })
}

pub proof fn count_is_exact(rises: Rises, time: Time, within: Count, agree: Positive) {
  require rises.is_up_to_date(time, within, agree)
  claim rises.count() == min(rises.counting(time, within), agree)
}
