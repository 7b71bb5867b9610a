// Remembers one sensor's rises for as long as they count toward starting an event.
import ./rows { Count, Positive, Time }

// A rise is one spell of being raised.
pub type Rises {
  pub readonly latest_votes: List<Time> = [],  // one for each rise that counts, oldest first
}

pub fn Rises.new() -> Rises { Rises {} }

pub fn Rises.count(self) -> Size { @latest_votes.size }

pub fn Rises.forget(edit self) { @latest_votes.clear() }

// Drops the rises whose latest vote is more than `within` before this time.
pub fn Rises.expire(edit self, time: Time, within: Count) {
  while @latest_votes.first() is some(oldest) and time - oldest > within {
    _ = @latest_votes.remove(0)
  }
}

// Takes a vote, which begins a rise unless the sensor was already raised.
pub fn Rises.vote(edit self, time: Time, was_raised: Bool, agree: Positive) {
  if was_raised { _ = @latest_votes.pop() }
  @latest_votes.push(time)

  // More than `agree` would change nothing, and a sensor that rises alone could pile them up.
  if @latest_votes.size > agree { _ = @latest_votes.remove(0) }
}
