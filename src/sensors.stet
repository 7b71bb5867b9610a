// Compares one sensor's recent shaking with its background level.
import ./rows { Count, Positive, Time }

// A multiple of the background level.
pub type Ratio = Decimal(2) where it > 1, "has to be more than 1"

pub data Tuning {
  short: Positive,  // how many samples the recent level and the center average over
  long: Positive,   // how many samples the background level averages over
  on: Ratio,
  off: Ratio,
  floor: Positive,  // in counts. A lower background is taken to be this
}

// Levels are kept in small fractions of a count, so that a long average doesn't round to nothing.
const one_count: i128 = 1 << 32

// These hold any sample, and any distance between two samples.
type Position = i128 where -(1 << 95) <= it <= 1 << 95
pub type Level = i128 where 0 <= it <= 1 << 96

pub type Sensor {
  pub readonly heard: Time? = none,     // when it last gave a sample
  center: Position = 0,                 // the offset that its samples swing around
  pub readonly shaking: Level? = none,  // the latest row's distance from that, if it had a sample
  pub readonly recent: Level = 0,
  pub readonly background: Level = 0,
  pub readonly learned: Count = 0,  // how many samples are in the background, up to `long`
  pub readonly is_raised: Bool = false,
  run_value: Int = 0,                              // its latest sample
  run_length: Size = 0,                            // how many samples in a row have had that value
  samples: ProofOnly<List<Int>> = proof_only([]),  // all that it has given
}
  // The run is all of the equal samples at the end.
  claim @run_length <= @samples.size
  claim every at in @samples.size - @run_length..@samples.size { @samples[at] == @run_value }
  claim @run_length == @samples.size
    or @run_length > 0 and @samples[@samples.size - @run_length - 1] != @run_value

pub fn Sensor.new() -> Sensor {
  claim result.heard is none and not result.is_raised and result.learned == 0
  claim result.samples == []

  Sensor {}
}

// A raised sensor doesn't vote in a row that it has no sample in.
pub fn Sensor.is_voting(self) -> Bool { @is_raised and @shaking is not none }

// Says whether its latest sample equals each of the `short` before it.
pub fn Sensor.is_stuck(self, tuning: Tuning) -> Bool {
  claim result == @has_stuck_samples(tuning)

  @run_length > tuning.short
}

// Says whether it wasn't raised at its latest sample, and that came within `tail` of this time.
pub fn Sensor.was_settled_within(self, tail: Count, time: Time) -> Bool {
  not @is_raised and @heard is some(last) and (time - last).abs() <= tail
}

// Takes the sensor's part of a row. Only `learn` changes the background.
pub fn Sensor.observe(edit self, time: Time, sample: Int?, in_event: Bool, tuning: Tuning) {
  claim @background == old @background and @learned == old @learned
  claim @has_measured(old self, time, sample, in_event, tuning)
  claim @has_voted(old self, time, sample, in_event, tuning)

  // However long an event has lasted, shaking that stays at the `off` ratio keeps its vote.
  claim if in_event and (old self).is_sustained_by(@shaking, tuning) { @is_voting() }

  // However it's tuned, a sensor that's silent, or no livelier than usual, never votes.
  claim if @is_voting() { sample is not none and @recent > @background }

  @shaking = none
  value = sample else return
  position = i128(value) * one_count

  // Only a different sample ends a run. A silence or an event doesn't.
  if value != @run_value { (@run_value, @run_length) = (value, 0) }
  @run_length += 1
  @samples = proof_only(@samples + [value])

  // After a long silence the offset may have moved, as when a digitizer restarts, and a rise from
  // before it is stale. An event keeps its sensors, so that a gap doesn't cut a tremor short.
  if not (@heard is some(last) and (time - last).abs() <= tuning.short) {
    @center = position
    if not in_event { (@recent, @is_raised) = (@background, false) }
  }

  shaking = (position - @center).abs()
  @heard = time
  @shaking = shaking
  @center = moved_toward(@center, position, tuning.short)
  @recent = moved_toward(@recent, shaking, tuning.short)

  needed = if @is_raised { tuning.off } else { tuning.on }
  @is_raised = @has_reached(needed, tuning)
}

// The level that the ratios multiply.
fn Sensor.baseline(self, tuning: Tuning) -> Level {
  max(@background, i128(tuning.floor) * one_count)
}

// Says whether it has its background, and its recent level is at this ratio or above.
fn Sensor.has_reached(self, ratio: Ratio, tuning: Tuning) -> Bool {
  claim result == (@learned >= tuning.long and @is_reached_by(@recent, ratio, tuning))

  // A product that overflows is beyond any recent level.
  hundredths = @baseline(tuning).checked_mul(ratio.units) else return false
  @learned >= tuning.long and @recent * 100 >= hundredths
}

// Counts the latest row in the background, which is a plain mean until it has `long` samples.
pub fn Sensor.learn(edit self, tuning: Tuning) {
  claim @has_learned(old self, tuning) and @is_adapting(old self, tuning)
  claim self == Sensor { ..old self, background: @background, learned: @learned }

  shaking = @shaking else return

  // A value that the logger holds isn't calm ground. Noise would look like a tremor beside it.
  if @learned >= tuning.long and @is_stuck(tuning) { return }

  is_unsettled = @has_reached(tuning.off, tuning)
  @learned = min(@learned, tuning.long - 1) + 1
  if is_unsettled {
    // This may be a tremor that isn't an event yet, so it only counts as the settling level. It may
    // also be new noise, so the background has to rise, even if a huge `long` rounds the step away.
    settling_level = @baseline(tuning) * tuning.off.units / 100
    @background = max(moved_toward(@background, settling_level, @learned), @background + 1)
  } else {
    @background = moved_toward(@background, shaking, @learned)
  }
}

// One step of an exponential moving average.
fn moved_toward(average: i128, value: i128, window: Positive) -> i128 {
  require -(1 << 96) <= average <= 1 << 96, -(1 << 96) <= value <= 1 << 96
  claim is_average(result, average, value, window)

  average + (value - average) / window
}

// The rest of this file is for the claims. `before` is the sensor as it was before the row.

// Its shaking is this sample's distance from its center, and both averages have taken that in.
pub spec fn Sensor.has_measured(
  self,
  before: Sensor,
  time: Time,
  sample: Int?,
  in_event: Bool,
  tuning: Tuning,
) -> Bool {
  value = sample
    else return @shaking is none
      and @heard == before.heard
      and @samples == before.samples
      and @center == before.center
      and @recent == before.recent

  position = value * one_count
  is_stale = before.is_stale(time, tuning)
  center = if is_stale { position } else { before.center }
  recent = if is_stale and not in_event { before.background } else { before.recent }
  distance = max(position - center, center - position)
  @heard == time
    and @samples == before.samples + [value]
    and @shaking is some(shaking)
    and shaking == distance
    and is_average(@center, center, position, tuning.short)
    and is_average(@recent, recent, distance, tuning.short)
}

// Once it has a background, it rises at exactly the `on` ratio, and then votes down to exactly the
// `off` ratio. Outside an event, a long silence makes it rise afresh.
pub spec fn Sensor.has_voted(
  self,
  before: Sensor,
  time: Time,
  sample: Int?,
  in_event: Bool,
  tuning: Tuning,
) -> Bool {
  if sample is none { return not @is_voting() and @is_raised == before.is_raised }
  was_raised = before.is_raised and (in_event or not before.is_stale(time, tuning))
  ratio = if was_raised { tuning.off } else { tuning.on }
  @is_raised == (before.learned >= tuning.long and before.is_reached_by(@recent, ratio, tuning))
    and @is_voting() == @is_raised
}

// Its background has taken in its latest shaking, if it had a sample. Once it has a background, it
// learns nothing while it's stuck, and its settling level stands in whenever its recent level is as
// high.
pub spec fn Sensor.has_learned(self, before: Sensor, tuning: Tuning) -> Bool {
  is_unchanged = @background == before.background and @learned == before.learned
  shaking = @shaking else return is_unchanged
  if before.learned >= tuning.long and @has_stuck_samples(tuning) { return is_unchanged }
  lesson = if before.is_unsettled_by(@recent, tuning) { before.settles_at(tuning) } else { shaking }
  @learned == min(before.learned + 1, tuning.long)
    and is_average(@background, before.background, lesson, @learned)
}

// However large the sample was, it counted for no more than the settling level. One that leaves the
// recent level below that can count for up to `short` times as much.
pub spec fn Sensor.is_not_deafened(self, before: Sensor, tuning: Tuning) -> Bool {
  level = before.settles_at(tuning)
  most = if before.is_unsettled_by(@recent, tuning) { level } else { (level + 1) * tuning.short }
  lift = @background - before.background - 1  // The 1 is for rounding.
  before.learned < tuning.long or lift * tuning.long < most - before.background
}

// While it's too noisy to settle, and isn't stuck, its background keeps gaining on the noise.
pub spec fn Sensor.is_adapting(self, before: Sensor, tuning: Tuning) -> Bool {
  if @shaking is none or @has_stuck_samples(tuning) { return true }
  not before.is_unsettled_by(@recent, tuning) or @background > before.background
}

// It's raised, and both its recent level and this new shaking are at the `off` ratio or above.
pub spec fn Sensor.is_sustained_by(self, shaking: Level?, tuning: Tuning) -> Bool {
  @is_raised
    and @learned >= tuning.long
    and @is_reached_by(@recent, tuning.off, tuning)
    and shaking is some(level)
    and @is_reached_by(level, tuning.off, tuning)
}

spec fn Sensor.is_stale(self, time: Time, tuning: Tuning) -> Bool {
  last = @heard else return true
  time > last + tuning.short or time < last - tuning.short
}

// What it means to be stuck: its latest sample equals each of the `short` before it.
pub spec fn Sensor.has_stuck_samples(self, tuning: Tuning) -> Bool {
  latest = @samples.size - 1
  latest >= tuning.short
    and every at in latest - tuning.short..latest { @samples[at] == @samples[latest] }
}

// It has its background, and this recent level is at or above its settling level.
spec fn Sensor.is_unsettled_by(self, recent: Int, tuning: Tuning) -> Bool {
  @learned >= tuning.long and @is_reached_by(recent, tuning.off, tuning)
}

spec fn Sensor.settles_at(self, tuning: Tuning) -> Int {
  tuning.off.units * max(@background, tuning.floor * one_count) / 100
}

// The level is at least this many times the background, and this many times the floor.
spec fn Sensor.is_reached_by(self, level: Int, ratio: Ratio, tuning: Tuning) -> Bool {
  level * 100 >= ratio.units * max(@background, tuning.floor * one_count)
}

// But for rounding, `mixed` is one part `value` to `window - 1` parts `average`.
spec fn is_average(mixed: Int, average: Int, value: Int, window: Int) -> Bool {
  min(average, value) <= mixed <= max(average, value)
    and -window < mixed * window - (value + average * (window - 1)) < window
}
