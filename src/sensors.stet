// Compares one sensor's recent shaking with its background level.
import ./rows { Positive, Time }

// A multiple of the background level.
pub type Ratio = Decimal(2) where it > 1, "has to be more than 1"

pub data Tuning {
  short: Positive,  // how many samples the recent level and the center average over
  long: Positive,   // how many samples the background level averages over
  on: Ratio,
  off: Ratio,
  floor: Positive,  // in counts. A lower background is taken to be this
}

// Levels are kept in small fractions of a count, so that a long average doesn't round to nothing.
const one_count: i128 = 1 << 32

// These hold any sample, and any distance between two samples.
type Position = i128 where -(1 << 95) <= it <= 1 << 95
pub type Level = i128 where 0 <= it <= 1 << 96

pub type Sensor {
  heard: Time? = none,                  // when it last gave a sample
  center: Position = 0,                 // the offset that its samples swing around
  pub readonly shaking: Level? = none,  // the latest row's distance from that, if it had a sample
  pub readonly recent: Level = 0,
  pub readonly background: Level = 0,
  pub readonly learned: Int = 0,  // how many samples are in the background, up to `long`
  pub readonly is_raised: Bool = false,
}

pub fn Sensor.new() -> Sensor { Sensor {} }

// A raised sensor doesn't vote in a row that it has no sample in.
pub fn Sensor.is_voting(self) -> Bool { @is_raised and @shaking is not none }

// Takes the sensor's part of a row. Only `learn` changes the background.
pub fn Sensor.observe(edit self, time: Time, sample: Int?, in_event: Bool, tuning: Tuning) {
  claim @background == old @background and @learned == old @learned

  // It rises at the `on` ratio, and not before. It votes for no less than the `off` ratio.
  claim if sample is not none and not old @is_raised {
    @is_voting() == (@learned >= tuning.long and @reaches(tuning.on, tuning))
  }

  claim if sample is not none and old @is_raised and in_event {
    @is_voting() == (@learned >= tuning.long and @reaches(tuning.off, tuning))
  }

  // However it's tuned, a sensor that's silent, or no livelier than usual, never votes.
  claim if @is_voting() { sample is not none and @recent > @background }

  @shaking = none
  value = sample else return
  position = i128(value) * one_count

  // After a long silence the offset may have moved, as when a digitizer restarts, and a rise from
  // before it is stale. An event keeps its sensors, so that a gap doesn't cut a tremor short.
  if not (@heard is some(last) and (time - last).abs() <= tuning.short) {
    @center = position
    if not in_event { (@recent, @is_raised) = (@background, false) }
  }

  shaking = (position - @center).abs()
  @heard = time
  @shaking = shaking
  @center = moved_toward(@center, position, tuning.short)
  @recent = moved_toward(@recent, shaking, tuning.short)

  needed = if @is_raised { tuning.off } else { tuning.on }
  hundredths = @recent * 100 / max(@background, i128(tuning.floor) * one_count)
  @is_raised = @learned >= tuning.long and hundredths >= needed.units
}

pub spec fn Sensor.reaches(self, ratio: Ratio, tuning: Tuning) -> Bool {
  @recent * 100 >= ratio.units * max(@background, tuning.floor * one_count)
}

// Counts the latest row in the background, which is a plain mean until it has `long` samples.
pub fn Sensor.learn(edit self, tuning: Tuning) {
  shaking = @shaking else return
  @learned = min(@learned + 1, tuning.long)
  @background = moved_toward(@background, shaking, @learned)
}

// One step of an exponential moving average.
fn moved_toward(average: i128, value: i128, window: Int) -> i128 {
  average + (value - average) / window
}
