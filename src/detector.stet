// Decides from all the sensors together when an event starts and ends.
import ./rows { Count, Positive, Row }
import ./sensors { Sensor, Tuning }

pub data Rules {
  tuning: Tuning,
  agree: Positive,  // how many sensors it takes to start an event
  tail: Count,      // how many calm rows an event goes on for
}

pub type Detector {
  pub readonly rules: Rules,
  pub readonly sensors: List<Sensor> = [],  // These are made when the first row comes.
  pub readonly in_event: Bool = false,
  pub readonly calm_rows: Count = 0,  // how many of the event's latest rows were calm
}

pub fn Detector.new(rules: Rules) -> Detector {
  claim not result.in_event and result.rules == rules

  Detector { rules }
}

// Takes the next row. `in_event` then says whether that row is part of an event.
pub fn Detector.observe(edit self, row: Row) {
  require row.samples.size >= @sensors.size
  claim @rules == old @rules and @sensors.size == row.samples.size

  // An event starts exactly when enough sensors agree.
  claim if not old @in_event { @in_event == (votes(@sensors) >= @rules.agree) }

  // One sensor alone can't start one: two that gave a sample are each above their background.
  claim if @in_event and not old @in_event and @rules.agree > 1 {
    any one in 0..@sensors.size {
      any other in 0..one { is_lively(self, row, one) and is_lively(self, row, other) }
    }
  }

  // It goes on while enough sensors shake, and then for `tail` calm rows.
  claim if old @in_event {
    if holds_event(@sensors, @rules.agree) {
      @in_event and @calm_rows == 0
    } else if old @calm_rows < @rules.tail {
      @in_event and @calm_rows == old @calm_rows + 1
    } else {
      not @in_event
    }
  }

  claim if not old @in_event { @calm_rows == 0 }

  // The background is frozen in every row of an event, from its first.
  claim if @in_event {
    every at, sensor in old @sensors { @sensors[at].background == sensor.background }
  }

  @sensors.grow_to(row.samples.size, Sensor())
  for at, edit sensor in @sensors {
    sensor.observe(row.time, row.samples[at], @in_event, @rules.tuning)
  }

  voting = @sensors.count(sensor => sensor.is_voting())
  reporting = @sensors.count(sensor => sensor.shaking is not none)

  // If a quake silences some of the sensors, those that are left are enough to go on with.
  needed = if @in_event { reporting.clamp(1, @rules.agree) } else { @rules.agree }
  if voting >= needed {
    (@in_event, @calm_rows) = (true, 0)
  } else if @in_event and @calm_rows < @rules.tail {
    @calm_rows += 1
  } else {
    (@in_event, @calm_rows) = (false, 0)
    for edit sensor in @sensors { sensor.learn(@rules.tuning) }
  }
}

spec fn votes(all: [Sensor]) -> Int { all.count(sensor => sensor.is_voting()) }

// Enough sensors vote, or else every one that still gives samples does.
spec fn holds_event(all: [Sensor], agree: Int) -> Bool {
  votes(all) >= agree
    or votes(all) > 0 and votes(all) >= all.count(sensor => sensor.shaking is not none)
}

spec fn is_lively(detector: Detector, row: Row, at: Int) -> Bool {
  0 <= at < detector.sensors.size
    and row.samples.get(at) is some(some(_))
    and detector.sensors[at].recent > detector.sensors[at].background
}

// Returns the sensors that are voting, counted from 1.
pub fn Detector.voters(self) -> List<Int> {
  var numbers = List<Int>()
  for at, sensor in @sensors {
    if sensor.is_voting() { numbers.push(at + 1) }
  }

  numbers
}
