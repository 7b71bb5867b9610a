// What goes over the link.
import ./rows { Row, Time }
import ./summaries { Summary }

// A place where the recording's time doesn't go up by one.
pub type Break =
  | gap(first: Time, last: Time)  // Nothing was recorded at these times.
  | rewind(from: Time, to: Time)  // The clock stood still or went back.

pub type Record =
  | row(Row)
  | quiet(Summary)
  | broken(Break)
  // These sensors started an event in the row at this time.
  | event(time: Time, sensors: List<Int>)
  | settled(time: Time)  // The row at this time is the first after the event.

pub fn break_between(previous: Time?, time: Time) -> Break? {
  claim (result is none) == (previous is none or previous is some(last) and time == last + 1)

  // A gap is exactly the times that were skipped.
  claim if result is some(:gap(first, last)) {
    first <= last and previous is some(before) and first == before + 1 and time == last + 1
  }

  claim if result is some(:rewind(from, to)) { previous == from and time == to and to <= from }

  before = try previous
  if time <= before { return :rewind(before, time) }
  if time - 1 == before { none } else { :gap(before + 1, time - 1) }
}

// The recording, as the claims see it, is a list of these.
pub spec type Fact = row(Row) | broken(Break)

pub spec fn row_facts(rows: [Row]) -> [Fact] { rows.map(row => Fact.row(row)) }

// The part of the recording that these records account for.
pub spec fn facts(records: [Record]) -> [Fact] { records.flat_map(record => facts_of(record)) }

pub spec fn facts_of(record: Record) -> [Fact] {
  match record {
    :row(row) => [Fact.row(row)]
    :quiet(summary) => row_facts(summary.rows)
    :broken(place) => [Fact.broken(place)]
    :event(_, _) | :settled(_) => []
  }
}

// The rows that these records give at full detail.
pub spec fn copied(records: [Record]) -> [Row] {
  records.flat_map(record => if record is :row(row) { [row] } else { [] })
}

// The records that say that an event has started or ended.
pub spec fn alerts(records: [Record]) -> [Record] {
  records.filter(record => record is :event(_, _) | :settled(_))
}

pub fn Record.line(self) -> Text {
  claim result.bytes == @written()

  match self {
    :row(row) => row.line()
    :quiet(summary) => summary.line()
    :broken(:gap(first, last)) => "gap {first} {last}"
    :broken(:rewind(from, to)) => "rewind {from} {to}"
    :event(time, sensors) => {
      var line = "event {time} sensors"
      for number in sensors { line.add(" {number}") }
      line
    }
    :settled(time) => "settled {time}"
  }
}

// The output for these records, with a line for each.
pub spec fn written(records: [Record]) -> [u8] {
  records.flat_map(record => record.written() + "\n".bytes)
}

pub spec fn Record.written(self) -> [u8] {
  match self {
    :row(row) => row.written()
    :quiet(summary) => summary.written()
    :broken(:gap(first, last)) => "gap {first} {last}".bytes
    :broken(:rewind(from, to)) => "rewind {from} {to}".bytes
    :event(time, sensors) =>
      "event {time} sensors".bytes + sensors.flat_map(number => " {number}".bytes)
    :settled(time) => "settled {time}".bytes
  }
}
