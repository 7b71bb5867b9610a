// Gathers quiet rows into summaries, and keeps those in order with the rows that are copied.
import ./records { Break, Fact, Record, alerts, break_between, copied, facts, row_facts }
import ./rows { Positive, Row, Time }
import ./summaries { Summary }

// A row, and the break that came just before it.
pub data Entry { after: Break?, row: Row }

pub spec fn entry_facts(entry: Entry) -> [Fact] {
  if entry.after is some(place) {
    [Fact.broken(place), Fact.row(entry.row)]
  } else {
    [Fact.row(entry.row)]
  }
}

// The facts of a whole recording: every row, and every break between two of them.
pub spec fn recording(all: [Row]) -> [Fact] {
  row = all.last() else return []
  earlier = all[..all.size - 1]
  recording(earlier)
    + entry_facts(Entry { after: break_between(last_time(earlier), row.time), row })
}

pub spec fn last_time(all: [Row]) -> Time? {
  if all.last() is some(row) { row.time } else { none }
}

pub proof fn recording_grows(earlier: [Row], row: Row) {
  claim recording(earlier + [row])
    == recording(earlier)
      + entry_facts(Entry { after: break_between(last_time(earlier), row.time), row })
}

pub type Summarizer {
  rows_per_summary: Positive,
  open: Summary?,  // the summary that's still taking rows
}

pub fn Summarizer.new(rows_per_summary: Positive) -> Summarizer {
  claim result.held() == []

  Summarizer { rows_per_summary, open: none }
}

// What has been taken in, and isn't in any record yet.
pub spec fn Summarizer.held(self) -> [Fact] {
  if @open is some(summary) { row_facts(summary.rows) } else { [] }
}

// Ends the open summary, if there is one.
pub fn Summarizer.close(edit self) -> List<Record> {
  claim facts(result) == (old self).held() and @held() == []
  claim copied(result) == [] and alerts(result) == []

  if @open.take() is some(summary) { [:quiet(summary)] } else { [] }
}

// Sends the row at full detail.
pub fn Summarizer.pass(edit self, entry: Entry) -> List<Record> {
  claim facts(result) == (old self).held() + entry_facts(entry) and @held() == []
  claim copied(result) == [entry.row] and alerts(result) == []

  var ready = @close()
  if entry.after is some(place) { ready.push(:broken(place)) }
  ready.push(:row(entry.row))
  ready
}

// Counts the row in a summary.
pub fn Summarizer.summarize(edit self, entry: Entry) -> List<Record> {
  claim facts(result) + @held() == (old self).held() + entry_facts(entry)
  claim copied(result) == [] and alerts(result) == []

  var ready = List<Record>()
  if entry.after is none and edit @open is some(summary) and summary.is_followed_by(entry.row) {
    summary.add(entry.row)
  } else {
    ready = @close()
    if entry.after is some(place) { ready.push(:broken(place)) }
    @open = Summary(entry.row)
  }

  if @open is some(latest) and latest.last - latest.first >= @rows_per_summary - 1 {
    ready.append(@close())
  }

  ready
}
