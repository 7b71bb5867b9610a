// The whole filter, from rows to records. It uses no ports.
import ./detector { Detector, Rules }
import ./records { Fact, Record, alerts, break_between, copied, facts }
import ./rows { Count, Positive, Row }
import ./summarizer { Entry, Summarizer, entry_facts }

pub type Filter {
  pub readonly detector: Detector,
  summarizer: Summarizer,
  pub readonly lead: Count,
  lead_up: Deque<Entry> = Deque(),  // the latest quiet rows, which an event would release
}
  claim @lead_up.size <= if @detector.in_event { 0 } else { @lead }
  claim not @detector.is_event_overdue()

pub fn Filter.new(rules: Rules, lead: Count, rows_per_summary: Positive) -> Filter {
  claim result.held() == [] and result.detector.previous is none
  claim result.detector == Detector(rules) and result.lead == lead

  Filter { detector: Detector(rules), summarizer: Summarizer(rows_per_summary), lead }
}

// What has been taken in, and isn't in any record yet.
pub spec fn Filter.held(self) -> [Fact] { @summarizer.held() + entries_facts(@lead_up.into_list()) }

spec fn entries_facts(entries: [Entry]) -> [Fact] { entries.flat_map(entry => entry_facts(entry)) }

spec fn rows_of(entries: [Entry]) -> [Row] { entries.map(entry => entry.row) }

// Takes the next row, and returns the records that are now ready to send.
pub fn Filter.push(edit self, row: Row) -> List<Record> {
  require row.samples.size >= @detector.sensors.size

  // Nothing is lost, repeated or reordered, and each break in the recording is stated in its place.
  claim facts(result) + @held()
    == (old self).held()
      + entry_facts(Entry { after: break_between(old @detector.previous, row.time), row })
  claim @detector.previous == row.time

  // The detector sees this row, once, and keeps all of its rules and promises.
  claim @detector.rules == old @detector.rules
  claim @detector.has_followed_rules(old @detector, row)
  claim @detector.has_kept_promises(old @detector, row)

  // A row with samples in an event is copied at once, after all of its lead-up. No other row is.
  claim copied(result)
    == if @detector.in_event and row.samples.any(sample => sample is not none) {
      rows_of((old @lead_up).into_list()) + [row]
    } else {
      []
    }

  // An alert is sent when an event starts or ends, and at no other time.
  claim alerts(result) == match (old @detector.in_event, @detector.in_event) {
    (false, true) => [Record.event(row.time, @detector.voters())]
    (true, false) => [Record.settled(row.time)]
    else => []
  }

  // A quiet row isn't summarized until `lead` more have come.
  claim @lead == old @lead
  claim @lead_up.size == if @detector.in_event { 0 } else { min(old @lead_up.size + 1, @lead) }

  entry = Entry { after: break_between(@detector.previous, row.time), row }
  was_in_event = @detector.in_event
  @detector.observe(row)

  var ready = List<Record>()
  if @detector.in_event and not was_in_event {
    // The alert goes ahead of the lead-up, which may take the link a while.
    ready = @summarizer.close()
    ready.push(:event(row.time, @detector.voters()))
  } else if was_in_event and not @detector.in_event {
    ready = @summarizer.close()
    ready.push(:settled(row.time))
  }

  // An event waits out an outage, however long. Its empty rows are summarized, to spare the link.
  @lead_up.push_back(entry)
  if @detector.in_event and row.has_samples() {
    ready.append(copy_all(edit @summarizer, replace(edit @lead_up, Deque()).into_list()))
  } else if @detector.in_event or @lead_up.size > @lead {
    ready.append(summarize_oldest(edit @summarizer, edit @lead_up))
  }

  ready
}

fn copy_all(edit summarizer: Summarizer, entries: [Entry]) -> List<Record> {
  claim facts(result) + summarizer.held() == (old summarizer).held() + entries_facts(entries)
  claim copied(result) == rows_of(entries) and alerts(result) == []

  var ready = List<Record>()
  for entry in entries { ready.append(summarizer.pass(entry)) }
  ready
}

fn summarize_oldest(edit summarizer: Summarizer, edit entries: Deque<Entry>) -> List<Record> {
  require entries.size > 0
  claim facts(result) + summarizer.held() + entries_facts(entries.into_list())
    == (old summarizer).held() + entries_facts((old entries).into_list())
  claim copied(result) == [] and alerts(result) == [] and entries.size == old entries.size - 1

  oldest = entries.pop_front() else panic("there's at least one")
  summarizer.summarize(oldest)
}

// Returns all that's still held, for when the input ends.
pub fn Filter.finish(take self) -> List<Record> {
  claim facts(result) == (old self).held() and copied(result) == [] and alerts(result) == []

  var ready = List<Record>()
  while not @lead_up.is_empty() {
    invariant facts(ready) + @held() == (old self).held()
      and copied(ready) == []
      and alerts(ready) == []

    ready.append(summarize_oldest(edit @summarizer, edit @lead_up))
  }

  ready + @summarizer.close()
}
