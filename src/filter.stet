// The whole filter, from rows to records. It uses no ports.
import ./packing { Entry, Packer, entry_facts }
import ./records { Fact, Record, break_between, facts }
import ./rows { Positive, Row, Time }

pub type Filter {
  packer: Packer,
  previous: Time?,  // the time of the latest row
}

pub fn Filter.new(rows_per_summary: Positive) -> Filter {
  claim result.held() == [] and result.previous is none

  Filter { packer: Packer(rows_per_summary), previous: none }
}

// What has been taken in, and isn't in any record yet.
spec fn Filter.held(self) -> [Fact] { @packer.held() }

// Takes the next row, and returns the records that are now ready to send.
pub fn Filter.push(edit self, row: Row) -> List<Record> {
  // Nothing is lost, repeated or reordered, and each break in the recording is stated in its place.
  claim facts(result) + @held()
    == (old self).held() + entry_facts(Entry { after: break_between(old @previous, row.time), row })
  claim @previous == row.time

  entry = Entry { after: break_between(@previous, row.time), row }
  @previous = row.time
  @packer.summarize(entry)
}

// Returns all that's still held, for when the input ends.
pub fn Filter.finish(take self) -> List<Record> {
  claim facts(result) == (old self).held()

  @packer.close()
}
