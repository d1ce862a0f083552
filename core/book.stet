// Keeps one feed's records, knows a repeat when it sees one, and gives each record out only once.

import sorted { SortedSet }
import ./index { Ids, Index }
import ./record { Record }

// This is before any time that a line can give.
pub const long_ago = Moment.from_seconds(-100_000_000_000)

type Entry { record: Record, is_released: Bool = false }

// A record waits here until it's released in a verdict. It's then remembered for a while, and
// finally forgotten. By then the book is closed to its time, so a repeat still can't get in.
pub type Book {
  entries: Map<Text, Entry> = Map(),
  closed_before: Moment = long_ago,
  waiting: SortedSet<(Moment, Text)> = SortedSet.new(),
  remembered: SortedSet<(Moment, Text)> = SortedSet.new(),
  by_reference: Index = Index.new(),
  by_likeness: Index = Index.new(),
  pub readonly released: ProofOnly<List<Record>> = proof_only([]),  // All that it ever gave out.
}
  // No record is given out twice.
  claim every record in @released { @released.count_of(record) == 1 }

  // That's because one that was given out is either marked as such, or too old to come in again.
  claim every record in @released {
    if @entries.get(record.id) is some(entry) and entry.record == record {
      entry.is_released
    } else {
      record.time < @closed_before
    }
  }

  claim every id, entry in @entries { entry.record.id == id }

pub fn Book.new() -> Book {
  claim result.released.is_empty()

  Book {}
}

pub type Admission =
  | added
  | repeat
  | conflict(Record)  // This earlier record has the same id, and says something else.
  | late

pub fn Book.admit(edit self, record: Record) -> Admission {
  claim @released == old @released
  claim if result is not :added { identical(self, old self) }

  if @entries.get(record.id) is some(known) {
    return if known.record == record { :repeat } else { :conflict(known.record) }
  }

  if record.time < @closed_before { return :late }
  @entries[record.id] = Entry { record }
  _ = @waiting.add((record.time, record.id))
  @by_reference.add(record.reference, record)
  @by_likeness.add(likeness(record), record)
  :added
}

// Gives a record out, or returns none if it isn't waiting.
pub fn Book.release(edit self, id: Str) -> Record? {
  claim @released == if result is some(record) { old @released + [record] } else { old @released }

  edit entry = @entries.get(id) else return none
  if entry.is_released { return none }
  entry.is_released = true
  record = copy entry.record
  @released = proof_only(@released + [record])
  _ = @waiting.remove((record.time, record.id))
  _ = @remembered.add((record.time, record.id))
  record
}

// Gives out the oldest waiting record, if it's dated before the given time.
pub fn Book.release_oldest(edit self, before: Moment) -> Record? {
  claim if result is some(record) { record.time < before }
  claim @released == if result is some(record) { old @released + [record] } else { old @released }

  (_, id) = try @waiting.first()
  if @record(id).time < before { @release(id) } else { none }
}

// From now on, a new record that's dated before `time` is late.
pub fn Book.close_before(edit self, time: Moment) {
  claim @released == old @released

  @closed_before = max(@closed_before, time)
}

// Frees the released records that are dated before `time`, as far as the book is closed.
pub fn Book.forget_before(edit self, time: Moment) {
  claim @released == old @released

  limit = min(time, @closed_before)
  while @remembered.first() is some((_, id)) and @record(id).time < limit {
    record = @entries[id].record
    @by_reference.remove(record.reference, record)
    @by_likeness.remove(likeness(record), record)
    _ = @entries.swap_remove(id)
    _ = @remembered.pop_first()
  }
}

// Looks up a record that's waiting or remembered.
pub fn Book.record(self, id: Str) -> read Record { @entries[id].record }

pub fn Book.waiting_records(self) -> List<Record> {
  @waiting.iter().map(((_, id)) => copy @record(id))
}

pub fn Book.waiting_count(self) -> Size { @waiting.size() }

// The records that a search found, oldest first, whether they're waiting or released.
pub type Found { book: read Book, ids: Ids }

pub Found is Iterator {
  fn next(edit self) -> read Record? { @book.record(try @ids.next()) }
}

// Finds the records that have the same reference as `other`, and are dated near enough to it.
pub fn Book.with_reference_of(self, other: Record, before: Duration, after: Duration) -> Found {
  from self

  ids = @by_reference.find(other.reference, other.time - before, other.time + after)
  Found { book: self, ids }
}

// Finds the records that have the same terminal and gross amount as `other`, near enough in time.
pub fn Book.like(self, other: Record, before: Duration, after: Duration) -> Found {
  from self

  ids = @by_likeness.find(likeness(other), other.time - before, other.time + after)
  Found { book: self, ids }
}

fn likeness(record: Record) -> Text? { "{record.gross()} {try record.terminal}" }
