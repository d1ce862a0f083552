// Keeps one feed's records, knows a repeat when it sees one, and gives each record out only once.

import sorted { SortedMap }
import ./index { Ids, Index }
import ./record { Kobo, Record }
import ./settings { Span }

// This is before any time that a line can give.
pub const long_ago = Moment.from_seconds(-100_000_000_000)

type Entry { record: Record, is_released: Bool = false }

// A record waits here until it's released in a verdict. It's then remembered for a while, and
// finally forgotten. By then the book is closed to its time, so a repeat still can't get in.
pub type Book {
  entries: Map<Text, Entry> = Map(),
  pub readonly closed_before: Moment = long_ago,
  waiting: SortedMap<(Moment, Text), ()> = SortedMap.new(),
  remembered: SortedMap<(Moment, Text), ()> = SortedMap.new(),
  by_reference: Index<Text> = Index.new(),
  by_likeness: Index<Likeness> = Index.new(),
  pub readonly taken: ProofOnly<List<Record>> = proof_only([]),     // All that it ever took in.
  pub readonly released: ProofOnly<List<Record>> = proof_only([]),  // All that it ever gave out.
  pub readonly forgotten_before: ProofOnly<Moment> = proof_only(long_ago),
  // It holds nothing older. This only lags `forgotten_before` while records are being freed.
  pub readonly cleared_before: ProofOnly<Moment> = proof_only(long_ago),
}
  // No record is given out twice, and none is made up.
  claim every record in @released { @released.count_of(record) == 1 }
  claim every record in @released { @taken.has(record) }

  // That's because one that was given out is either marked as such, or too old to come in again.
  claim every record in @released {
    if @entries.get(record.id) is some(entry) and entry.record == record {
      entry.is_released
    } else {
      record.time < @closed_before
    }
  }

  // No record is lost. Until it's given out, it's in the queue, and the book is open to its time.
  claim every record in @taken {
    @released.has(record)
      or (@holds(record)
        and @waiting.has((record.time, record.id))
        and record.time >= @closed_before)
  }

  // Only old records are forgotten.
  claim every record in @taken {
    record.time >= long_ago and (@holds(record) or record.time < @forgotten_before)
  }
  claim @closed_before >= long_ago and @forgotten_before <= @closed_before

  // So an id is never used twice with the same time.
  claim every record in @taken {
    every other in @taken {
      other == record or other.id != record.id or other.time != record.time
    }
  }

  claim every id, entry in @entries {
    entry.record.id == id
      and @taken.has(entry.record)
      and entry.is_released == @released.has(entry.record)
  }

  claim @waiting.is_valid() and @remembered.is_valid()
  claim @waiting.size == @taken.size - @released.size
  claim every item in @waiting.entries() {
    @entries.get(item.key.1) is some(entry)
      and entry.record.time == item.key.0
      and not entry.is_released
  }

  claim every item in @remembered.entries() {
    @entries.get(item.key.1) is some(entry)
      and entry.record.time == item.key.0
      and entry.is_released
  }

  // Every old record is forgotten.
  claim every id, entry in @entries {
    entry.record.time >= @cleared_before
      and (not entry.is_released or @remembered.has((entry.record.time, id)))
  }

  claim @cleared_before <= @forgotten_before

  // The indexes list just the records that it holds.
  claim every _, entry in @entries {
    @by_reference.lists(entry.record.reference, entry.record)
      and @by_likeness.lists(likeness(entry.record), entry.record)
  }

  claim every item in @by_reference.items() {
    @entries.get(item.key.2) is some(entry)
      and entry.record.reference == item.key.0
      and entry.record.time.micros() == item.key.1
  }

  claim every item in @by_likeness.items() {
    @entries.get(item.key.2) is some(entry)
      and likeness(entry.record) == item.key.0
      and entry.record.time.micros() == item.key.1
  }

// True if the record is waiting or remembered.
pub spec fn Book.holds(self, record: Record) -> Bool {
  @entries.get(record.id) is some(entry) and entry.record == record
}

// True if the record would be a conflict, or late.
pub spec fn Book.refuses(self, record: Record) -> Bool {
  if @held(record.id) is some(first) { first != record } else { record.time < @closed_before }
}

// True if it still holds each record that it held `before`, and refuses each that it refused.
pub spec fn Book.answers_as(self, before: Book) -> Bool {
  every record: Record {
    (@holds(record) or not before.holds(record))
      and (@refuses(record) or not before.refuses(record))
  }
}

// True if no record that's dated before `time` is still waiting.
pub spec fn Book.has_released_before(self, time: Moment) -> Bool {
  every record in @taken { @released.has(record) or record.time >= time }
}

// True if it still holds every record that's dated from this many microseconds on.
pub spec fn Book.remembers_from(self, micros: Int) -> Bool {
  @forgotten_before == long_ago or @forgotten_before.micros() <= micros
}

// True if nothing has been taken in, shut out or forgotten since the book was `before`.
pub spec fn Book.has_same_intake(self, before: Book) -> Bool {
  @taken == before.taken
    and @closed_before == before.closed_before
    and @forgotten_before == before.forgotten_before
    and @cleared_before == before.cleared_before
}

pub fn Book.new() -> Book {
  claim result.taken.is_empty() and result.released.is_empty()
  claim result.closed_before == long_ago and result.forgotten_before == long_ago
  claim result.cleared_before == long_ago

  Book {}
}

pub type Admission =
  | added
  | repeat
  | conflict(Record)  // This earlier record has the same id, and says something else.
  | late

pub fn Book.admit(edit self, record: Record) -> Admission {
  claim @released == old @released
  claim @closed_before == old @closed_before and @forgotten_before == old @forgotten_before
  claim @cleared_before == old @cleared_before
  claim if result is not :added { identical(self, old self) }
  claim match result {
    :added => @taken == old @taken + [record] and not (old @taken).has(record)
    :repeat => @taken.has(record)
    :conflict(first) => @taken.has(first) and first.id == record.id and first != record
    :late => record.time < @closed_before
  }

  claim if result is :added | :repeat { @holds(record) } else { @refuses(record) }
  claim @answers_as(old self)

  if @entries.get(record.id) is some(known) {
    return if known.record == record { :repeat } else { :conflict(known.record) }
  }

  if record.time < @closed_before { return :late }
  @entries[record.id] = Entry { record }
  @taken = proof_only(@taken + [record])
  _ = @waiting.put((record.time, record.id), ())
  @by_reference.add(record.reference, record)
  @by_likeness.add(likeness(record), record)
  :added
}

// Gives a record out, or returns none if it isn't waiting.
pub fn Book.release(edit self, id: Str) -> Record? {
  claim @has_same_intake(old self)
  claim @released == if result is some(record) { old @released + [record] } else { old @released }
  claim if result is some(record) { record.id == id and (old self).holds(record) }
  claim every record in @taken { record.id != id or @released.has(record) }

  edit entry = @entries.get(id) else return none
  if entry.is_released { return none }
  entry.is_released = true
  record = copy entry.record
  @released = proof_only(@released + [record])
  _ = @waiting.remove((record.time, record.id))
  _ = @remembered.put((record.time, record.id), ())
  record
}

// Gives out those of the records that are waiting.
pub fn Book.release_all(edit self, ids: [Text]) -> List<Record> {
  claim @has_same_intake(old self) and @released == old @released + result
  claim every record in result {
    ids.has(record.id) and (old self).holds(record) and not (old @released).has(record)
  }

  claim every record in @taken { not ids.has(record.id) or @released.has(record) }

  var records = List<Record>()
  for id in ids {
    if @release(id) is some(record) { records.push(record) }
  }

  records
}

// Gives out the oldest waiting record, or returns none if there are no more.
pub fn Book.release_next(edit self) -> Record? {
  claim @has_same_intake(old self)
  claim @released == if result is some(record) { old @released + [record] } else { old @released }
  claim if result is none {
    every record in @taken { @released.has(record) }
  }

  (_, id) = (try @waiting.first()).key
  @release(id)
}

// Gives out the oldest waiting record, if it's dated before the given time.
pub fn Book.release_oldest(edit self, before: Moment) -> Record? {
  claim @has_same_intake(old self)
  claim @released == if result is some(record) { old @released + [record] } else { old @released }
  claim if result is some(record) {
    @closed_before <= record.time < before
  } else {
    @has_released_before(before)
  }

  (time, id) = (try @waiting.first()).key
  if time < before { @release(id) } else { none }
}

// Gives out all the waiting records that are dated before the given time, oldest first.
pub fn Book.release_before(edit self, time: Moment) -> List<Record> {
  claim @has_same_intake(old self) and @released == old @released + result
  claim every record in result { @closed_before <= record.time < time }
  claim @has_released_before(time)

  var records = List<Record>()
  while @release_oldest(time) is some(record) { records.push(record) }
  records
}

// From now on, a new record that's dated before `time` is late.
pub fn Book.close_before(edit self, time: Moment) {
  proved require @has_released_before(time)
  claim @taken == old @taken and @released == old @released
  claim @closed_before == max(old @closed_before, time)
    and @forgotten_before == old @forgotten_before
    and @cleared_before == old @cleared_before

  @closed_before = max(@closed_before, time)
}

// Frees the released records that are dated before `time`, as far as the book is closed.
pub fn Book.forget_before(edit self, time: Moment) {
  claim @taken == old @taken and @released == old @released and @closed_before == old @closed_before
  claim @forgotten_before == max(old @forgotten_before, min(time, @closed_before))
  claim @cleared_before == max(old @cleared_before, min(time, @closed_before))

  limit = min(time, @closed_before)
  @forgotten_before = proof_only(max(@forgotten_before, limit))
  while @remembered.first() is some(oldest) and oldest.key.0 < limit { @forget_oldest() }
  @cleared_before = proof_only(max(@cleared_before, limit))
}

fn Book.forget_oldest(edit self) {
  proved require @remembered.first() is some(oldest)
    and oldest.key.0 < min(@closed_before, @forgotten_before)
  claim never panics
  claim @has_same_intake(old self) and @released == old @released

  oldest = @remembered.pop_first() else panic("the caller has seen it")
  entry = @entries.swap_remove(oldest.key.1) else panic("a remembered record has an entry")
  @by_reference.remove(entry.record.reference, entry.record)
  @by_likeness.remove(likeness(entry.record), entry.record)
}

pub spec fn Book.held(self, id: Str) -> Record? { @entries.get(id)?.record }

// Finds the record with this id, if it's waiting or remembered.
pub fn Book.find(self, id: Str) -> read Record? {
  claim result == @held(id)
  claim if result is some(record) { record.id == id and record.time >= @cleared_before }

  (try @entries.get(id)).record
}

// Looks up a record that's waiting or remembered.
pub fn Book.record(self, id: Str) -> read Record {
  proved require @held(id) is not none

  @entries[id].record
}

pub fn Book.is_released(self, id: Str) -> Bool {
  proved require @held(id) is not none
  claim if @held(id) is some(record) { result == @released.has(record) }

  @entries[id].is_released
}

pub fn Book.waiting_count(self) -> Size {
  claim result == @taken.size - @released.size

  @waiting.size
}

// The records that a search found, oldest first, whether they're waiting or released.
pub type Found<Label: Key + Ordered + Copy + Owned> { book: read Book, ids: Ids<Label> }
  claim every id in @ids.remaining() { @book.entries.has(id) }

pub spec fn Found.remaining(self) -> [Record] {
  @ids.remaining().map(id => @book.entries[id].record)
}

pub Found<Label> is Iterator {
  fn next(edit self) -> read Record? {
    claim if result is some(record) {
      (old self).remaining() == [record] + @remaining()
    } else {
      (old self).remaining().is_empty() and @remaining().is_empty()
    }

    @book.record(try @ids.next())
  }
}

// Finds the records that have the same reference as `other`, and are dated near enough to it.
pub fn Book.with_reference_of(self, other: Record, before: Span, after: Span) -> Found<Text> {
  from self

  claim every record: Record {
    result.remaining().has(record)
      == (@holds(record)
        and record.reference is not none
        and record.reference == other.reference
        and is_near(record, other, before, after))
  }

  ids = @by_reference.find(other.reference, other.time - before, other.time + after)
  Found { book: self, ids }
}

// Finds the records that have the same terminal and gross amount as `other`, near enough in time.
pub fn Book.like(self, other: Record, before: Span, after: Span) -> Found<Likeness> {
  from self

  claim every record: Record {
    result.remaining().has(record)
      == (@holds(record)
        and record.terminal is not none
        and record.terminal == other.terminal
        and record.amount + record.fee == other.amount + other.fee
        and is_near(record, other, before, after))
  }

  ids = @by_likeness.find(likeness(other), other.time - before, other.time + after)
  Found { book: self, ids }
}

spec fn is_near(record: Record, other: Record, before: Span, after: Span) -> Bool {
  -before.micros() <= record.time.micros() - other.time.micros() <= after.micros()
}

pub type Likeness = (Kobo, Text)  // A gross amount and a terminal.

fn likeness(record: Record) -> Likeness? { (record.gross(), try record.terminal) }
