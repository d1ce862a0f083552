// Keeps one feed's records, knows a repeat when it sees one, and gives each record out only once.

import sorted { SortedMap }
import ./index { Ids, Index }
import ./record { Kobo, Record }
import ./rules { reverses }
import ./settings { Span }

// This is before any time that a line can give.
pub const long_ago = Moment.from_seconds(-100_000_000_000)

type Entry {
  record: Record,
  queued_at: Moment,  // Its time in the queues. Only an early reversal's is later than its own.
  is_released: Bool = false,
}
  claim @queued_at == @record.time or (may_be_redated(@record) and @queued_at > @record.time)

// A record waits here until it's released, in a verdict or as the cause of a follow-up. It's then
// remembered for a while, and finally forgotten. By then the book is closed to its time, so a
// repeat still can't get in.
pub type Book {
  pub readonly tolerance: Span,  // How long before its confirmation a reversal may be dated.
  entries: Map<Text, Entry> = Map(),
  pub readonly closed_before: Moment = long_ago,
  waiting: SortedMap<(Moment, Text), ()> = SortedMap.new(),
  remembered: SortedMap<(Moment, Text), ()> = SortedMap.new(),
  by_reference: Index<Text> = Index.new(),
  by_likeness: Index<Likeness> = Index.new(),
  by_reversed_id: Index<Text> = Index.new(),
  pub readonly taken: ProofOnly<List<Record>> = proof_only([]),     // All that it ever took in.
  pub readonly released: ProofOnly<List<Record>> = proof_only([]),  // All that it ever gave out.
  pub readonly forgotten_before: ProofOnly<Moment> = proof_only(long_ago),
  // It holds nothing older. This only lags `forgotten_before` while records are being freed.
  pub readonly cleared_before: ProofOnly<Moment> = proof_only(long_ago),
}
  // No record is given out twice, and none is made up.
  claim every record in @released { @released.count_of(record) == 1 }
  claim every record in @released { @taken.has(record) }

  // That's because one that was given out is either marked as such, or too old to come in again.
  claim every record in @released {
    if @entries.get(record.id) is some(entry) and entry.record == record {
      entry.is_released
    } else {
      @dated(record) < @forgotten_before
    }
  }

  // No record is lost. Until it's given out, it's in the queue, and the book is open to it.
  claim every record in @taken { @released.has(record) or @holds(record) }
  claim every id, entry in @entries {
    entry.is_released
      or (@waiting.has((entry.queued_at, id))
        and @forgotten_before <= entry.queued_at <= @dated(entry.record)
        and @is_open_to(entry.record))
  }

  // Only old records are forgotten.
  claim every record in @taken {
    record.time >= long_ago and (@holds(record) or record.time < @forgotten_before)
  }
  claim @closed_before >= long_ago and @forgotten_before <= @closed_before

  // No confirmation that's still to come can give a forgotten reversal a later time.
  claim @remembers_from(@closed_before.micros() - @tolerance.micros())

  // So an id is never used twice with the same time, unless a record got in by a later one.
  claim every record in @taken {
    every other in @taken {
      if other.id == record.id and other.time == record.time {
        other == record or may_be_redated(other) or may_be_redated(record)
      }
    }
  }

  claim every id, entry in @entries {
    entry.record.id == id
      and @taken.has(entry.record)
      and entry.is_released == @released.has(entry.record)
  }

  claim @waiting.is_valid() and @remembered.is_valid()
  claim @waiting.size == @taken.size - @released.size
  claim every item in @waiting.entries() {
    @entries.get(item.key.1) is some(entry)
      and entry.queued_at == item.key.0
      and not entry.is_released
  }

  claim every item in @remembered.entries() {
    @entries.get(item.key.1) is some(entry) and entry.queued_at == item.key.0 and entry.is_released
  }

  // Every old record is forgotten.
  claim every id, entry in @entries {
    entry.queued_at >= @cleared_before
      and (not entry.is_released or @remembered.has((entry.queued_at, id)))
  }

  claim @cleared_before <= @forgotten_before

  // The indexes list just the records that it holds.
  claim every _, entry in @entries {
    @by_reference.lists(entry.record.reference, entry.record)
      and @by_likeness.lists(likeness(entry.record), entry.record)
      and @by_reversed_id.lists(entry.record.reverses, entry.record)
  }

  claim every item in @by_reference.items() {
    @entries.get(item.key.2) is some(entry)
      and entry.record.reference == item.key.0
      and entry.record.time.micros() == item.key.1
  }

  claim every item in @by_likeness.items() {
    @entries.get(item.key.2) is some(entry)
      and likeness(entry.record) == item.key.0
      and entry.record.time.micros() == item.key.1
  }

  claim every item in @by_reversed_id.items() {
    @entries.get(item.key.2) is some(entry)
      and entry.record.reverses == item.key.0
      and entry.record.time.micros() == item.key.1
  }

// True if the record is waiting or remembered.
pub spec fn Book.holds(self, record: Record) -> Bool {
  @entries.get(record.id) is some(entry) and entry.record == record
}

// The time that a record counts as having, which for an early reversal is its confirmation's.
pub spec fn Book.dated(self, record: Record) -> Moment {
  if record.reverses is some(id)
      and @held(id) is some(confirmation)
      and reverses(@tolerance, record, confirmation) {
    max(record.time, confirmation.time)
  } else {
    record.time
  }
}

// An early reversal counts as dated with its confirmation, which may be yet to come. So any
// reversal may turn out to count as later than its own time, and then be kept longer, or stop being
// late.
pub spec fn may_be_redated(record: Record) -> Bool { record.reverses is not none }

// A late reversal is still taken in if it will cause a follow-up, so that a payment doesn't keep
// money that was taken back. Nothing else is.
pub spec fn may_come_late(record: Record) -> Bool { record.reverses is not none }

// True unless the record's time alone shuts it out.
pub spec fn Book.is_open_to(self, record: Record) -> Bool {
  record.time >= @closed_before or may_be_redated(record) or may_come_late(record)
}

// True if the record would be a conflict, or late, whatever else comes first.
pub spec fn Book.refuses(self, record: Record) -> Bool {
  if @held(record.id) is some(first) { return first != record }
  not @is_open_to(record)
}

// True if it still holds each record that it held `before`, and refuses each that it refused.
pub spec fn Book.answers_as(self, before: Book) -> Bool {
  every record: Record {
    (@holds(record) or not before.holds(record))
      and (@refuses(record) or not before.refuses(record))
  }
}

// True if no record that counts as dated before `time` is still waiting.
pub spec fn Book.has_released_before(self, time: Moment) -> Bool {
  (every _, entry in @entries { entry.is_released or entry.queued_at >= time })
    and every record in @taken { @released.has(record) or @dated(record) >= time }
}

// True if the record counts as dated before `time`, and the book is open to it.
pub spec fn Book.is_due_before(self, record: Record, time: Moment) -> Bool {
  @holds(record) and @dated(record) < time and @is_open_to(record)
}

// True if it still holds every record that's dated from this many microseconds on.
pub spec fn Book.remembers_from(self, micros: Int) -> Bool {
  @forgotten_before == long_ago or @forgotten_before.micros() <= micros
}

spec fn Book.has_same_records(self, before: Book) -> Bool {
  every id: Text { @held(id) == before.held(id) }
}

// True if nothing has been taken in, shut out or forgotten since the book was `before`.
pub spec fn Book.has_same_intake_and_cutoffs(self, before: Book) -> Bool {
  @taken == before.taken
    and @tolerance == before.tolerance
    and @closed_before == before.closed_before
    and @forgotten_before == before.forgotten_before
    and @cleared_before == before.cleared_before
}

pub fn Book.new(tolerance: Span = 0s) -> Book {
  claim result.tolerance == tolerance
  claim result.taken.is_empty() and result.released.is_empty()
  claim result.closed_before == long_ago and result.forgotten_before == long_ago
  claim result.cleared_before == long_ago

  Book { tolerance }
}

pub type Admission =
  | added
  | repeat
  | conflict(Record)  // This earlier record has the same id, and says something else.
  | late

pub fn Book.admit(edit self, record: Record) -> Admission {
  claim @has_only_taken_in(old self)
  claim if result is not :added { identical(self, old self) }
  claim match result {
    :added => @taken == old @taken + [record] and not (old @taken).has(record)
    :repeat => @taken.has(record)
    :conflict(first) => @taken.has(first) and first.id == record.id and first != record
    :late => @is_late(record)
  }

  claim if result is :added | :repeat {
    @holds(record)
  } else {
    @refuses(record) or may_be_redated(record)
  }

  if @entries.get(record.id) is some(known) {
    return if known.record == record { :repeat } else { :conflict(known.record) }
  }

  if @time_of(record) < @closed_before or record.time < long_ago { return :late }
  @add(record)
  :added
}

// True if the record has a new id, and the book is closed to the time that it counts as having.
pub spec fn Book.is_late(self, record: Record) -> Bool {
  @held(record.id) is none and (@dated(record) < @closed_before or record.time < long_ago)
}

// Queues a new record. It may be a late reversal, but never one that the book could have had and
// forgotten.
pub fn Book.add(edit self, record: Record) {
  proved require @held(record.id) is none and record.time >= long_ago
  proved require @dated(record) >= @closed_before
    or (may_come_late(record) and @dated(record) >= @forgotten_before)
  claim @has_only_taken_in(old self) and @holds(record)
  claim @taken == old @taken + [record] and not (old @taken).has(record)

  queued_at = @time_of(record)
  @entries[record.id] = Entry { record, queued_at }
  @taken = proof_only(@taken + [record])
  _ = @waiting.put((queued_at, record.id), ())
  @by_reference.add(record.reference, record)
  @by_likeness.add(likeness(record), record)
  @by_reversed_id.add(record.reverses, record)
}

// True if nothing has been given out, shut out or forgotten since the book was `before`.
pub spec fn Book.has_only_taken_in(self, before: Book) -> Bool {
  @released == before.released
    and @tolerance == before.tolerance
    and @closed_before == before.closed_before
    and @forgotten_before == before.forgotten_before
    and @cleared_before == before.cleared_before
    and @answers_as(before)
}

// Gives a record out, or returns none if it isn't waiting.
pub fn Book.release(edit self, id: Str) -> Record? {
  claim @has_same_intake_and_cutoffs(old self) and @has_same_records(old self)
  claim @released == if result is some(record) { old @released + [record] } else { old @released }
  claim if result is some(record) { record.id == id and (old self).holds(record) }
  claim every record in @taken { record.id != id or @released.has(record) }

  if @mark_released(id) { @record(id) } else { none }
}

// Returns false if the record isn't waiting.
fn Book.mark_released(edit self, id: Str) -> Bool {
  claim @has_same_intake_and_cutoffs(old self) and @has_same_records(old self)
  claim if result {
    @held(id) is some(record) and @released == old @released + [record]
  } else {
    @released == old @released
  }

  claim every record in @taken { record.id != id or @released.has(record) }

  edit entry = @entries.get(id) else return false
  if entry.is_released { return false }
  entry.is_released = true
  @released = proof_only(@released + [entry.record])
  _ = @waiting.remove((entry.queued_at, entry.record.id))
  _ = @remembered.put((entry.queued_at, entry.record.id), ())
  true
}

// Gives out these waiting records.
pub fn Book.release_all(edit self, records: [Record]) {
  proved require records.all_distinct(record => record)
  proved require every record in records { @holds(record) and not @released.has(record) }
  claim @has_same_intake_and_cutoffs(old self) and @released == old @released + records

  for at, record in records {
    invariant @has_same_intake_and_cutoffs(old self) and @has_same_records(old self)
    invariant @released == old @released + records[..at]

    _ = @mark_released(record.id)
  }
}

// Gives out the oldest waiting record, or returns none if there are no more.
pub fn Book.release_next(edit self) -> Record? {
  claim @has_same_intake_and_cutoffs(old self)
  claim @released == if result is some(record) { old @released + [record] } else { old @released }
  claim if result is none {
    every record in @taken { @released.has(record) }
  }

  loop {
    (_, id) = copy (try @waiting.first()).key
    if not @postpone(id) { return @release(id) }
  }
}

// Gives out the oldest waiting record, if it counts as dated before the given time.
pub fn Book.release_oldest(edit self, before: Moment) -> Record? {
  claim @has_same_intake_and_cutoffs(old self) and @has_same_records(old self)
  claim @released == if result is some(record) { old @released + [record] } else { old @released }
  claim if result is some(record) {
    @is_due_before(record, before)
  } else {
    @has_released_before(before)
  }

  loop {
    oldest = try @waiting.first()
    if oldest.key.0 >= before { return none }
    id = copy oldest.key.1
    if not @postpone(id) { return @release(id) }
  }
}

// A reversal that came before its confirmation may be queued too soon. This moves such a record to
// its place, or returns false if there's no need.
fn Book.postpone(edit self, id: Str) -> Bool {
  proved require @held(id) is not none
  claim @has_same_intake_and_cutoffs(old self) and @released == old @released
  claim @has_same_records(old self)
  claim result
    or (identical(self, old self)
      and @entries.get(id) is some(entry)
      and entry.queued_at >= @dated(entry.record))

  known = @entries[id]
  time = @time_of(known.record)
  if time <= known.queued_at { return false }
  edit entry = @entries[id]
  edit queue = if entry.is_released { @remembered } else { @waiting }
  _ = queue.remove((entry.queued_at, id))
  _ = queue.put((time, id), ())
  entry.queued_at = time
  true
}

// Gives out all the waiting records that count as dated before the given time, oldest first.
pub fn Book.release_before(edit self, time: Moment) -> List<Record> {
  claim @has_same_intake_and_cutoffs(old self) and @released == old @released + result
  claim every record in result { @is_due_before(record, time) }
  claim @has_released_before(time)

  var records = List<Record>()
  while @release_oldest(time) is some(record) { records.push(record) }

  records
}

// From now on, a new record that counts as dated before `time` is late.
pub fn Book.close_before(edit self, time: Moment) {
  proved require @has_released_before(time)
  claim @taken == old @taken and @released == old @released
  claim @closed_before == max(old @closed_before, time)
    and @forgotten_before == old @forgotten_before
    and @cleared_before == old @cleared_before

  @closed_before = max(@closed_before, time)
}

// Frees the released records that count as dated before `time`, as far as they can't come in again.
pub fn Book.forget_before(edit self, time: Moment) {
  proved require @has_released_before(time)
  claim @taken == old @taken and @released == old @released and @closed_before == old @closed_before
  claim @forgotten_before == max(old @forgotten_before, min(time, @closed_before - @tolerance))
  claim @cleared_before == max(old @cleared_before, min(time, @closed_before - @tolerance))

  limit = min(time, @closed_before - @tolerance)
  @forgotten_before = proof_only(max(@forgotten_before, limit))
  while @remembered.first() is some(oldest) and oldest.key.0 < limit {
    if not @postpone(oldest.key.1) { @forget_oldest() }
  }

  @cleared_before = proof_only(max(@cleared_before, limit))
}

fn Book.forget_oldest(edit self) {
  proved require @remembered.first() is some(oldest)
    and oldest.key.0 < @forgotten_before
    and @held(oldest.key.1) is some(record)
    and @dated(record) < @forgotten_before
  claim never panics
  claim @has_same_intake_and_cutoffs(old self) and @released == old @released

  oldest = @remembered.pop_first() else panic("the caller has seen it")
  entry = @entries.swap_remove(oldest.key.1) else panic("a remembered record has an entry")
  @by_reference.remove(entry.record.reference, entry.record)
  @by_likeness.remove(likeness(entry.record), entry.record)
  @by_reversed_id.remove(entry.record.reverses, entry.record)
}

pub spec fn Book.held(self, id: Str) -> Record? { @entries.get(id)?.record }

// Finds the record with this id, if it's waiting or remembered.
pub fn Book.find(self, id: Str) -> read Record? {
  claim result == @held(id)
  claim if result is some(record) {
    record.id == id and (record.time >= @cleared_before or may_be_redated(record))
  }

  (try @entries.get(id)).record
}

// Finds the confirmation that a reversal names, unless the reversal is too early for it.
pub fn Book.reversed_by(self, reversal: Record) -> read Record? {
  from self

  claim every record: Record {
    (result == record) == (@holds(record) and reverses(@tolerance, reversal, record))
  }

  confirmation = try @find(try reversal.reverses)
  if @can_reverse(reversal, confirmation) { confirmation } else { none }
}

pub fn Book.can_reverse(self, reversal: Record, confirmation: Record) -> Bool {
  claim result == reverses(@tolerance, reversal, confirmation)

  reversal.reverses == confirmation.id
    and confirmation.reverses is none
    and reversal.time >= confirmation.time - @tolerance
}

// Finds the reversal of a confirmation whose turn comes first, among those dated up to `last`.
pub fn Book.first_reversal_of(self, confirmation: Record, last: Moment) -> Record? {
  proved require confirmation.reverses is none
  claim if result is some(reversal) {
    @holds(reversal) and reverses(@tolerance, reversal, confirmation) and reversal.time <= last
  } else {
    every reversal: Record {
      not (@holds(reversal)
        and reverses(@tolerance, reversal, confirmation)
        and reversal.time <= last)
    }
  }

  reversals = @reversals_of(confirmation, last)
  spec all = reversals.remaining()
  var first: Record? = none
  for reversal in reversals {
    invariant every other in _rest.remaining() { all.has(other) }
    invariant if first is some(best) { all.has(best) } else { _rest.remaining() == all }

    if first is some(best) {
      // They come in order of their own times, so this one and the rest all count as later.
      if reversal.time > @time_of(best) { break }

      // This is a tie, which the lowest id wins. That needn't be the first that was found, since
      // early reversals all count as dated with the confirmation, whatever their own times.
      if reversal.id > best.id { continue }
    }

    first = reversal
  }

  first
}

fn Book.reversals_of(self, confirmation: Record, last: Moment) -> Found<Text> {
  from self

  claim every record: Record {
    result.remaining().has(record)
      == (@holds(record)
        and record.reverses == confirmation.id
        and confirmation.time - @tolerance <= record.time <= last)
  }

  ids = @by_reversed_id.find(confirmation.id, confirmation.time - @tolerance, last)
  Found { book: self, ids }
}

// The time that a record counts as having, for its order, its timing and its lateness.
pub fn Book.time_of(self, record: Record) -> Moment {
  claim result == @dated(record)

  confirmation = @reversed_by(record) else return record.time
  max(record.time, confirmation.time)
}

// Looks up a record that's waiting or remembered.
pub fn Book.record(self, id: Str) -> read Record {
  proved require @held(id) is not none

  @entries[id].record
}

pub fn Book.records(self, ids: Set<Text>) -> List<Record> {
  proved require every id in ids { @held(id) is not none }
  claim result.size == ids.size and result.all_distinct(record => record)
  claim every record: Record {
    result.has(record) == (@holds(record) and ids.has(record.id))
  }

  ids.keys().map(id => copy @record(id))
}

// Those of the records with these ids that are waiting, in the same order.
pub fn Book.waiting_among(self, ids: [Text]) -> List<Record> {
  proved require ids.all_distinct(id => id) and every id in ids { @held(id) is not none }
  claim result.all_distinct(record => record)
  claim every record: Record {
    result.has(record) == (@holds(record) and ids.has(record.id) and not @released.has(record))
  }

  claim (result.size < ids.size)
    == any record in @released { @holds(record) and ids.has(record.id) }

  var records = List<Record>()
  for at, id in ids {
    invariant records.all_distinct(record => record) and records.size <= at
    invariant every record: Record {
      records.has(record)
        == (@holds(record) and ids[..at].has(record.id) and not @released.has(record))
    }

    invariant (records.size < at)
      == any record in @released { @holds(record) and ids[..at].has(record.id) }

    entry = @entries[id]
    if not entry.is_released { records.push(entry.record) }
  }

  records
}

pub fn Book.is_released(self, id: Str) -> Bool {
  proved require @held(id) is not none
  claim if @held(id) is some(record) { result == @released.has(record) }

  @entries[id].is_released
}

pub fn Book.waiting_count(self) -> Size {
  claim result == @taken.size - @released.size

  @waiting.size
}

// The records that a search found, oldest first, whether they're waiting or released.
pub type Found<Label: Key + Ordered + Copy + Owned> { book: read Book, ids: Ids<Label> }
  claim every id in @ids.remaining() { @book.entries.has(id) }
  claim @ids.remaining().all_distinct(id => id)

pub spec fn Found.remaining(self) -> [Record] {
  claim result.all_distinct(record => record.id)

  @ids.remaining().map(id => @book.entries[id].record)
}

pub Found<Label> is Iterator {
  fn next(edit self) -> read Record? {
    claim if result is some(record) {
      (old self).remaining() == [record] + @remaining()
    } else {
      (old self).remaining().is_empty() and @remaining().is_empty()
    }

    @book.record(try @ids.next())
  }
}

// Finds the records that have the same reference as `other`, and are dated near enough to it.
pub fn Book.with_reference_of(self, other: Record, before: Span, after: Span) -> Found<Text> {
  from self

  claim every record: Record {
    result.remaining().has(record)
      == (@holds(record)
        and record.reference is not none
        and record.reference == other.reference
        and is_near(record, other, before, after))
  }

  @with_reference(other.reference, other.time - before, other.time + after)
}

// Finds the records with this reference that are dated from `first` to `last`.
pub fn Book.with_reference(self, reference: Text?, first: Moment, last: Moment) -> Found<Text> {
  from self

  claim every record: Record {
    result.remaining().has(record)
      == (@holds(record)
        and record.reference is not none
        and record.reference == reference
        and first <= record.time <= last)
  }

  Found { book: self, ids: @by_reference.find(reference, first, last) }
}

// The ids of the nearest other records with this one's reference, before it and after it.
pub fn Book.neighbors(self, record: Record) -> (Text?, Text?) {
  claim if result.0 is some(id) {
    @held(id) is some(other)
      and other != record
      and other.reference == record.reference
      and other.time <= record.time
  }

  claim if result.1 is some(id) {
    @held(id) is some(other)
      and other != record
      and other.reference == record.reference
      and other.time >= record.time
  }

  @by_reference.neighbors(record.reference, record)
}

// Finds the records that have the same terminal and gross amount as `other`, near enough in time.
pub fn Book.like(self, other: Record, before: Span, after: Span) -> Found<Likeness> {
  from self

  claim every record: Record {
    result.remaining().has(record)
      == (@holds(record)
        and record.terminal is not none
        and record.terminal == other.terminal
        and record.amount + record.fee == other.amount + other.fee
        and is_near(record, other, before, after))
  }

  ids = @by_likeness.find(likeness(other), other.time - before, other.time + after)
  Found { book: self, ids }
}

spec fn is_near(record: Record, other: Record, before: Span, after: Span) -> Bool {
  -before.micros() <= record.time.micros() - other.time.micros() <= after.micros()
}

pub type Likeness = (Kobo, Text)  // A gross amount and a terminal.

fn likeness(record: Record) -> Likeness? { (record.gross(), try record.terminal) }
