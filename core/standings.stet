// Keeps what each payment holds after its verdict, and brings that up to date by follow-ups.
//
// Few payments are ever followed up, so it keeps only ids, and leaves the records in their books.

import sorted { SortedMap }
import ./book { Book }
import ./record { Record }
import ./verdict { FollowUp, Outcome, Verdict, judge }

// An id may be used again once it's forgotten, but never with the same time.
pub type Key = (Moment, Text)

fn key_of(record: Record) -> Key { (record.time, record.id) }

// What was last said of a payment, by its verdict or by a follow-up.
type Standing {
  outcome: Outcome,
  ids: List<Text>,     // The confirmations that it holds.
  is_contested: Bool,  // Another payment could have, or had, one of its candidates.
}

pub type Standings {
  by_payment: SortedMap<Key, Standing> = SortedMap.new(),
  holders: SortedMap<Key, Key> = SortedMap.new(),  // The payment that holds each confirmation.
}
  claim @by_payment.is_valid() and @holders.is_valid()

pub fn Standings.new() -> Standings { Standings {} }

pub fn Standings.is_empty(self) -> Bool { @by_payment.is_empty() and @holders.is_empty() }

// Starts to follow a payment, from what its verdict says.
pub fn Standings.open(
  edit self,
  payment: Record,
  outcome: Outcome,
  parts: [Record],
  is_contested: Bool,
) {
  for part in parts { _ = @holders.put(key_of(part), key_of(payment)) }
  standing = Standing { outcome, ids: parts.map(part => part.id), is_contested }
  _ = @by_payment.put(key_of(payment), standing)
}

// The time and id of the payment that now holds a confirmation.
pub fn Standings.holder_of(self, confirmation: Record) -> Key? {
  @holders.get(key_of(confirmation))
}

// Gives a payment one more confirmation. `book` is the processor's.
pub fn Standings.add(edit self, book: Book, payment: Record, confirmation: Record) -> FollowUp {
  _ = @holders.put(key_of(confirmation), key_of(payment))
  edit standing = @by_payment.get(key_of(payment)) else panic("the payment has had its verdict")
  var parts = standing.records_in(book) + [confirmation]
  parts.sort_by(key_of)
  standing.revise(payment, confirmation, parts)
}

// Takes a confirmation away from the payment that holds it.
pub fn Standings.take_back(
  edit self,
  book: Book,
  payment: Record,
  confirmation: Record,
  reversal: Record,
) -> FollowUp {
  _ = @holders.remove(key_of(confirmation))
  edit standing = @by_payment.get(key_of(payment)) else panic("the payment has had its verdict")
  standing.revise(payment, reversal, standing.records_in(book).filter(part => part != confirmation))
}

// Frees what it has on the payments and confirmations that are dated before `time`.
pub fn Standings.forget_before(edit self, time: Moment) {
  while @by_payment.first() is some(oldest) and oldest.key.0 < time { _ = @by_payment.pop_first() }
  while @holders.first() is some(oldest) and oldest.key.0 < time { _ = @holders.pop_first() }
}

fn Standing.records_in(self, book: Book) -> List<Record> { @ids.map(id => book.record(id)) }

// Judges the payment again, now that it holds these confirmations.
fn Standing.revise(
  edit self,
  payment: Record,
  cause: Record,
  take confirmations: List<Record>,
) -> FollowUp {
  was = replace(edit @outcome, judge(payment, confirmations, @is_contested))
  @ids = confirmations.map(part => part.id)
  FollowUp { outcome: @outcome, was, payment, cause, confirmations }
}
