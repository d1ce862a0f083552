// Keeps what each payment holds after its verdict, and brings that up to date by follow-ups.
//
// To save memory it keeps ids where it can, and leaves the records in their books.

import sorted { SortedMap }
import ./book { Book, long_ago }
import ./record { Record }
import ./rules { reverses }
import ./settings { Span }
import ./verdict {
  FollowUp, Outcome, Verdict, count_for, is_borne_out, judge, latest_for, payments_in,
}

// Each follow-up lists all that its payment holds, so with no limit they'd grow by the square.
pub const max_follow_ups = 100

// Where a payment stands: by its verdict, by a follow-up, or on the records so far.
pub data Standing {
  outcome: Outcome,
  confirmations: List<Record>,
  is_contested: Bool,  // Another payment could have, or had, one of its candidates.
  follow_ups_left: Size = max_follow_ups,
}

// An id may be used again once it's forgotten, but never with the same time.
pub type Key = (Moment, Text)

fn key_of(record: Record) -> Key { (record.time, record.id) }

// A confirmation that's dated before its payment leaves its book first, and its id may then be used
// again. So the payment keeps a copy of that one.
type Held = in_book(Text) | copied(Box<Record>)

fn hold(payment: Record, part: Record) -> Held {
  if part.time < payment.time { :copied(Box.of(part)) } else { :in_book(part.id) }
}

// A standing as it's stored.
type Packed {
  outcome: Outcome,
  held: List<Held>,
  is_contested: Bool,
  follow_ups_left: u8,
  payment: ProofOnly<Record>,
  parts: ProofOnly<List<Record>>,  // The confirmations that `held` stands for.
}
  claim @held == @parts.map(part => hold(@payment, part))

pub type Standings {
  by_payment: SortedMap<Key, Packed> = SortedMap.new(),
  holders: SortedMap<Key, Key> = SortedMap.new(),  // The payment that holds each confirmation.
  // Every payment that has had its verdict, and the one that each confirmation ever went to.
  pub readonly opened: ProofOnly<List<Record>> = proof_only([]),
  pub readonly owners: ProofOnly<SpecMap<Record, Record>> = proof_only(SpecMap<Record, Record>()),
  // Where each of those verdicts left its payment.
  at_verdict: ProofOnly<SpecMap<Record, Standing>> = proof_only(SpecMap<Record, Standing>()),
  // Every follow-up, and the confirmation that each took back, if any.
  pub readonly follow_ups: ProofOnly<List<FollowUp>> = proof_only([]),
  taken_back: ProofOnly<List<Record?>> = proof_only([]),
  pub readonly forgotten_before: ProofOnly<Moment> = proof_only(long_ago),
  pub readonly tolerance: ProofOnly<Span>,
}
  // No confirmation is ever held by two payments, or twice by one.
  claim every follow_up in @follow_ups {
    @are_owned_once(follow_up.payment, follow_up.confirmations)
  }

  // A reversal takes back the payment's confirmation with that id, which is never held again.
  claim @taken_back.size == @follow_ups.size
  claim every at, follow_up in @follow_ups {
    if @taken_back[at] is some(part) {
      reverses(@tolerance, follow_up.cause, part) and @owners.get(part) == follow_up.payment
    } else {
      follow_up.cause.reverses is none
    }
  }

  claim every at, follow_up in @follow_ups {
    every part in follow_up.confirmations {
      every earlier in 0..=at { @taken_back[earlier] != part }
    }
  }

  claim every follow_up in @follow_ups {
    is_borne_out(follow_up.outcome, follow_up.payment, follow_up.confirmations)
  }

  claim every payment: Record { count_for(payment, @follow_ups) <= max_follow_ups }
  claim every item in @by_payment.entries() {
    item.value.follow_ups_left == @room_for(item.value.payment)
  }

  // The maps agree with that history, and only old payments are forgotten.
  claim @by_payment.is_valid() and @holders.is_valid()
  claim every _, payment in @owners { @opened.has(payment) }
  claim every payment in @opened {
    payment.time < @forgotten_before
      or (@by_payment.get(key_of(payment)) is some(standing) and standing.payment == payment)
  }

  claim every item in @by_payment.entries() {
    item.key == key_of(item.value.payment)
      and @are_owned_once(item.value.payment, item.value.parts)
      and every part in item.value.parts { not @taken_back.has(part) }
  }

  // Each standing is the last that was said of its payment.
  claim every payment, _ in @at_verdict { @opened.has(payment) }
  claim every follow_up in @follow_ups { @opened.has(follow_up.payment) }
  claim every item in @by_payment.entries() {
    @is_last_word(item.value.payment, item.value.outcome, item.value.parts)
  }

  claim every item in @holders.entries() {
    any part, payment in @owners {
      key_of(part) == item.key and key_of(payment) == item.value and not @taken_back.has(part)
    }
  }

spec fn Standings.are_owned_once(self, payment: Record, parts: [Record]) -> Bool {
  every part in parts { @owners.get(part) == payment and parts.count_of(part) == 1 }
}

// True if that's what the payment's latest follow-up says, or else its verdict.
pub spec fn Standings.is_last_word(
  self,
  payment: Record,
  outcome: Outcome,
  parts: [Record],
) -> Bool {
  if latest_for(payment, @follow_ups) is some(follow_up) {
    follow_up.outcome == outcome and follow_up.confirmations == parts
  } else {
    @is_first_word(payment, outcome, parts)
  }
}

// The confirmations that were listed in that.
pub spec fn Standings.last_listed(self, payment: Record) -> [Record] {
  if latest_for(payment, @follow_ups) is some(follow_up) { return follow_up.confirmations }
  if @at_verdict.get(payment) is some(first) { first.confirmations } else { [] }
}

spec fn Standings.is_first_word(self, payment: Record, outcome: Outcome, parts: [Record]) -> Bool {
  @at_verdict.get(payment) is some(first)
    and first.outcome == outcome
    and first.confirmations == parts
}

// True if a payment's verdict is on record, and its confirmations have never gone to another.
pub spec fn Standings.agrees_with(self, verdict: Verdict) -> Bool {
  payment = verdict.payment else return true
  @is_first_word(payment, verdict.outcome, verdict.confirmations)
    and every part in verdict.confirmations { @owners.get(part) == payment }
}

// True if its history is the one that it had `before`, and then these verdicts and follow-ups.
pub spec fn Standings.has_recorded(
  self,
  before: Standings,
  verdicts: [Verdict],
  follow_ups: [FollowUp],
) -> Bool {
  @opened == before.opened + payments_in(verdicts)
    and @follow_ups == before.follow_ups + follow_ups
    and (every part, payment in before.owners { @owners.get(part) == payment })
    and (every payment, first in before.at_verdict { @at_verdict.get(payment) == first })
    and every verdict in verdicts { @agrees_with(verdict) }
}

// How many more follow-ups the payment may have.
pub spec fn Standings.room_for(self, payment: Record) -> Int {
  max_follow_ups - count_for(payment, @follow_ups)
}

// True if the payment has had its verdict, and hasn't been forgotten.
pub spec fn Standings.has_standing(self, payment: Record) -> Bool {
  @opened.has(payment)
    and payment.time >= @forgotten_before
    and @by_payment.get(key_of(payment)) is not none
}

// True if the payment may have another follow-up, it still has its standing, and the book has each
// confirmation that it has no copy of.
pub spec fn Standings.can_revise(self, book: Book, payment: Record) -> Bool {
  @has_standing(payment) and @room_for(payment) > 0 and every part, owner in @owners {
    owner != payment or part.time < payment.time or book.holds(part)
  }
}

pub spec fn Standings.is_held(self, part: Record) -> Bool {
  @owners.has(part) and not @taken_back.has(part)
}

pub fn Standings.new(tolerance: Span) -> Standings {
  claim result.opened.is_empty() and result.owners.is_empty() and result.follow_ups.is_empty()
  claim result.forgotten_before == long_ago and result.tolerance == tolerance

  Standings { tolerance: proof_only(tolerance) }
}

pub fn Standings.is_empty(self) -> Bool { @by_payment.is_empty() and @holders.is_empty() }

// Starts to follow a payment, from what its verdict says.
pub fn Standings.open(edit self, payment: Record, standing: Standing) {
  spec parts = standing.confirmations

  proved require standing.follow_ups_left == max_follow_ups
  proved require every other in @opened { key_of(other) != key_of(payment) }
  proved require every part in parts { not @owners.has(part) and parts.count_of(part) == 1 }
  claim @opened == old @opened + [payment] and @follow_ups == old @follow_ups
  claim @forgotten_before == old @forgotten_before
  claim @is_first_word(payment, standing.outcome, parts)
  claim every other, first in old @at_verdict { @at_verdict.get(other) == first }
  claim every part: Record {
    @owners.get(part) == if parts.has(part) { some(payment) } else { (old @owners).get(part) }
  }

  for part in standing.confirmations {
    _ = @holders.put(key_of(part), key_of(payment))
    @owners = proof_only(@owners.with_entry(part, payment))
  }

  // The new standing owns its parts, and the others still own theirs.
  prove @are_owned_once(payment, parts)
  prove every item in @by_payment.entries() {
    @are_owned_once(item.value.payment, item.value.parts)
  }

  @opened = proof_only(@opened + [payment])
  @at_verdict = proof_only(@at_verdict.with_entry(payment, standing))
  _ = @by_payment.put(key_of(payment), Packed {
    outcome: standing.outcome,
    held: standing.confirmations.map(part => hold(payment, part)),
    is_contested: standing.is_contested,
    follow_ups_left: u8(standing.follow_ups_left),
    payment: proof_only(payment),
    parts: proof_only(parts),
  })
}

// Where a payment stands by its latest follow-up, or else its verdict. `book` is the processor's.
pub fn Standings.get(self, book: Book, payment: Record) -> Standing {
  proved require @has_standing(payment)
  proved require every part, owner in @owners {
    owner != payment or part.time < payment.time or book.holds(part)
  }

  claim @is_last_word(payment, result.outcome, result.confirmations)
  claim @are_owned_once(payment, result.confirmations)
  claim result.follow_ups_left == @room_for(payment)

  standing = standing_of(@by_payment, payment)
  Standing {
    outcome: standing.outcome,
    confirmations: standing.records_in(book),
    is_contested: standing.is_contested,
    follow_ups_left: standing.follow_ups_left,
  }
}

pub fn Standings.follow_ups_left(self, payment: Record) -> Size {
  proved require @has_standing(payment)
  claim result == @room_for(payment)

  standing_of(@by_payment, payment).follow_ups_left
}

// Each caller requires `has_standing`, so this can't panic. A `require` here would search twice.
fn standing_of(by_payment: SortedMap<Key, Packed>, payment: Record) -> edit Packed {
  by_payment.get(key_of(payment)) else panic("the payment has had its verdict")
}

// The time and id of the payment that now holds a confirmation.
pub fn Standings.holder_of(self, confirmation: Record) -> Key? {
  claim if result is some((time, id)) {
    any part, payment in @owners {
      @is_held(part)
        and part.time == confirmation.time
        and part.id == confirmation.id
        and payment.time == time
        and payment.id == id
    }
  }

  @holders.get(key_of(confirmation))
}

// Gives a payment one more confirmation. `book` is the processor's.
pub fn Standings.add(edit self, book: Book, payment: Record, confirmation: Record) -> FollowUp {
  proved require @can_revise(book, payment)
  proved require not @owners.has(confirmation) and confirmation.reverses is none
  claim result.payment == payment
    and result.cause == confirmation
    and result.confirmations.has(confirmation)
  claim @has_recorded(old self, [], [result]) and @forgotten_before == old @forgotten_before
  claim @owners == (old @owners).with_entry(confirmation, payment)

  edit standing = standing_of(edit @by_payment, payment)
  var parts = standing.records_in(book) + [confirmation]
  parts.sort_by(key_of)

  // That's what the payment held, and one more that nobody did.
  spec held = standing.parts
  prove every part in held { @is_held(part) and @owners.get(part) == payment }
  prove every part in parts { part == confirmation or held.has(part) }
  prove every part in parts { parts.count_of(part) == 1 }

  follow_up = standing.revise(payment, confirmation, parts)
  _ = @holders.put(key_of(confirmation), key_of(payment))
  @owners = proof_only(@owners.with_entry(confirmation, payment))
  @follow_ups = proof_only(@follow_ups + [follow_up])
  @taken_back = proof_only(@taken_back + [none])

  // This is the latest follow-up for its payment, and for no other.
  prove latest_for(payment, @follow_ups) == follow_up
  prove every other: Record {
    other == payment or latest_for(other, @follow_ups) == latest_for(other, old @follow_ups)
  }

  // The new entry in `holders` is for a confirmation that's held, and so is each of the others.
  prove @is_held(confirmation) and @owners.get(confirmation) == payment
  prove every part, owner in old @owners {
    @owners.get(part) == owner and @taken_back.has(part) == (old @taken_back).has(part)
  }

  // The payment owns its new list, and every other standing is as it was.
  prove @are_owned_once(payment, follow_up.confirmations)
  prove every part in follow_up.confirmations { not @taken_back.has(part) }
  prove every item in @by_payment.entries() {
    (item.value.payment == payment and item.value.parts == follow_up.confirmations)
      or (old @by_payment).entries().has(item)
  }

  follow_up
}

// Takes a confirmation away from the payment that holds it.
pub fn Standings.take_back(
  edit self,
  book: Book,
  payment: Record,
  confirmation: Record,
  reversal: Record,
) -> FollowUp {
  proved require @can_revise(book, payment)
  proved require @is_held(confirmation) and @owners.get(confirmation) == payment
  proved require reverses(@tolerance, reversal, confirmation)
  claim result.payment == payment and result.cause == reversal
  claim @has_recorded(old self, [], [result]) and @forgotten_before == old @forgotten_before
  claim identical(@owners, old @owners)

  edit standing = standing_of(edit @by_payment, payment)
  parts = standing.records_in(book).filter(part => part != confirmation)
  follow_up = standing.revise(payment, reversal, parts)
  _ = @holders.remove(key_of(confirmation))

  // Each entry that's left is for some other confirmation, which is still held.
  prove every item in @holders.entries() {
    item.key != key_of(confirmation) and (old @holders).entries().has(item)
  }

  @follow_ups = proof_only(@follow_ups + [follow_up])
  @taken_back = proof_only(@taken_back + [some(confirmation)])
  follow_up
}

// Frees what it has on the payments and confirmations that are dated before `time`.
pub fn Standings.forget_before(edit self, time: Moment) {
  claim @has_recorded(old self, [], []) and identical(@owners, old @owners)
  claim @forgotten_before == max(old @forgotten_before, time)

  @forgotten_before = proof_only(max(@forgotten_before, time))
  while @by_payment.first() is some(oldest) and oldest.key.0 < time { _ = @by_payment.pop_first() }
  while @holders.first() is some(oldest) and oldest.key.0 < time { _ = @holders.pop_first() }
}

fn Packed.records_in(self, book: Book) -> List<Record> {
  proved require every part in @parts { part.time < @payment.time or book.holds(part) }
  claim result == @parts

  @held.map(held => match held {
    :in_book(id) => book.record(id)
    :copied(part) => part.value
  })
}

// Judges the payment again, now that it holds these confirmations.
fn Packed.revise(
  edit self,
  payment: Record,
  cause: Record,
  take confirmations: List<Record>,
) -> FollowUp {
  proved require payment == @payment and @follow_ups_left > 0
  claim result.payment == payment and result.cause == cause
  claim is_borne_out(result.outcome, payment, result.confirmations)
  claim result.confirmations == old confirmations and @parts == old confirmations
  claim @payment == old @payment and @outcome == result.outcome
  claim @follow_ups_left == old @follow_ups_left - 1

  @follow_ups_left -= 1
  was = replace(edit @outcome, judge(payment, confirmations, @is_contested))
  @held = confirmations.map(part => hold(payment, part))
  @parts = proof_only(confirmations)
  FollowUp { outcome: @outcome, was, payment, cause, confirmations }
}
