// Keeps what each payment holds after its verdict, and brings that up to date by follow-ups.

import sorted { SortedMap }
import ./record { Record }
import ./verdict { FollowUp, Outcome, judge }

// An id may be used again once it's forgotten, but never with the same time.
type Key = (Moment, Text)

fn key_of(record: Record) -> Key { (record.time, record.id) }

// What was last said of a payment, by its verdict or by a follow-up.
pub data Standing {
  payment: Record,
  outcome: Outcome,
  confirmations: List<Record> = [],  // By time, and then id.
  is_contested: Bool = false,        // Another payment could have, or had, one of its candidates.
}

pub type Standings {
  by_payment: SortedMap<Key, Standing> = SortedMap.new(),
  holders: SortedMap<Key, Key> = SortedMap.new(),  // The payment that each confirmation went to.
}
  claim @by_payment.is_valid() and @holders.is_valid()

pub fn Standings.new() -> Standings { Standings {} }

pub fn Standings.is_empty(self) -> Bool { @by_payment.is_empty() and @holders.is_empty() }

// Starts to follow a payment that has just had its verdict.
pub fn Standings.open(edit self, take standing: Standing) {
  for part in standing.confirmations { _ = @holders.put(key_of(part), key_of(standing.payment)) }
  _ = @by_payment.put(key_of(standing.payment), standing)
}

// Gives a payment one more confirmation.
pub fn Standings.add(edit self, payment: Record, confirmation: Record) -> FollowUp {
  _ = @holders.put(key_of(confirmation), key_of(payment))
  edit standing = @by_payment.get(key_of(payment)) else panic("the payment has had its verdict")
  standing.confirmations.push(confirmation)
  standing.confirmations.sort_by(part => (part.time, part.id[..]))
  standing.judge_again(confirmation)
}

// The payment that now holds a confirmation.
pub fn Standings.holder_of(self, confirmation: Record) -> Record? {
  standing = try @by_payment.get(try @holders.get(key_of(confirmation)))
  if standing.confirmations.has(confirmation) { standing.payment } else { none }
}

// Takes a confirmation away from the payment that holds it.
pub fn Standings.take_back(
  edit self,
  payment: Record,
  confirmation: Record,
  reversal: Record,
) -> FollowUp {
  edit standing = @by_payment.get(key_of(payment)) else panic("the payment has had its verdict")
  standing.confirmations.retain(part => part != confirmation)
  standing.judge_again(reversal)
}

// Frees what it has on the payments and confirmations that are dated before `time`.
pub fn Standings.forget_before(edit self, time: Moment) {
  while @by_payment.first() is some(oldest) and oldest.key.0 < time { _ = @by_payment.pop_first() }
  while @holders.first() is some(oldest) and oldest.key.0 < time { _ = @holders.pop_first() }
}

fn Standing.judge_again(edit self, cause: Record) -> FollowUp {
  was = replace(edit @outcome, judge(@payment, @confirmations, @is_contested))
  FollowUp { outcome: @outcome, was, payment: @payment, cause, confirmations: @confirmations }
}
