// Keeps what each payment holds after its verdict, and brings that up to date by follow-ups.

import sorted { SortedMap }
import ./record { Record }
import ./verdict { FollowUp, Outcome, judge }

// An id may be used again once it's forgotten, but never with the same time.
type Key = (Moment, Text)

fn key_of(record: Record) -> Key { (record.time, record.id) }

// What was last said of a payment, by its verdict or by a follow-up.
pub data Standing {
  payment: Record,
  outcome: Outcome,
  confirmations: List<Record> = [],  // By time, and then id.
  is_contested: Bool = false,        // Another payment could have, or had, one of its candidates.
}

pub type Standings { by_payment: SortedMap<Key, Standing> = SortedMap.new() }
  claim @by_payment.is_valid()

pub fn Standings.new() -> Standings { Standings {} }

pub fn Standings.is_empty(self) -> Bool { @by_payment.is_empty() }

// Starts to follow a payment that has just had its verdict.
pub fn Standings.open(edit self, take standing: Standing) {
  _ = @by_payment.put(key_of(standing.payment), standing)
}

// Gives a payment one more confirmation.
pub fn Standings.add(edit self, payment: Record, confirmation: Record) -> FollowUp {
  edit standing = @by_payment.get(key_of(payment)) else panic("the payment has had its verdict")
  standing.confirmations.push(confirmation)
  standing.confirmations.sort_by(part => (part.time, part.id[..]))
  standing.judge_again(confirmation)
}

// Frees the standings of the payments that are dated before `time`.
pub fn Standings.forget_before(edit self, time: Moment) {
  while @by_payment.first() is some(oldest) and oldest.key.0 < time { _ = @by_payment.pop_first() }
}

fn Standing.judge_again(edit self, cause: Record) -> FollowUp {
  was = replace(edit @outcome, judge(@payment, @confirmations, @is_contested))
  FollowUp { outcome: @outcome, was, payment: @payment, cause, confirmations: @confirmations }
}
