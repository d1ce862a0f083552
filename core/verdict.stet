// What can become of a record, and the rule that decides it for a payment.

import ./record { Record }

pub type Outcome =
  | matched
  | short           // A disagreement: by the deadline, only part of the payment was accounted for.
  | over            // A disagreement: the confirmations come to more than was paid.
  | wrong_terminal  // A disagreement: a confirmation names another terminal.
  | ambiguous
  | unconfirmed  // A payment that nothing confirms.
  | orphan       // A confirmation or a reversal that's no candidate, and causes no follow-up.
  | undecided    // It was still waiting when the host finished, or has nothing yet.

pub data Verdict {
  outcome: Outcome,
  payment: Record? = none,
  confirmations: List<Record> = [],
  rival: Text? = none,  // The id of another payment that has as good a claim to a confirmation.
}

// A change in what a payment holds, after its verdict.
pub data FollowUp {
  outcome: Outcome,
  was: Outcome,  // The outcome of its previous follow-up, or else of its verdict.
  payment: Record,
  cause: Record,  // A confirmation that it now holds, or a reversal of one that it did.
  confirmations: List<Record>,  // All that it now holds, by time and then id.
}

// Where a payment stands, as a lookup gives it.
pub data PaymentStatus {
  payment: Record,
  outcome: Outcome,
  confirmations: List<Record>,  // By time and then id.
  is_provisional: Bool,         // It has yet to get its verdict, or a follow-up that's counted.
}

pub spec fn payments_in(verdicts: [Verdict]) -> [Record] {
  verdicts.flat_map(verdict => if verdict.payment is some(payment) { [payment] } else { [] })
}

pub spec fn confirmations_in(verdicts: [Verdict]) -> [Record] {
  verdicts.flat_map(verdict => verdict.confirmations)
}

// How many times one of the processor's records is in these verdicts, or causes these follow-ups.
pub spec fn times_used(record: Record, verdicts: [Verdict], follow_ups: [FollowUp]) -> Int {
  confirmations_in(verdicts).count_of(record)
    + follow_ups.count(follow_up => follow_up.cause == record)
}

pub spec fn count_for(payment: Record, follow_ups: [FollowUp]) -> Int {
  follow_ups.count(follow_up => follow_up.payment == payment)
}

pub spec fn latest_for(payment: Record, follow_ups: [FollowUp]) -> FollowUp? {
  follow_ups.last_where(follow_up => follow_up.payment == payment)
}

// True if an outcome is borne out by the confirmations that are listed with it.
pub spec fn is_borne_out(outcome: Outcome, payment: Record, parts: [Record]) -> Bool {
  is_comparable =
    not parts.is_empty() and not is_tie(payment, parts) and not is_elsewhere(payment, parts)

  match outcome {
    :matched => is_comparable and adds_up(payment, parts)
    :short => is_comparable and accounted_for(parts) < payment.amount
    :over => is_comparable and accounted_for(parts) > payment.amount
    :wrong_terminal => is_elsewhere(payment, parts)
    :unconfirmed => parts.is_empty()
    :ambiguous => true
    :orphan | :undecided => false
  }
}

// True if the confirmations, with their fees, come to exactly the payment's amount.
pub spec fn adds_up(payment: Record, confirmations: [Record]) -> Bool {
  confirmations.size > 0 and accounted_for(confirmations) == payment.amount
}

pub spec fn accounted_for(confirmations: [Record]) -> Int {
  confirmations.sum(part => part.amount + part.fee)
}

// True if two of the confirmations would each settle the payment.
pub spec fn is_tie(payment: Record, confirmations: [Record]) -> Bool {
  confirmations.count(part => part.amount + part.fee == payment.amount) > 1
}

pub spec fn is_elsewhere(payment: Record, confirmations: [Record]) -> Bool {
  confirmations.any(part => {
    part.terminal is not none and payment.terminal is not none and part.terminal != payment.terminal
  })
}

// Decides a payment's outcome from all of its candidates. It's contested if another payment has a
// claim to one of them. The candidates are taken together or not at all, since picking some that
// happen to add up would be a guess.
pub fn judge(payment: Record, candidates: [Record], is_contested: Bool) -> Outcome {
  spec is_clear = not is_contested and not is_tie(payment, candidates)
  spec is_comparable =
    is_clear and not candidates.is_empty() and not is_elsewhere(payment, candidates)

  claim (result is :ambiguous) == not is_clear
  claim (result is :unconfirmed) == (candidates.is_empty() and not is_contested)
  claim (result is :wrong_terminal) == (is_clear and is_elsewhere(payment, candidates))
  claim (result is :matched) == (is_comparable and adds_up(payment, candidates))
  claim (result is :short) == (is_comparable and accounted_for(candidates) < payment.amount)
  claim (result is :over) == (is_comparable and accounted_for(candidates) > payment.amount)
  claim result is not :orphan and result is not :undecided

  // Nobody is told that a payment is settled when a part of it is more than was ever paid.
  claim if result is :matched {
    every part in candidates { part.amount <= payment.amount }
  }

  if is_contested or candidates.count(part => part.gross() == payment.amount) > 1 {
    return :ambiguous
  }

  if candidates.is_empty() { return :unconfirmed }
  if candidates.any(part => names_another_terminal(payment, part)) { return :wrong_terminal }

  var total: i128 = 0
  for part in candidates { total += part.gross() }
  if total < payment.amount { :short } else if total > payment.amount { :over } else { :matched }
}

fn names_another_terminal(payment: Record, confirmation: Record) -> Bool {
  payment.terminal is some(ours) and confirmation.terminal is some(theirs) and ours != theirs
}
