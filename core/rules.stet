// The matching rules, as claims use them. They go over every record that was ever taken in, and
// know nothing of the indexes, the queues or what has been forgotten. None of this runs.

import ./record { Record }
import ./settings { Settings, Span }
import ./verdict { FollowUp, Verdict, accounted_for, adds_up, is_elsewhere, is_tie }

pub spec data Intake { settings: Settings, payments: [Record], confirmations: [Record] }

// The confirmation has the payment's reference, and is dated by its deadline.
pub spec fn shares_reference(settings: Settings, payment: Record, confirmation: Record) -> Bool {
  delay = confirmation.time.micros() - payment.time.micros()
  payment.reference is not none
    and payment.reference == confirmation.reference
    and -settings.tolerance.micros() <= delay <= settings.window.micros()
}

// The confirmation has the payment's reference, and is near enough to be about that payment, even
// if it isn't in time to settle it.
pub spec fn names(settings: Settings, payment: Record, confirmation: Record) -> Bool {
  delay = confirmation.time.micros() - payment.time.micros()
  window = settings.window.micros()
  payment.reference is not none
    and payment.reference == confirmation.reference
    and -window - settings.tolerance.micros() <= delay <= window + settings.memory.micros()
}

// The two have the same terminal and amount, and about the same time.
pub spec fn looks_alike(settings: Settings, payment: Record, confirmation: Record) -> Bool {
  delay = confirmation.time.micros() - payment.time.micros()
  payment.terminal is not none
    and payment.terminal == confirmation.terminal
    and payment.amount == confirmation.amount + confirmation.fee
    and -settings.tolerance.micros() <= delay <= settings.tolerance.micros()
    and delay <= settings.window.micros()
}

// The reversal has the confirmation's id, and is dated no more than the tolerance before it.
pub spec fn reverses(tolerance: Span, reversal: Record, confirmation: Record) -> Bool {
  reversal.reverses == confirmation.id
    and confirmation.reverses is none
    and reversal.time.micros() >= confirmation.time.micros() - tolerance.micros()
}

// The confirmation is one of the payment's candidates.
pub spec fn Intake.fits(self, payment: Record, confirmation: Record) -> Bool {
  shares_reference(@settings, payment, confirmation)
    or (looks_alike(@settings, payment, confirmation)
      and (payment.reference is none or confirmation.reference is none)
      and not @has_own_confirmation(payment)
      and not @has_own_payment(confirmation))
}

pub spec fn Intake.has_own_confirmation(self, payment: Record) -> Bool {
  any confirmation in @confirmations { shares_reference(@settings, payment, confirmation) }
}

pub spec fn Intake.has_own_payment(self, confirmation: Record) -> Bool {
  any payment in @payments { names(@settings, payment, confirmation) }
}

pub spec fn Intake.has_candidates(self, payment: Record) -> Bool {
  any confirmation in @confirmations { @fits(payment, confirmation) }
}

// No other payment has the confirmation as a candidate.
pub spec fn Intake.is_only_for(self, payment: Record, confirmation: Record) -> Bool {
  every other in @payments { other == payment or not @fits(other, confirmation) }
}

// The id is that of another payment, which has this confirmation as a candidate.
pub spec fn Intake.is_rival(self, id: Text, payment: Record, confirmation: Record) -> Bool {
  any other in @payments {
    other.id == id and other != payment and @fits(other, confirmation)
  }
}

// True if `rival` names a payment that shares a candidate with this one, or else there's none.
pub spec fn Intake.is_right_rival(self, payment: Record, rival: Text?) -> Bool {
  if rival is some(id) {
    any confirmation in @confirmations {
      @fits(payment, confirmation) and @is_rival(id, payment, confirmation)
    }
  } else {
    every confirmation in @confirmations {
      not @fits(payment, confirmation) or @is_only_for(payment, confirmation)
    }
  }
}

// The confirmation is tied to this payment alone, and isn't too early for it. So if it's in no
// verdict, it causes a follow-up.
pub spec fn Intake.follows_up(self, payment: Record, confirmation: Record) -> Bool {
  names(@settings, payment, confirmation)
    and confirmation.time.micros() >= payment.time.micros() - @settings.tolerance.micros()
    and every other in @payments {
      other == payment or not names(@settings, other, confirmation)
    }
}

// True if the follow-up's cause is a record that may cause one for that payment.
pub spec fn Intake.is_right_cause(self, follow_up: FollowUp) -> Bool {
  payment = follow_up.payment
  cause = follow_up.cause
  deadline = payment.time.micros() + @settings.window.micros()

  @payments.has(payment)
    and @confirmations.has(cause)
    and cause.time.micros() <= deadline + @settings.memory.micros()
    and (cause.reverses is not none
      or (@follows_up(payment, cause) and follow_up.confirmations.has(cause)))
}

// What a verdict has to say, given all that had been taken in when it was given.
pub spec fn Intake.is_right(self, verdict: Verdict) -> Bool {
  opaque

  parts = verdict.confirmations
  payment = verdict.payment
    else return verdict.outcome is :orphan and parts.size == 1 and verdict.rival is none

  is_whole = every confirmation in @confirmations {
    not @fits(payment, confirmation) or parts.has(confirmation)
  }

  is_clear = is_whole and verdict.rival is none and not is_tie(payment, parts)
  is_comparable = is_clear and not parts.is_empty() and not is_elsewhere(payment, parts)

  (every part in parts { @confirmations.has(part) and @fits(payment, part) })
    and @is_right_rival(payment, verdict.rival)
    and match verdict.outcome {
      :matched => is_comparable and adds_up(payment, parts)
      :short => is_comparable and accounted_for(parts) < payment.amount
      :over => is_comparable and accounted_for(parts) > payment.amount
      :wrong_terminal => is_clear and is_elsewhere(payment, parts)
      :ambiguous => not is_clear
      :unconfirmed => not @has_candidates(payment)
      :orphan | :undecided => false
    }
}

// Someone else's money never settles a payment.
pub proof fn a_match_is_the_payers_own(intake: Intake, verdict: Verdict, payment: Record) {
  require intake.is_right(verdict), verdict.outcome is :matched, verdict.payment == payment

  claim every part in verdict.confirmations {
    (payment.reference is not none and part.reference == payment.reference)
      or (payment.terminal is not none and part.terminal == payment.terminal)
  }

  claim every part in verdict.confirmations {
    part.reference is none or payment.reference is none or part.reference == payment.reference
  }

  claim every part in verdict.confirmations {
    every other in intake.payments {
      other == payment or not shares_reference(intake.settings, other, part)
    }
  }

  // A confirmation that names another payment is that one's, even if it has missed the deadline.
  spec window = intake.settings.window.micros()
  claim every part in verdict.confirmations {
    every other in intake.payments {
      delay = part.time.micros() - other.time.micros()
      if part.reference is not none and part.reference == other.reference {
        part.reference == payment.reference
          or not (-window <= delay <= window + intake.settings.memory.micros())
      }
    }
  }
}

// A match never hides that the customer was charged twice.
pub proof fn a_match_hides_no_double(
  intake: Intake,
  verdict: Verdict,
  payment: Record,
  first: Record,
  second: Record,
) {
  require intake.is_right(verdict), verdict.payment == payment, first != second
  require intake.confirmations.has(first), intake.fits(payment, first), adds_up(payment, [first])
  require intake.confirmations.has(second), intake.fits(payment, second), adds_up(payment, [second])

  claim verdict.outcome is :ambiguous
}
