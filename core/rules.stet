// The matching rules, as claims use them. They go over every record that was ever taken in, and
// know nothing of the indexes, the queues or what has been forgotten. None of this runs.

import ./record { Record }
import ./settings { Settings }

pub spec data Intake { settings: Settings, payments: [Record], confirmations: [Record] }

// The confirmation has the payment's reference, and is dated by its deadline.
pub spec fn shares_reference(settings: Settings, payment: Record, confirmation: Record) -> Bool {
  delay = confirmation.time.micros() - payment.time.micros()
  payment.reference is not none
    and payment.reference == confirmation.reference
    and -settings.tolerance.micros() <= delay <= settings.window.micros()
}

// The two have the same terminal and amount, and about the same time.
pub spec fn looks_alike(settings: Settings, payment: Record, confirmation: Record) -> Bool {
  delay = confirmation.time.micros() - payment.time.micros()
  payment.terminal is not none
    and payment.terminal == confirmation.terminal
    and payment.amount == confirmation.amount + confirmation.fee
    and -settings.tolerance.micros() <= delay <= settings.tolerance.micros()
    and delay <= settings.window.micros()
}

// The confirmation is one of the payment's candidates.
pub spec fn Intake.fits(self, payment: Record, confirmation: Record) -> Bool {
  shares_reference(@settings, payment, confirmation)
    or (looks_alike(@settings, payment, confirmation)
      and (payment.reference is none or confirmation.reference is none)
      and not @has_own_confirmation(payment)
      and not @has_own_payment(confirmation))
}

pub spec fn Intake.has_own_confirmation(self, payment: Record) -> Bool {
  any confirmation in @confirmations { shares_reference(@settings, payment, confirmation) }
}

pub spec fn Intake.has_own_payment(self, confirmation: Record) -> Bool {
  any payment in @payments { shares_reference(@settings, payment, confirmation) }
}

pub spec fn Intake.has_candidates(self, payment: Record) -> Bool {
  any confirmation in @confirmations { @fits(payment, confirmation) }
}

// No other payment has the confirmation as a candidate.
pub spec fn Intake.is_only_for(self, payment: Record, confirmation: Record) -> Bool {
  every other in @payments { other == payment or not @fits(other, confirmation) }
}

// The id is that of another payment, which has this confirmation as a candidate.
pub spec fn Intake.is_rival(self, id: Text, payment: Record, confirmation: Record) -> Bool {
  any other in @payments {
    other.id == id and other != payment and @fits(other, confirmation)
  }
}

// True if `rival` names a payment that shares a candidate with this one, or else there's none.
pub spec fn Intake.is_right_rival(self, payment: Record, rival: Text?) -> Bool {
  if rival is some(id) {
    any confirmation in @confirmations {
      @fits(payment, confirmation) and @is_rival(id, payment, confirmation)
    }
  } else {
    every confirmation in @confirmations {
      not @fits(payment, confirmation) or @is_only_for(payment, confirmation)
    }
  }
}
