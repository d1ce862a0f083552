// Finds the confirmations that could belong to a payment, and who else has a claim to them.
//
// Every search goes by the records' own times, and includes records that were already released. So
// it doesn't matter in which order the records came, or in which order the payments are decided.

import ./book { Book, Found }
import ./record { Record }
import ./settings { Settings }

pub type Search { pub payments: read Book, pub confirmations: read Book, pub settings: Settings }

pub data Findings {
  ids: List<Text>,  // The confirmations that could belong to the payment, oldest first.
  rival: Text?,     // Another payment that one of them could belong to.
}

pub fn Search.find(self, payment: Record) -> Findings {
  var findings = Findings { ids: [], rival: none }
  for confirmation in @confirmations_by_reference(payment) {
    findings.ids.push(confirmation.id)
    if findings.rival is none {
      owners = @payments_by_reference(confirmation)
      findings.rival = owners.first_where(other => other.id != payment.id)?.id
    }
  }

  findings
}

// A confirmation is in time from a little before its payment, since clocks differ, to the deadline.
fn Search.confirmations_by_reference(self, payment: Record) -> Found {
  @confirmations.with_reference_of(payment, before: @settings.tolerance, after: @settings.window)
}

fn Search.payments_by_reference(self, confirmation: Record) -> Found {
  @payments.with_reference_of(confirmation, before: @settings.window, after: @settings.tolerance)
}
