// Finds the confirmations that could belong to a payment, and who else has a claim to them.
//
// Every search goes by the records' own times, and includes records that were already released. So
// it doesn't matter in which order the records came, or in which order the payments are decided.

import ./book { Book, Found, Likeness }
import ./record { Record }
import ./settings { Settings }

pub type Search { pub payments: read Book, pub confirmations: read Book, pub settings: Settings }

pub data Findings {
  ids: List<Text>,  // The confirmations that could belong to the payment, oldest first.
  rival: Text?,     // Another payment that one of them could belong to.
}

// Goes by the reference, and falls back on amount, terminal and time only if that finds nothing.
pub fn Search.find(self, payment: Record) -> Findings {
  findings = @find_by_reference(payment)
  if findings.ids.is_empty() { @find_by_likeness(payment) } else { findings }
}

// True if `find` would find something. It stops at the first, which matters when thousands share a
// reference or a price.
pub fn Search.has_candidates(self, payment: Record) -> Bool {
  @confirmations_by_reference(payment).first() is not none
    or @confirmations_like(payment).any(confirmation => @is_open_to(payment, confirmation))
}

fn Search.find_by_reference(self, payment: Record) -> Findings {
  var findings = Findings { ids: [], rival: none }
  for confirmation in @confirmations_by_reference(payment) {
    findings.ids.push(confirmation.id)
    if findings.rival is none {
      owners = @payments_by_reference(confirmation)
      findings.rival = owners.first_where(other => other.id != payment.id)?.id
    }
  }

  findings
}

// A record that its reference pairs with something takes no part here, as a candidate or a rival.
fn Search.find_by_likeness(self, payment: Record) -> Findings {
  var findings = Findings { ids: [], rival: none }
  for confirmation in @confirmations_like(payment) {
    if not @is_open_to(payment, confirmation) { continue }
    findings.ids.push(confirmation.id)
    if findings.rival is none { findings.rival = @rival_by_likeness(payment, confirmation) }
  }

  findings
}

fn Search.is_open_to(self, payment: Record, confirmation: Record) -> Bool {
  may_fall_back(payment, confirmation) and @payments_by_reference(confirmation).first() is none
}

fn Search.rival_by_likeness(self, payment: Record, confirmation: Record) -> Text? {
  @payments_like(confirmation)
    .first_where(other => {
      other.id != payment.id
        and may_fall_back(other, confirmation)
        and @confirmations_by_reference(other).first() is none
    })?.id
}

// Two records that both have references are only ever paired by those. Otherwise someone else's
// confirmation could hide a missing one.
fn may_fall_back(payment: Record, confirmation: Record) -> Bool {
  payment.reference is none or confirmation.reference is none
}

// A confirmation is in time from a little before its payment, since clocks differ, to the deadline.
fn Search.confirmations_by_reference(self, payment: Record) -> Found<Text> {
  @confirmations.with_reference_of(payment, before: @settings.tolerance, after: @settings.window)
}

fn Search.payments_by_reference(self, confirmation: Record) -> Found<Text> {
  @payments.with_reference_of(confirmation, before: @settings.window, after: @settings.tolerance)
}

fn Search.confirmations_like(self, payment: Record) -> Found<Likeness> {
  @confirmations.like(payment, before: @settings.tolerance, after: @settings.fallback_window())
}

fn Search.payments_like(self, confirmation: Record) -> Found<Likeness> {
  @payments.like(confirmation, before: @settings.fallback_window(), after: @settings.tolerance)
}
