// The matching rules written the slow and obvious way, over two whole feeds at once. It's taken
// from the rules' words, and calls none of the library's code.

import /core/record { Record }
import /core/settings { Settings }
import /core/verdict { Outcome, Verdict }

pub data World { settings: Settings, payments: List<Record>, confirmations: List<Record> }

fn World.shares_reference(self, payment: Record, confirmation: Record) -> Bool {
  delay = confirmation.time - payment.time
  payment.reference is not none
    and payment.reference == confirmation.reference
    and -@settings.tolerance <= delay <= @settings.window
}

fn World.looks_alike(self, payment: Record, confirmation: Record) -> Bool {
  payment.terminal is not none
    and payment.terminal == confirmation.terminal
    and payment.amount == confirmation.amount + confirmation.fee
    and (confirmation.time - payment.time).abs() <= @settings.tolerance
    and confirmation.time <= payment.time + @settings.window
    and not (payment.reference is not none and confirmation.reference is not none)
    and not @confirmations.any(other => @shares_reference(payment, other))
    and not @payments.any(other => @shares_reference(other, confirmation))
}

fn World.fits(self, payment: Record, confirmation: Record) -> Bool {
  @shares_reference(payment, confirmation) or @looks_alike(payment, confirmation)
}

// The ids of the other payments that one of this payment's candidates fits.
pub fn World.rivals(self, payment: Record) -> List<Text> {
  candidates = @confirmations.filter(confirmation => @fits(payment, confirmation))
  @payments
    .filter(other => other != payment and candidates.any(candidate => @fits(other, candidate)))
    .map(other => other.id)
}

fn World.outcome(self, payment: Record) -> Outcome {
  candidates = @confirmations.filter(confirmation => @fits(payment, confirmation))
  amounts = candidates.map(candidate => candidate.amount + candidate.fee)
  terminals = Set.of(candidates.filter_map(candidate => candidate.terminal))

  if candidates.is_empty() { return :unconfirmed }
  if not @rivals(payment).is_empty() { return :ambiguous }
  if amounts.count(amount => amount == payment.amount) >= 2 { return :ambiguous }
  if payment.terminal is some(ours) and terminals.any(theirs => theirs != ours) {
    return :wrong_terminal
  }

  if amounts.sum() == payment.amount { return :matched }
  if amounts.sum() < payment.amount { :short } else { :over }
}

// Every verdict, with no rival filled in. A confirmation goes with the first payment that it fits.
pub fn World.verdicts(self) -> List<Verdict> {
  var verdicts = List<Verdict>()
  var left = @confirmations.sorted_by(record => (record.time, record.id[..]))
  for payment in @payments.sorted_by(record => (record.time, record.id[..])) {
    confirmations = left.filter(confirmation => @fits(payment, confirmation))
    left.retain(confirmation => not @fits(payment, confirmation))
    verdicts.push(Verdict { outcome: @outcome(payment), payment, confirmations })
  }

  verdicts + left.map(orphan => Verdict { outcome: :orphan, confirmations: [orphan] })
}
