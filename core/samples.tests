// Short ways for tests to write records. Times are in seconds from `start`.

import ./record { Kobo, Record }
import ./verdict { FollowUp, Verdict }

pub const start = Moment.from_seconds(1_799_226_000)

pub fn at(seconds: Int) -> Moment { start + seconds * 1s }

pub fn sample(
  id: Str,
  seconds: Int,
  amount: Kobo = 1_000,
  reference: Str? = none,
  terminal: Str? = none,
  fee: Kobo = 0,
) -> Record {
  Record { id, reference, terminal, amount, fee, time: at(seconds) }
}

pub fn reversal(id: Str, seconds: Int, reverses: Str) -> Record {
  Record { id, reverses, amount: 0, time: at(seconds) }
}

// Writes a verdict as its outcome and ids, as in "matched p1 c1 c2".
pub fn summary(verdict: Verdict) -> Text {
  var text: Text = verdict.outcome.name
  if verdict.payment is some(payment) { text.add(" {payment.id}") }
  for confirmation in verdict.confirmations { text.add(" {confirmation.id}") }
  if verdict.rival is some(rival) { text.add(" against {rival}") }
  text
}

// Writes a follow-up as its payment, cause, change and ids, as in "p1 c2: short → matched [c1,
// c2]".
pub fn follow_up_summary(follow_up: FollowUp) -> Text {
  ids = follow_up.confirmations.map(confirmation => confirmation.id).join(", ")
  change = "{follow_up.was.name} → {follow_up.outcome.name}"
  "{follow_up.payment.id} {follow_up.cause.id}: {change} [{ids}]"
}
