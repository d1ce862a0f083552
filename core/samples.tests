// Short ways for tests to write records and lines. Times are in seconds from `start`.

import json
import time
import ./record { Kobo, Line, Record }
import ./verdict { FollowUp, Verdict }

// A time on the day that every test is set, as in "09:00:05".
pub fn time_of_day(clock: Str) -> Moment {
  time.parse("2025-03-03T{clock}Z") else panic("not a time of day")
}

const start = time_of_day("09:00:00")

pub fn at(seconds: Int) -> Moment { start + seconds * 1s }

pub fn sample(
  id: Str,
  seconds: Int,
  amount: Kobo = 1_000,
  reference: Str? = none,
  terminal: Str? = none,
  fee: Kobo = 0,
) -> Record {
  Record { id, reference, terminal, amount, fee, time: at(seconds) }
}

pub fn reversal(id: Str, seconds: Int, reverses: Str) -> Record {
  Record { id, reverses, amount: 0, time: at(seconds) }
}

// Writes a line as a feed would, with no newline, and leaves out the fields that it doesn't have.
pub fn json_of(line: Line) -> Text {
  :record(record) = line else return json.object().put("heartbeat", line.time()).finish()
  var object = json.object().put("id", record.id)
  if record.reference is some(reference) { object = object.put("reference", reference) }
  if record.terminal is some(terminal) { object = object.put("terminal", terminal) }
  if record.fee > 0 { object = object.put("fee", record.fee) }
  object = match record.reverses {
    some(id) => object.put("reverses", id)
    none => object.put("amount", record.amount)
  }

  object.put("time", record.time).finish()
}

pub fn text_of(lines: [Line]) -> Text { lines.map(line => json_of(line) + "\n").join("") }

// Writes a verdict as its outcome and ids, as in "matched p1 c1 c2".
pub fn summary(verdict: Verdict) -> Text {
  var text: Text = verdict.outcome.name
  if verdict.payment is some(payment) { text.add(" {payment.id}") }
  for confirmation in verdict.confirmations { text.add(" {confirmation.id}") }
  if verdict.rival is some(rival) { text.add(" against {rival}") }
  text
}

// Writes a follow-up as its payment, cause, change and ids, as in "p1 c2: short → matched [c1,
// c2]".
pub fn follow_up_summary(follow_up: FollowUp) -> Text {
  ids = follow_up.confirmations.map(confirmation => confirmation.id).join(", ")
  change = "{follow_up.was.name} → {follow_up.outcome.name}"
  "{follow_up.payment.id} {follow_up.cause.id}: {change} [{ids}]"
}
