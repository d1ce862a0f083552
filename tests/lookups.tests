// Where a payment stands, call by call, with the default settings.

import /core/record as records { Feed, Record }
import /core/samples { time_of_day }
import /core/settings { Settings }
import /matcher { Matcher }
import ./calls {
  answer, both_at, heartbeat, matcher_with, p1, record, reversal, send, stuck_confirmations,
}

// Sends a line, and returns the answer for p1 after it.
fn after(edit matcher: Matcher, feed: Feed, line: Str) -> Text {
  _ = send(edit matcher, feed, line)
  answer(matcher)
}

fn after_heartbeats(edit matcher: Matcher, clock: Str) -> Text {
  _ = both_at(edit matcher, clock)
  answer(matcher)
}

test "a match is provisional until its verdict, which comes when it always did" {
  var matcher = matcher_with([p1])
  expect after(edit matcher, :processor, record("c1", "09:00:05", 4_950, fee: 50))
    == "matched [c1], provisional"
  expect matcher.lookup("p1")?.payment
    == Record { id: "p1", reference: "R1", amount: 5_000, time: time_of_day("09:00:00") }
  expect answer(matcher) == "matched [c1], provisional"
  expect after_heartbeats(edit matcher, "09:07:30") == "matched [c1], provisional"
  expect send(edit matcher, :ledger, heartbeat("09:07:31")) == []
  expect send(edit matcher, :processor, heartbeat("09:07:31")) == ["matched p1 c1"]
  expect answer(matcher) == "matched [c1]"
}

test "a provisional answer changes as the parts of a settlement come in" {
  var matcher = matcher_with([p1])
  expect after(edit matcher, :processor, record("c2", "09:00:05", 3_000))
    == "short [c2], provisional"
  expect after(edit matcher, :processor, record("c1", "09:01:00", 2_000))
    == "matched [c2, c1], provisional"
  expect after(edit matcher, :processor, record("c3", "09:02:00", 500))
    == "over [c2, c1, c3], provisional"
}

test "a reversal counts as soon as it's taken in, but raises no alarm before the deadline" {
  var matcher = matcher_with([p1])
  _ = send(edit matcher, :processor, record("c1", "09:00:05"))
  expect after(edit matcher, :processor, reversal("r1", "c1", "09:00:20"))
    == "undecided [], provisional"
  expect both_at(edit matcher, "09:05:31") == []
  expect answer(matcher) == "unconfirmed [], provisional"
  expect both_at(edit matcher, "09:08:00") == ["matched p1 c1"]
  expect answer(matcher) == "unconfirmed [], provisional"
  expect both_at(edit matcher, "09:08:51") == ["p1 r1: matched → unconfirmed []"]
  expect answer(matcher) == "unconfirmed []"
}

test "reversing one of two charges leaves a match, which is provisional until its follow-up" {
  var matcher = matcher_with([p1])
  _ = send(edit matcher, :processor, record("c1", "09:00:05"))
  expect after(edit matcher, :processor, record("c2", "09:00:10"))
    == "ambiguous [c1, c2], provisional"
  expect after(edit matcher, :processor, reversal("r1", "c1", "09:00:20"))
    == "matched [c2], provisional"
  expect both_at(edit matcher, "09:08:00") == ["ambiguous p1 c1 c2"]
  expect answer(matcher) == "matched [c2], provisional"
  expect after_heartbeats(edit matcher, "09:09:00") == "matched [c2]"
}

test "a look-alike is contested until the rival has a confirmation of its own" {
  var matcher = matcher_with([record("p1", "09:00:00", terminal: "T1")])
  expect after(edit matcher, :processor, record("c1", "09:00:05", reference: none, terminal: "T1"))
    == "matched [c1], provisional"
  expect after(edit matcher, :ledger, record("p2", "09:00:10", reference: "R2", terminal: "T1"))
    == "ambiguous [c1], provisional"
  expect after(edit matcher, :processor, record("c2", "09:00:15", reference: "R2", terminal: "T1"))
    == "matched [c1], provisional"
}

test "after an alarm, the answer is provisional while each follow-up is on its way" {
  var matcher = matcher_with([p1])
  expect send(edit matcher, :ledger, heartbeat("10:00:00")) == []
  expect send(edit matcher, :processor, heartbeat("09:06:00")) == ["unconfirmed p1"]
  expect answer(matcher) == "unconfirmed []"
  expect after(edit matcher, :processor, record("c1", "09:20:00")) == "matched [c1], provisional"
  expect after(edit matcher, :processor, heartbeat("09:29:00")) == "matched [c1]"
  expect after(edit matcher, :processor, reversal("r1", "c1", "09:40:00"))
    == "unconfirmed [], provisional"
  expect after(edit matcher, :processor, heartbeat("09:49:00")) == "unconfirmed []"
}

test "only the exact id of a payment that's remembered is found" {
  var matcher = matcher_with([p1])
  _ = send(edit matcher, :processor, record("c1", "09:00:05"))
  for id in ["p9", "P1", "c1", "", "p1 "] { expect answer(matcher, id) == "not found" }
  expect after_heartbeats(edit matcher, "10:14:00") == "matched [c1]"
  expect after_heartbeats(edit matcher, "11:30:00") == "not found"
}

test "a payment is found for just as long as its id is remembered, and so is all that it holds" {
  var matcher = matcher_with([p1])
  _ = send(edit matcher, :processor, record("c1", "08:59:00"))
  expect after_heartbeats(edit matcher, "10:16:30") == "matched [c1]"
  expect send(edit matcher, :ledger, record("p1", "10:16:30", reference: "R2")) == ["conflict"]
  expect after_heartbeats(edit matcher, "10:16:31") == "not found"
  expect after(edit matcher, :ledger, record("p1", "10:16:30", reference: "R2"))
    == "undecided [], provisional"
}

test "a payment with no candidate is undecided until the processor has moved past its deadline" {
  var matcher = matcher_with([p1])
  expect answer(matcher) == "undecided [], provisional"
  expect after(edit matcher, :ledger, heartbeat("11:00:00")) == "undecided [], provisional"
  expect after(edit matcher, :processor, heartbeat("09:05:30")) == "undecided [], provisional"
  expect after(edit matcher, :processor, heartbeat("09:05:31")) == "unconfirmed []"
}

test "a late confirmation counts for a payment that's still waiting" {
  var matcher = matcher_with([p1], settings: Settings { processor_heartbeats_only: true })
  expect after(edit matcher, :processor, record("c1", "09:20:00")) == "matched [c1], provisional"
}

test "a payment that loses its look-alike after its deadline is provisionally unconfirmed" {
  var matcher = matcher_with([record("p1", "09:00:00", reference: none, terminal: "T1")])
  _ = send(edit matcher, :processor, record("c1", "09:00:05", terminal: "T1"))
  expect after(edit matcher, :processor, heartbeat("09:06:00")) == "matched [c1], provisional"
  expect after(edit matcher, :ledger, record("p2", "09:00:10")) == "unconfirmed [], provisional"
  expect answer(matcher, "p2") == "matched [c1], provisional"
}

test "rivals both list a candidate, until a verdict has listed it" {
  var matcher = matcher_with([p1])
  _ = send(edit matcher, :ledger, record("p2", "09:01:00"))
  expect after(edit matcher, :processor, record("c1", "09:01:05")) == "ambiguous [c1], provisional"
  expect answer(matcher, "p2") == "ambiguous [c1], provisional"
  expect after_heartbeats(edit matcher, "09:07:31") == "ambiguous [c1]"
  expect answer(matcher, "p2") == "ambiguous [], provisional"
}

test "a late confirmation counts at once, unless it's then tied to a second payment" {
  var matcher = matcher_with([p1])
  expect both_at(edit matcher, "09:05:31") == ["unconfirmed p1"]
  expect answer(matcher) == "unconfirmed []"
  expect after(edit matcher, :processor, record("c1", "09:06:00")) == "matched [c1], provisional"
  if each(true, false) {
    expect both_at(edit matcher, "09:14:31") == ["p1 c1: unconfirmed → matched [c1]"]
    expect answer(matcher) == "matched [c1]"
  } else {
    expect after(edit matcher, :ledger, record("p2", "09:07:30")) == "unconfirmed []"
  }
}

test "a late confirmation counts just when the payments on either side are too far off for it" {
  (other, is_tied) =
    each(("08:14:59.999", false), ("08:15:00", true), ("09:26:00", true), ("09:26:00.001", false))
  var matcher =
    matcher_with([p1, record("p2", other)], settings: Settings { ledger_heartbeats_only: true })
  expect after(edit matcher, :processor, record("c1", "09:20:00"))
    == if is_tied { "unconfirmed []" } else { "matched [c1], provisional" }
}

test "an early reversal counts against a late confirmation, and one that's too early doesn't" {
  (clock, expected) =
    each(("09:19:59", "unconfirmed [], provisional"), ("09:18:59", "matched [c1], provisional"))
  var matcher = matcher_with([p1])
  expect send(edit matcher, :processor, reversal("r1", "c1", clock)) == ["unconfirmed p1"]
  expect after(edit matcher, :processor, record("c1", "09:20:00")) == expected
}

test "a reversal that's too early to count leaves the answer as it was reported" {
  var matcher = matcher_with([p1])
  _ = send(edit matcher, :processor, reversal("r1", "c1", "08:59:59.999"))
  _ = send(edit matcher, :processor, record("c1", "09:01:00"))
  expect after_heartbeats(edit matcher, "09:09:30") == "matched [c1]"
}

test "a confirmation that comes after its reversal was an orphan is never counted" {
  var matcher = matcher_with([p1])
  _ = send(edit matcher, :processor, reversal("r1", "c1", "09:00:00"))
  expect both_at(edit matcher, "09:09:00") == ["unconfirmed p1", "orphan r1"]
  expect after(edit matcher, :processor, record("c1", "09:01:00")) == "unconfirmed [], provisional"
  expect both_at(edit matcher, "09:10:00") == ["p1 c1: unconfirmed → matched [c1]"]
  expect after_heartbeats(edit matcher, "10:16:30") == "unconfirmed [], provisional"
}

test "only the records that will cause a payment's 100 follow-ups are counted" {
  var matcher = matcher_with([p1], stuck_confirmations(3_000))
  ids = List.filled_by(100, n => "c{n.zero_pad(4)}").join(", ")
  expect answer(matcher) == "ambiguous [{ids}], provisional"
  expect after(edit matcher, :processor, reversal("r1", "c0000", "09:07:00"))
    == "ambiguous [{ids}], provisional"
  expect after_heartbeats(edit matcher, "09:30:00") == "ambiguous [{ids}]"
}
