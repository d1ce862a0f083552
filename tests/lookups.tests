// Where a payment stands, call by call, with the default settings.

import /core/record as records { Feed, Record }
import /core/settings { Settings }
import /matcher { Matcher }
import ./calls { at, heartbeat, record, reversal, send }

fn matcher_with_p1(terminal: Str = "", settings: Settings = Settings {}) -> Matcher {
  var matcher = Matcher.new(settings)
  expect send(edit matcher, :ledger, record("p1", "09:00:00", terminal: terminal)) == []
  matcher
}

// Writes an answer as "matched [c1], provisional".
fn answer(matcher: Matcher, id: Str = "p1") -> Text {
  status = matcher.lookup(id) else return "not found"
  ids = status.confirmations.map(confirmation => confirmation.id).join(", ")
  "{status.outcome.name} [{ids}]{if status.is_provisional { ", provisional" } else { "" }}"
}

// Sends a line, and returns the answer for p1 after it.
fn after(edit matcher: Matcher, feed: Feed, line: Str) -> Text {
  _ = send(edit matcher, feed, line)
  answer(matcher)
}

fn after_heartbeats(edit matcher: Matcher, clock: Str) -> Text {
  for feed in Feed.all { _ = send(edit matcher, feed, heartbeat(at(clock))) }
  answer(matcher)
}

test "a match is provisional until its verdict, which comes when it always did" {
  var matcher = matcher_with_p1()
  expect after(edit matcher, :processor, record("c1", "09:00:05", 4_950, fee: 50))
    == "matched [c1], provisional"
  expect matcher.lookup("p1")?.payment
    == Record { id: "p1", reference: "R1", amount: 5_000, time: at("09:00:00") }
  expect answer(matcher) == "matched [c1], provisional"
  expect after_heartbeats(edit matcher, "09:07:30") == "matched [c1], provisional"
  expect send(edit matcher, :ledger, heartbeat(at("09:07:31"))) == []
  expect send(edit matcher, :processor, heartbeat(at("09:07:31"))) == ["matched p1 c1"]
  expect answer(matcher) == "matched [c1]"
}

test "a provisional answer changes as the parts of a settlement come in" {
  var matcher = matcher_with_p1()
  expect after(edit matcher, :processor, record("c2", "09:00:05", 3_000))
    == "short [c2], provisional"
  expect after(edit matcher, :processor, record("c1", "09:01:00", 2_000))
    == "matched [c2, c1], provisional"
  expect after(edit matcher, :processor, record("c3", "09:02:00", 500))
    == "over [c2, c1, c3], provisional"
}

test "a reversal only counts once its follow-up has been given" {
  var matcher = matcher_with_p1()
  _ = send(edit matcher, :processor, record("c1", "09:00:05"))
  expect after(edit matcher, :processor, record("c2", "09:00:10"))
    == "ambiguous [c1, c2], provisional"
  expect after(edit matcher, :processor, reversal("r1", "c1", "09:00:20"))
    == "ambiguous [c1, c2], provisional"
  expect after_heartbeats(edit matcher, "09:08:00") == "ambiguous [c1, c2]"
  expect after_heartbeats(edit matcher, "09:09:00") == "matched [c2]"
}

test "a look-alike is contested until the rival has a confirmation of its own" {
  var matcher = matcher_with_p1(terminal: "T1")
  expect after(edit matcher, :processor, record("c1", "09:00:05", reference: "", terminal: "T1"))
    == "matched [c1], provisional"
  expect after(edit matcher, :ledger, record("p2", "09:00:10", reference: "R2", terminal: "T1"))
    == "ambiguous [c1], provisional"
  expect after(edit matcher, :processor, record("c2", "09:00:15", reference: "R2", terminal: "T1"))
    == "matched [c1], provisional"
}

test "after an alarm, the answer goes by the latest follow-up" {
  var matcher = matcher_with_p1()
  expect send(edit matcher, :ledger, heartbeat(at("10:00:00"))) == []
  expect send(edit matcher, :processor, heartbeat(at("09:06:00"))) == ["unconfirmed p1"]
  expect answer(matcher) == "unconfirmed []"
  expect after(edit matcher, :processor, record("c1", "09:20:00")) == "unconfirmed []"
  expect after(edit matcher, :processor, heartbeat(at("09:29:00"))) == "matched [c1]"
  expect after(edit matcher, :processor, reversal("r1", "c1", "09:40:00")) == "matched [c1]"
  expect after(edit matcher, :processor, heartbeat(at("09:49:00"))) == "unconfirmed []"
}

test "only the exact id of a payment that's remembered is found" {
  var matcher = matcher_with_p1()
  _ = send(edit matcher, :processor, record("c1", "09:00:05"))
  for id in ["p9", "P1", "c1", "", "p1 "] { expect answer(matcher, id) == "not found" }
  expect after_heartbeats(edit matcher, "10:14:00") == "matched [c1]"
  expect after_heartbeats(edit matcher, "11:30:00") == "not found"
}

test "a payment is found for just as long as its id is remembered, and so is all that it holds" {
  var matcher = matcher_with_p1()
  _ = send(edit matcher, :processor, record("c1", "08:59:00"))
  expect after_heartbeats(edit matcher, "10:16:30") == "matched [c1]"
  expect send(edit matcher, :ledger, record("p1", "10:16:30", reference: "R2")) == ["conflict"]
  expect after_heartbeats(edit matcher, "10:16:31") == "not found"
  expect after(edit matcher, :ledger, record("p1", "10:16:30", reference: "R2"))
    == "undecided [], provisional"
}

test "a payment with no candidate is undecided until the processor has moved past its deadline" {
  var matcher = matcher_with_p1()
  expect answer(matcher) == "undecided [], provisional"
  expect after(edit matcher, :ledger, heartbeat(at("11:00:00"))) == "undecided [], provisional"
  expect after(edit matcher, :processor, heartbeat(at("09:05:30"))) == "undecided [], provisional"
  expect after(edit matcher, :processor, heartbeat(at("09:05:31"))) == "unconfirmed []"
}

test "a late confirmation doesn't count for a payment that's still waiting" {
  var matcher = matcher_with_p1(settings: Settings { processor_heartbeats_only: true })
  expect after(edit matcher, :processor, record("c1", "09:20:00")) == "undecided [], provisional"
}

test "a payment that loses its look-alike after its deadline is provisionally unconfirmed" {
  var matcher = Matcher.new(Settings {})
  _ = send(edit matcher, :ledger, record("p1", "09:00:00", reference: "", terminal: "T1"))
  _ = send(edit matcher, :processor, record("c1", "09:00:05", terminal: "T1"))
  expect after(edit matcher, :processor, heartbeat(at("09:06:00"))) == "matched [c1], provisional"
  expect after(edit matcher, :ledger, record("p2", "09:00:10")) == "unconfirmed [], provisional"
  expect answer(matcher, "p2") == "matched [c1], provisional"
}

test "rivals both list a candidate, until a verdict has listed it" {
  var matcher = matcher_with_p1()
  _ = send(edit matcher, :ledger, record("p2", "09:01:00"))
  expect after(edit matcher, :processor, record("c1", "09:01:05")) == "ambiguous [c1], provisional"
  expect answer(matcher, "p2") == "ambiguous [c1], provisional"
  expect after_heartbeats(edit matcher, "09:07:31") == "ambiguous [c1]"
  expect answer(matcher, "p2") == "ambiguous [], provisional"
}
