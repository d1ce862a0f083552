// What the matcher makes of feeds that go wrong, at the limits that README.md warns of.

import /core/samples { time_of_day }
import /core/settings { Settings }
import ./calls { answer, both_at, heartbeat, matcher_with, now, p1, record, reversal, said, send }

test "rivals for a confirmation that's reversed are both left ambiguous, with nothing" {
  var matcher = matcher_with([p1])
  expect send(edit matcher, :ledger, record("p2", "09:01:00")) == []
  expect send(edit matcher, :processor, record("c1", "09:01:05")) == []
  expect send(edit matcher, :processor, reversal("r1", "c1", "09:01:10")) == []
  for id in ["p1", "p2"] { expect answer(matcher, id) == "ambiguous [], provisional" }
  expect both_at(edit matcher, "09:10:00")
    == ["ambiguous p1 c1 against p2", "ambiguous p2 against p1", "p1 r1: ambiguous → ambiguous []"]
  for id in ["p1", "p2"] { expect answer(matcher, id) == "ambiguous []" }
}

test "a partial refund takes back everything, and is listed with no amount" {
  var matcher = matcher_with([p1])
  expect send(edit matcher, :processor, record("c1", "09:00:05")) == []
  expect both_at(edit matcher, "09:08:00") == ["matched p1 c1"]
  expect answer(matcher) == "matched [c1]"

  refund = `{"id":"r1","reverses":"c1","amount":2000,"time":"2025-03-03T09:08:10Z"}`
  expect send(edit matcher, :processor, refund) == []
  expect answer(matcher) == "unconfirmed [], provisional"
  expect send(edit matcher, :ledger, heartbeat("09:17:00")) == []
  report = matcher.push(:processor, heartbeat("09:17:00") + "\n", now)
  expect said(report) == ["p1 r1: matched → unconfirmed []"]
  expect report.follow_ups[0].cause.amount == 0
}

test "a fee may be the whole payment, and a correction under the same id is only a conflict" {
  var matcher = matcher_with([p1])
  expect send(edit matcher, :processor, record("c1", "09:00:05", 0, fee: 5_000)) == []
  expect answer(matcher) == "matched [c1], provisional"
  for correction in [record("c1", "09:00:05", 500), reversal("c1", "c1", "09:00:20")] {
    expect send(edit matcher, :processor, correction) == ["conflict"]
    expect answer(matcher) == "matched [c1], provisional"
  }

  expect both_at(edit matcher, "09:10:00") == ["matched p1 c1"]
}

test "a line that's refused as in the future only counts once it's pushed again" {
  var matcher = matcher_with([p1])
  line = record("c1", "09:01:30")
  expect send(edit matcher, :processor, line, time_of_day("09:00:05")) == ["in_the_future"]
  expect answer(matcher) == "undecided [], provisional"
  expect send(edit matcher, :processor, line, time_of_day("09:00:30")) == []
  expect answer(matcher) == "matched [c1], provisional"
  expect both_at(edit matcher, "09:08:00", time_of_day("09:08:00")) == ["matched p1 c1"]
}

test "a line that's a little ahead of the clock brings another payment's alarm forward" {
  var matcher = matcher_with([p1])
  expect send(
    edit matcher,
    :processor,
    record("c2", "09:05:34", reference: "R2"),
    time_of_day("09:04:35"),
  ) == ["unconfirmed p1"]
  expect send(edit matcher, :processor, record("c1", "09:04:40"), time_of_day("09:04:40")) == []
  expect answer(matcher) == "matched [c1], provisional"
  expect both_at(edit matcher, "09:13:10", time_of_day("09:13:10")) == []
  expect both_at(edit matcher, "09:13:11", time_of_day("09:13:11"))
    == ["p1 c1: unconfirmed → matched [c1]"]
}

test "if a ledger line is lost, its confirmation settles a look-alike" {
  var matcher = matcher_with([record("p1", "09:00:00", reference: none, terminal: "T1")])
  lost = record("p2", "09:00:10", reference: "R2", terminal: "T1")
  expect said(matcher.push(:ledger, lost[..20], now)) == []
  expect said(matcher.reconnected(:ledger)) == ["cut_short"]
  expect send(edit matcher, :processor, record("c2", "09:00:15", reference: "R2", terminal: "T1"))
    == []
  expect both_at(edit matcher, "09:08:00") == ["matched p1 c2"]
}

test "with heartbeats only, a late reversal is followed up at once, and a new one has to wait" {
  var matcher = matcher_with([p1], settings: Settings { processor_heartbeats_only: true })
  expect send(edit matcher, :processor, record("c1", "09:00:05", 3_000)) == []
  expect send(edit matcher, :processor, record("c2", "09:00:06", 2_000)) == []
  expect both_at(edit matcher, "09:12:00") == ["matched p1 c1 c2"]
  expect answer(matcher) == "matched [c1, c2]"
  expect send(edit matcher, :processor, reversal("r1", "c1", "09:01:00"))
    == ["p1 r1: matched → short [c2]"]

  expect send(edit matcher, :processor, reversal("r2", "c2", "09:15:00")) == []
  expect answer(matcher) == "unconfirmed [], provisional"
  status = matcher.status(:processor, now)
  expect status.latest == time_of_day("09:12:00") and status.waiting == 1
  expect said(matcher.finish()) == ["undecided r2"]
}
