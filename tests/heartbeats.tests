// Feeds that only a heartbeat may move, with records that are dated an hour ahead.

import json
import /core/record { Feed }
import /core/settings { Settings }
import /matcher { FeedStatus, Matcher }
import ./calls { at, heartbeat, now, said, send }

fn record(id: Str, reference: Str, dated: Moment) -> Text {
  json.object()
    .put("id", id)
    .put("reference", reference)
    .put("amount", 5_000)
    .put("time", dated)
    .finish()
}

fn send_two_payments(edit matcher: Matcher) {
  expect send(edit matcher, :ledger, record("p1", "R1", at("09:00:00"))) == []
  expect send(edit matcher, :ledger, record("p2", "R2", at("09:01:00"))) == []
  expect send(edit matcher, :ledger, heartbeat(at("11:00:00"))) == []
}

test "a misdated confirmation doesn't move a processor that's set to heartbeats only" {
  var matcher = Matcher.new(Settings { processor_heartbeats_only: true })
  send_two_payments(edit matcher)
  expect send(edit matcher, :processor, record("c1", "R1", at("10:00:05"))) == []
  expect send(edit matcher, :processor, record("c2", "R2", at("09:01:05"))) == []
  expect matcher.status(:processor, now) == FeedStatus { latest: none, waiting: 2, is_behind: true }

  is_by_line = each(true, false)
  steps: List<(Text, List<Text>)> = [
    ("09:05:30", []),
    ("09:05:31", ["unconfirmed p1"]),
    ("09:08:30", []),
    ("09:08:31", ["matched p2 c2"]),
    ("10:08:35", []),
    ("10:08:36", ["p1 c1: unconfirmed → matched [c1]"]),
  ]
  for (clock, expected) in steps {
    answer = if is_by_line {
      send(edit matcher, :processor, heartbeat(at(clock)))
    } else {
      said(matcher.heartbeat(:processor, at(clock), now))
    }

    expect answer == expected
    expect matcher.status(:processor, now).latest == at(clock)
  }
}

test "it still moves a processor that isn't, however the ledger is set" {
  var matcher = Matcher.new(Settings { ledger_heartbeats_only: each(false, true) })
  send_two_payments(edit matcher)
  expect send(edit matcher, :processor, record("c1", "R1", at("10:00:05")))
    == ["unconfirmed p1", "unconfirmed p2"]
  expect send(edit matcher, :processor, record("c2", "R2", at("09:01:05"))) == ["late"]
}

test "a misdated payment doesn't move a ledger that's set to heartbeats only" {
  var matcher = Matcher.new(Settings { ledger_heartbeats_only: true })
  expect send(edit matcher, :processor, record("c2", "R2", at("09:01:05"))) == []
  expect send(edit matcher, :processor, heartbeat(at("09:30:00"))) == []
  expect send(edit matcher, :ledger, record("p1", "R1", at("10:00:00"))) == []
  expect send(edit matcher, :ledger, record("p2", "R2", at("09:01:00"))) == []
  expect send(edit matcher, :ledger, heartbeat(at("09:08:31"))) == ["matched p2 c2"]
  expect said(matcher.finish()) == ["undecided p1"]
}

test "such a feed is paused by the time of its heartbeats" {
  var matcher = Matcher.new(Settings { processor_heartbeats_only: true, pause_at: 1 })
  expect send(edit matcher, :ledger, heartbeat(at("09:00:00"))) == []
  expect send(edit matcher, :processor, record("c1", "R1", at("10:00:05"))) == []
  expect send(edit matcher, :processor, heartbeat(at("09:08:30"))) == []
  expect send(edit matcher, :processor, heartbeat(at("09:08:31"))) == ["pause processor"]
}

test "the processor isn't paused while an alarm waits for it, however old the ledger's heartbeat" {
  var matcher = Matcher.new(Settings { ledger_heartbeats_only: true, pause_at: 1 })
  expect send(edit matcher, :ledger, heartbeat(at("09:00:00"))) == []
  expect send(edit matcher, :processor, record("c1", "R1", at("09:20:05"))) == ["pause processor"]
  expect send(edit matcher, :ledger, record("p1", "R1", at("09:20:00"))) == ["pause processor"]
  expect send(edit matcher, :ledger, record("p2", "R2", at("09:21:00"))) == []
  expect send(edit matcher, :processor, heartbeat(at("09:26:30"))) == []
  expect send(edit matcher, :processor, heartbeat(at("09:26:31")))
    == ["unconfirmed p2", "pause processor"]
}

test "such a feed's records are taken in, dropped or given notices like any other's" {
  var matcher =
    Matcher.new(Settings { ledger_heartbeats_only: true, processor_heartbeats_only: true })
  for feed in Feed.all {
    expect send(edit matcher, feed, heartbeat(at("09:30:00"))) == []
  }

  expect send(edit matcher, :processor, record("c1", "R1", at("12:01:01"))) == ["in_the_future"]
  expect send(edit matcher, :processor, record("c2", "R2", at("09:00:00"))) == ["late"]
  expect send(edit matcher, :processor, record("c3", "R3", at("09:40:00"))) == []
  expect send(edit matcher, :processor, record("c3", "R3", at("09:40:00"))) == []
  expect send(edit matcher, :processor, record("c3", "R4", at("09:40:00"))) == ["conflict"]
  expect matcher.status(:processor, now)
    == FeedStatus { latest: at("09:30:00"), waiting: 1, is_behind: true }

  last = matcher.finish()
  expect said(last) == ["undecided c3"]
  expect last.verdicts[0].confirmations[0].reference == "R3"
}

test "one misdated confirmation in a two-hour backlog raises one alarm" {
  var matcher = Matcher.new(Settings { processor_heartbeats_only: true })
  var answers = List<Text>()
  var expected: List<Text> = ["unconfirmed p1000", "p1000 c1000: unconfirmed → matched [c1000]"]
  for i in 0..7_200 {
    paid = at("09:00:00") + i * 1s
    delay = if i == 1_000 { 3_605s } else { 5s }
    answers += send(edit matcher, :ledger, record("p{i}", "R{i}", paid))
    answers += send(edit matcher, :processor, record("c{i}", "R{i}", paid + delay))
    if i % 60 == 0 { answers += send(edit matcher, :processor, heartbeat(paid)) }
    if i != 1_000 { expected.push("matched p{i} c{i}") }
  }

  for feed in Feed.all {
    answers += send(edit matcher, feed, heartbeat(at("11:30:00")))
  }

  expect answers.count(answer => answer.starts_with("unconfirmed")) == 1
  expect answers.sorted() == expected.sorted()
}
