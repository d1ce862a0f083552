// Feeds that only a heartbeat may move, with records that are dated an hour ahead.

import /core/samples { at, json_of, sample, time_of_day }
import /core/settings { Settings }
import /matcher { FeedStatus, Matcher }
import ./calls { both_at, heartbeat, now, record, said, send }

fn send_two_payments(edit matcher: Matcher) {
  expect send(edit matcher, :ledger, record("p1", "09:00:00")) == []
  expect send(edit matcher, :ledger, record("p2", "09:01:00", reference: "R2")) == []
  expect send(edit matcher, :ledger, heartbeat("11:00:00")) == []
}

test "a misdated confirmation doesn't move a processor that's set to heartbeats only" {
  var matcher = Matcher.new(Settings { processor_heartbeats_only: true })
  send_two_payments(edit matcher)
  expect send(edit matcher, :processor, record("c1", "10:00:05")) == []
  expect send(edit matcher, :processor, record("c2", "09:01:05", reference: "R2")) == []
  expect matcher.status(:processor, now) == FeedStatus { latest: none, waiting: 2, is_behind: true }

  is_by_line = each(true, false)
  steps: List<(Text, List<Text>)> = [
    ("09:05:30", []),
    ("09:05:31", ["unconfirmed p1"]),
    ("09:08:30", []),
    ("09:08:31", ["matched p2 c2"]),
    ("10:08:35", []),
    ("10:08:36", ["p1 c1: unconfirmed → matched [c1]"]),
  ]
  for (clock, expected) in steps {
    answer = if is_by_line {
      send(edit matcher, :processor, heartbeat(clock))
    } else {
      said(matcher.heartbeat(:processor, time_of_day(clock), now))
    }

    expect answer == expected
    expect matcher.status(:processor, now).latest == time_of_day(clock)
  }
}

test "a misdated confirmation moves a processor by default, however the ledger is set" {
  var matcher = Matcher.new(Settings { ledger_heartbeats_only: each(false, true) })
  send_two_payments(edit matcher)
  expect send(edit matcher, :processor, record("c1", "10:00:05"))
    == ["unconfirmed p1", "unconfirmed p2"]
  expect send(edit matcher, :processor, record("c2", "09:01:05", reference: "R2")) == ["late"]
}

test "a misdated payment doesn't move a ledger that's set to heartbeats only" {
  var matcher = Matcher.new(Settings { ledger_heartbeats_only: true })
  expect send(edit matcher, :processor, record("c2", "09:01:05", reference: "R2")) == []
  expect send(edit matcher, :processor, heartbeat("09:30:00")) == []
  expect send(edit matcher, :ledger, record("p1", "10:00:00")) == []
  expect send(edit matcher, :ledger, record("p2", "09:01:00", reference: "R2")) == []
  expect send(edit matcher, :ledger, heartbeat("09:08:31")) == ["matched p2 c2"]
  expect said(matcher.finish()) == ["undecided p1"]
}

test "a feed that's set to heartbeats only is paused by the time of its heartbeats" {
  var matcher = Matcher.new(Settings { processor_heartbeats_only: true, pause_at: 1 })
  expect send(edit matcher, :ledger, heartbeat("09:00:00")) == []
  expect send(edit matcher, :processor, record("c1", "10:00:05")) == []
  expect send(edit matcher, :processor, heartbeat("09:08:30")) == []
  expect send(edit matcher, :processor, heartbeat("09:08:31")) == ["pause processor"]
}

test "the processor isn't paused while an alarm waits for it, however old the ledger's heartbeat" {
  var matcher = Matcher.new(Settings { ledger_heartbeats_only: true, pause_at: 1 })
  expect send(edit matcher, :ledger, heartbeat("09:00:00")) == []
  expect send(edit matcher, :processor, record("c1", "09:20:05")) == ["pause processor"]
  expect send(edit matcher, :ledger, record("p1", "09:20:00")) == ["pause processor"]
  expect send(edit matcher, :ledger, record("p2", "09:21:00", reference: "R2")) == []
  expect send(edit matcher, :processor, heartbeat("09:26:30")) == []
  expect send(edit matcher, :processor, heartbeat("09:26:31"))
    == ["unconfirmed p2", "pause processor"]
}

test "with heartbeats only, records are taken in, dropped or given notices as usual" {
  var matcher =
    Matcher.new(Settings { ledger_heartbeats_only: true, processor_heartbeats_only: true })
  expect both_at(edit matcher, "09:30:00") == []
  expect send(edit matcher, :processor, record("c1", "12:01:01")) == ["in_the_future"]
  expect send(edit matcher, :processor, record("c2", "09:00:00", reference: "R2")) == ["late"]
  expect send(edit matcher, :processor, record("c3", "09:40:00", reference: "R3")) == []
  expect send(edit matcher, :processor, record("c3", "09:40:00", reference: "R3")) == []
  expect send(edit matcher, :processor, record("c3", "09:40:00", reference: "R4")) == ["conflict"]
  expect matcher.status(:processor, now)
    == FeedStatus { latest: time_of_day("09:30:00"), waiting: 1, is_behind: true }

  last = matcher.finish()
  expect said(last) == ["undecided c3"]
  expect last.verdicts[0].confirmations[0].reference == "R3"
}

test "one misdated confirmation in a two-hour backlog raises one alarm" {
  var matcher = Matcher.new(Settings { processor_heartbeats_only: true })
  var answers = List<Text>()
  var expected: List<Text> = ["unconfirmed p1000", "p1000 c1000: unconfirmed → matched [c1000]"]
  for i in 0..7_200 {
    delay = if i == 1_000 { 3_605 } else { 5 }
    payment = sample("p{i}", i, 5_000, reference: "R{i}")
    confirmation = sample("c{i}", i + delay, 5_000, reference: "R{i}")
    answers += send(edit matcher, :ledger, json_of(:record(payment)))
    answers += send(edit matcher, :processor, json_of(:record(confirmation)))
    if i % 60 == 0 {
      answers += send(edit matcher, :processor, json_of(:heartbeat(at(i))))
    }

    if i != 1_000 { expected.push("matched p{i} c{i}") }
  }

  answers += both_at(edit matcher, "11:30:00")
  expect answers.count(answer => answer.starts_with("unconfirmed")) == 1
  expect answers.sorted() == expected.sorted()
}
