// Sends a matcher one line at a time, with times given as on a clock.

import /core/record as records { Feed, Kobo, Record }
import /core/samples { follow_up_summary, json_of, summary, time_of_day }
import /core/settings { Settings }
import /matcher { Matcher, Report }

pub const now = time_of_day("12:00:00")

pub fn heartbeat(clock: Str) -> Text { json_of(:heartbeat(time_of_day(clock))) }

pub fn record(
  id: Str,
  clock: Str,
  amount: Kobo = 5_000,
  reference: Str? = "R1",
  terminal: Str? = none,
  fee: Kobo = 0,
) -> Text {
  json_of(:record(Record { id, reference, terminal, amount, fee, time: time_of_day(clock) }))
}

pub fn reversal(id: Str, reverses: Str, clock: Str) -> Text {
  json_of(:record(Record { id, reverses, amount: 0, time: time_of_day(clock) }))
}

// The payment that most tests begin with.
pub const p1 = record("p1", "09:00:00")

// A report's verdicts, follow-ups, notices and pause, in that order.
pub fn said(report: Report) -> List<Text> {
  var words = report.verdicts.map(summary) + report.follow_ups.map(follow_up_summary)
  for notice in report.notices { words.push(notice.problem.name) }
  if report.pause is some(feed) { words.push("pause {feed.name}") }
  words
}

pub fn send(edit matcher: Matcher, feed: Feed, line: Str, host_time: Moment = now) -> List<Text> {
  said(matcher.push(feed, "{line}\n", host_time))
}

// A matcher that has been sent these lines. The ledger's go first, and must give nothing.
pub fn matcher_with(
  ledger: [Text],
  processor: [Text] = [],
  settings: Settings = Settings {},
) -> Matcher {
  var matcher = Matcher.new(settings)
  for line in ledger { expect send(edit matcher, :ledger, line) == [] }
  for line in processor { _ = send(edit matcher, :processor, line) }
  matcher
}

// Sends a heartbeat from the ledger and then the processor, and returns what those calls say.
pub fn both_at(edit matcher: Matcher, clock: Str, host_time: Moment = now) -> List<Text> {
  Feed.all.flat_map(feed => send(edit matcher, feed, heartbeat(clock), host_time))
}

// Writes an answer as "matched [c1], provisional".
pub fn answer(matcher: Matcher, id: Str = "p1") -> Text {
  status = matcher.lookup(id) else return "not found"
  ids = status.confirmations.map(confirmation => confirmation.id).join(", ")
  "{status.outcome.name} [{ids}]{if status.is_provisional { ", provisional" } else { "" }}"
}

// Confirmations c0000, c0001 and so on, all with R1, at 50 a second from 09:06:00.
pub fn stuck_confirmations(count: Size) -> List<Text> {
  List.filled_by(count, n => {
    record("c{n.zero_pad(4)}", "09:06:{(n / 50).zero_pad(2)}.{(n % 50 * 20).zero_pad(3)}")
  })
}
