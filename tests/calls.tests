// Sends a matcher one line at a time, on the day that the tickets' cases are set.

import json
import time
import /core/record { Feed }
import /core/samples { follow_up_summary, summary }
import /matcher { Matcher, Report }

pub fn at(clock: Str) -> Moment {
  time.parse("2025-03-03T{clock}Z") else panic("not a time of day")
}

pub const now = at("12:00:00")

pub fn heartbeat(dated: Moment) -> Text { json.object().put("heartbeat", dated).finish() }

pub fn record(
  id: Str,
  clock: Str,
  amount: Int = 5_000,
  reference: Str = "R1",
  terminal: Str = "",
  fee: Int = 0,
) -> Text {
  json.object()
    .put("id", id)
    .put("reference", reference)
    .put("terminal", terminal)
    .put("amount", amount)
    .put("fee", fee)
    .put("time", at(clock))
    .finish()
}

pub fn reversal(id: Str, reverses: Str, clock: Str) -> Text {
  json.object().put("id", id).put("reverses", reverses).put("time", at(clock)).finish()
}

// A report's verdicts, follow-ups, notices and pause, in that order.
pub fn said(report: Report) -> List<Text> {
  var words = report.verdicts.map(summary) + report.follow_ups.map(follow_up_summary)
  for notice in report.notices { words.push(notice.problem.name) }
  if report.pause is some(feed) { words.push("pause {feed.name}") }
  words
}

pub fn send(edit matcher: Matcher, feed: Feed, line: Str, clock: Moment = now) -> List<Text> {
  said(matcher.push(feed, "{line}\n", clock))
}

// Sends a heartbeat from the ledger and then the processor, and returns what those calls say.
pub fn both_at(edit matcher: Matcher, clock: Str) -> List<Text> {
  Feed.all.flat_map(feed => send(edit matcher, feed, heartbeat(at(clock))))
}

// Writes an answer as "matched [c1], provisional".
pub fn answer(matcher: Matcher, id: Str = "p1") -> Text {
  status = matcher.lookup(id) else return "not found"
  ids = status.confirmations.map(confirmation => confirmation.id).join(", ")
  "{status.outcome.name} [{ids}]{if status.is_provisional { ", provisional" } else { "" }}"
}

// Confirmations c0000, c0001 and so on, all with R1, at 50 a second from 09:06:00.
pub fn stuck_confirmations(count: Size) -> List<Text> {
  List.filled_by(count, n => {
    record("c{n.zero_pad(4)}", "09:06:{(n / 50).zero_pad(2)}.{(n % 50 * 20).zero_pad(3)}")
  })
}
