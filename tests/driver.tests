// Pushes a pair of feeds through a matcher, with every kind of stall and cut.

import random { Rng }
import /core/record { Feed, Line, Record }
import /core/samples { text_of }
import /core/verdict { FollowUp, Verdict }
import /matcher { Matcher, Notice, Report }
import ./model { World }
import ./worlds { Feeds, draw_feeds, end }

// A call of `push`.
pub data Call {
  feed: Feed,
  lines: List<Line>,     // The lines that it completed.
  lines_read: [Int; 2],  // How many whole lines of each feed had been pushed by the end of it.
  report: Report,
}

pub data Run {
  calls: List<Call> = [],
  verdicts: List<Verdict> = [],
  follow_ups: List<FollowUp> = [],
  notices: List<Notice> = [],
  held_up: Int = 0,  // How many of the first two came from reading a feed that was asked to pause.
}

// Where the feeds are cut into chunks, and whether one may be much faster than the other. Level
// feeds give more late lines, since a line is only late once both have passed it.
pub table Cut     | is_level: Bool {
  anywhere        | false
  every_few_lines | true
  every_line      | false
}

pub fn stream(edit rng: Rng, edit matcher: Matcher, feeds: Feeds, cut: Cut = :anywhere) -> Run {
  stream_and_watch(edit rng, edit matcher, feeds, cut, (edit _, _) => {})
}

// Pushes both feeds, and calls `watch` after each chunk.
pub fn stream_and_watch(
  edit rng: Rng,
  edit matcher: Matcher,
  feeds: Feeds,
  cut: Cut,
  watch: fn(edit Matcher, Call),
) -> Run {
  var left = [text_of(feeds[0]), text_of(feeds[1])], lines_read = [0, 0], run = Run {}
  ledger_share = if cut.is_level { 5 } else { 1 + rng.below(9) }
  while left.any(text => not text.is_empty()) {
    feed: Feed = if rng.below(10) < ledger_share { :ledger } else { :processor }
    edit text = left[Int(feed)]
    unread = feeds[Int(feed)][lines_read[Int(feed)]..]
    size = match cut {
      :anywhere => min(rng.below(200), text.size)
      :every_few_lines => text_of(unread.first_items(1 + rng.below(4))).size
      :every_line => text_of(unread.first_items(1)).size
    }

    report = matcher.push(feed, text[..size], end)
    lines = unread[..text[..size].count("\n")]
    lines_read[Int(feed)] += lines.size
    text = copy text[size..]

    call = Call { feed, lines, lines_read, report }
    watch(edit matcher, call)
    run.add(call)
  }

  run
}

fn Run.add(edit self, take call: Call) {
  report = call.report
  if @calls.last()?.report.pause == call.feed {
    @held_up += report.verdicts.size + report.follow_ups.size
  }

  @verdicts += report.verdicts
  @follow_ups += report.follow_ups
  @notices += report.notices
  @calls.push(call)
}

pub fn stream_world(edit rng: Rng, world: World, disorder: Duration, cut: Cut = :anywhere) -> Run {
  var matcher = Matcher.new(world.settings)
  feeds = draw_feeds(edit rng, world, disorder)
  stream(edit rng, edit matcher, feeds, cut)
}

// The records that have had a verdict, or caused a follow-up.
pub fn records_in(verdicts: [Verdict], follow_ups: [FollowUp]) -> List<Record> {
  verdicts.filter_map(verdict => verdict.payment)
    + verdicts.flat_map(verdict => verdict.confirmations)
    + follow_ups.map(follow_up => follow_up.cause)
}

// The record that a verdict is about, which is its payment if it has one.
pub fn subject(verdict: Verdict) -> Record { verdict.payment else verdict.confirmations[0] }
