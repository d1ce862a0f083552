// Pushes a pair of feeds through a matcher, with every kind of stall and cut.

import random { Rng }
import /core/record { Feed, Record }
import /core/samples { text_of }
import /core/verdict { FollowUp, Verdict }
import /matcher { Matcher, Notice, Report }
import ./model { World }
import ./worlds { Feeds, draw_feeds, end }

// A call of `push`, and how many whole lines of each feed had been pushed by the end of it.
pub data Call { lines_read: [Int; 2], report: Report }

pub data Run {
  calls: List<Call> = [],
  verdicts: List<Verdict> = [],
  follow_ups: List<FollowUp> = [],
  notices: List<Notice> = [],
  held_up: Int = 0,  // How many of the first two came from reading a feed that was asked to pause.
}

// Pushes both feeds in chunks of any size. One feed may be much faster than the other.
pub fn stream(edit rng: Rng, edit matcher: Matcher, feeds: Feeds) -> Run {
  var left = [text_of(feeds[0]), text_of(feeds[1])], lines_read = [0, 0], run = Run {}
  ledger_share = 1 + rng.below(9)
  while left.any(text => not text.is_empty()) {
    feed: Feed = if rng.below(10) < ledger_share { :ledger } else { :processor }
    edit text = left[Int(feed)]
    size = min(rng.below(200), text.size)
    report = matcher.push(feed, text[..size], end)
    lines_read[Int(feed)] += text[..size].count("\n")
    text = copy text[size..]
    if run.calls.last()?.report.pause == feed {
      run.held_up += report.verdicts.size + report.follow_ups.size
    }

    run.verdicts += report.verdicts
    run.follow_ups += report.follow_ups
    run.notices += report.notices
    run.calls.push(Call { lines_read, report })
  }

  run
}

pub fn stream_world(edit rng: Rng, world: World, disorder: Duration) -> Run {
  var matcher = Matcher.new(world.settings)
  feeds = draw_feeds(edit rng, world, disorder)
  stream(edit rng, edit matcher, feeds)
}

// The records that have had a verdict, or caused a follow-up.
pub fn records_in(verdicts: [Verdict], follow_ups: [FollowUp]) -> List<Record> {
  verdicts.filter_map(verdict => verdict.payment)
    + verdicts.flat_map(verdict => verdict.confirmations)
    + follow_ups.map(follow_up => follow_up.cause)
}

// The record that a verdict is about, which is its payment if it has one.
pub fn subject(verdict: Verdict) -> Record { verdict.payment else verdict.confirmations[0] }
