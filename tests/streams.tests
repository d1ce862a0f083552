// Streams small, crowded worlds through the matcher, with every kind of stall, cut and repeat.

import json
import random { Rng }
import /core/record { Feed, Record }
import /core/samples { at, summary }
import /core/settings { Settings }
import /core/verdict { Outcome, Verdict }
import /matcher { Matcher, Notice }
import ./model { World }

const end = at(1_000)

// There are few values of each field, so that records often collide.
fn draw_records(edit rng: Rng, feed: Feed, seconds: Int) -> List<Record> {
  references: List<Text?> = [none, none, "A", "A", "B"]
  terminals: List<Text?> = [none, "T", "T", "T", "U"]
  List.filled_by(rng.below(14), number => Record {
    id: "{feed.name}{number}",
    reference: references[rng.below(5)],
    terminal: terminals[rng.below(5)],
    amount: rng.below(2) + if feed is :ledger { 2 } else { 1 },
    fee: if feed is :ledger { 0 } else { rng.below(2) },
    time: at(rng.below(seconds)),
  })
}

fn draw_world(edit rng: Rng) -> World {
  settings = Settings {
    window: rng.below(6) * 1s,
    tolerance: rng.below(4) * 1s,
    lateness: rng.below(4) * 1s,
    memory: rng.below(2) * 100s,
    pause_at: rng.below(5),
  }

  seconds = 5 + rng.below(50)
  World {
    settings,
    payments: draw_records(edit rng, :ledger, seconds),
    confirmations: draw_records(edit rng, :processor, seconds),
  }
}

// Writes a feed that's out of order by up to `disorder`, repeats itself and ends with a heartbeat.
fn draw_feed(edit rng: Rng, records: [Record], disorder: Duration) -> Text {
  var sent = records.map(record => (record.time + rng.below(disorder.seconds() + 1) * 1s, record))
  rng.shuffle(edit sent)
  sent.sort_by(((sent_at, _)) => sent_at)

  var text = ""
  for number, (_, record) in sent {
    text.add(line_of(record))
    if rng.below(3) == 0 { text.add(line_of(sent[rng.below(number + 1)].1)) }
  }

  text + json.object().put("heartbeat", end).finish() + "\n"
}

fn line_of(record: Record) -> Text {
  json.object()
      .put("id", record.id)
      .put("reference", record.reference else "")
      .put("terminal", record.terminal else "")
      .put("amount", record.amount)
      .put("fee", record.fee)
      .put("time", record.time)
      .finish()
    + "\n"
}

data Run {
  verdicts: List<Verdict> = [],
  notices: List<Notice> = [],
  pause: Feed? = none,
  held_up: Int = 0,  // How many verdicts came from reading a feed that was asked to pause.
}

// Pushes both feeds in chunks of any size. One feed may be much faster than the other.
fn stream(edit rng: Rng, world: World, disorder: Duration) -> Run {
  var left = [
    draw_feed(edit rng, world.payments, disorder),
    draw_feed(edit rng, world.confirmations, disorder),
  ]
  var matcher = Matcher.new(world.settings), run = Run {}
  ledger_share = 1 + rng.below(9)
  while left.any(text => not text.is_empty()) {
    feed: Feed = if rng.below(10) < ledger_share { :ledger } else { :processor }
    edit text = left[Int(feed)]
    size = min(rng.below(200), text.size)
    report = matcher.push(feed, text[..size], end)
    text = copy text[size..]
    if run.pause == feed { run.held_up += report.verdicts.size }
    run.pause = report.pause
    run.verdicts += report.verdicts
    run.notices += report.notices
  }

  run
}

fn check_against_model(seed: Int) -> List<Verdict> {
  var rng = random.new(seed)
  world = draw_world(edit rng)
  run = stream(edit rng, world, world.settings.lateness)

  without_rivals = run.verdicts.map(verdict => Verdict { ..verdict, rival: none })
  expect without_rivals.sorted_by(summary) == world.verdicts().sorted_by(summary)
  for verdict in run.verdicts {
    rivals = world.rivals(verdict.payment else continue)
    expect if verdict.rival is some(rival) { rivals.has(rival) } else { rivals.is_empty() }
  }

  expect run.held_up == 0

  // Only a repeat that has been forgotten gets a notice.
  expect run.notices.all(notice => notice.problem is :late and world.settings.memory == 0s)
  run.verdicts
}

test "the verdicts are the model's, however the feeds arrive" (seed: Int) {
  _ = check_against_model(seed)
}

test "the worlds that are drawn reach every outcome, splits and the fallback" {
  set_time_limit(120s)
  verdicts = List.filled_by(3_000, seed => seed).flat_map(seed => check_against_model(seed))
  for outcome in Outcome.all.filter(outcome => outcome is not :undecided) {
    expect verdicts.count(verdict => verdict.outcome == outcome) >= 20
  }

  matches = verdicts.filter(verdict => verdict.outcome is :matched)
  expect matches.count(verdict => verdict.confirmations.size > 1) >= 5
  expect matches.count(verdict => verdict.payment?.reference is none) >= 20
}

test "even if the feeds are wildly out of order, no record is lost or used twice" (seed: Int) {
  var rng = random.new(seed)
  world = draw_world(edit rng)
  run = stream(edit rng, world, 60s)

  used = run.verdicts.filter_map(verdict => verdict.payment)
    + run.verdicts.flat_map(verdict => verdict.confirmations)
  for record in world.payments + world.confirmations {
    uses = used.count(other => other.id == record.id)
    is_late = run.notices.any(notice => notice.line == line_of(record).trim().bytes)
    expect uses == 1 or (uses == 0 and is_late)
  }
}
