// Streams small, crowded worlds through the matcher, with every kind of stall, cut and repeat.

import random { Rng }
import /core/record { Feed, Line, Record }
import /core/samples { at, follow_up_summary, json_of, reversal, sample, summary, text_of }
import /core/settings { Settings }
import /core/verdict { FollowUp, Outcome, PaymentStatus, Verdict }
import /matcher { Matcher, Notice, Report }
import ./model { Progress, Story, World }

const end = at(1_000)

// There are few values of each field, so that records often collide.
fn draw_records(edit rng: Rng, feed: Feed, seconds: Int) -> List<Record> {
  references: List<Text?> = [none, none, "A", "A", "B"]
  terminals: List<Text?> = [none, "T", "T", "T", "U"]
  List.filled_by(rng.below(14), number => Record {
    id: "{feed.name}{number}",
    reference: references[rng.below(5)],
    terminal: terminals[rng.below(5)],
    amount: rng.below(2) + if feed is :ledger { 2 } else { 1 },
    fee: if feed is :ledger { 0 } else { rng.below(2) },
    time: at(rng.below(seconds)),
  })
}

// Most name a confirmation, and are dated a little before it, or soon after. In a tie, their ids
// come first.
fn draw_reversals(edit rng: Rng, confirmations: [Record]) -> List<Record> {
  List.filled_by(rng.below(6), number => {
    named = confirmations.get(rng.below(confirmations.size + 1)) else sample("cancel0", 0)
    seconds = (named.time - at(0)).seconds() + rng.below([6, 23][rng.below(2)]) - 4
    reversal("cancel{number}", seconds, named.id)
  })
}

// Which feeds are set to heartbeats only.
type Mode = neither | ledger | processor | both

fn draw_world(edit rng: Rng, mode: Mode) -> World {
  settings = Settings {
    window: rng.below(6) * 1s,
    tolerance: rng.below(4) * 1s,
    lateness: rng.below(4) * 1s,
    memory: [0s, 4s, 100s][rng.below(3)],
    pause_at: rng.below(5),
    ledger_heartbeats_only: mode is :ledger | :both,
    processor_heartbeats_only: mode is :processor | :both,
  }

  seconds = 5 + rng.below(50)
  payments = draw_records(edit rng, :ledger, seconds)
  confirmations = draw_records(edit rng, :processor, seconds)
  World {
    settings,
    payments,
    confirmations: confirmations + draw_reversals(edit rng, confirmations),
  }
}

// The same, with one more payment, which has about as many confirmations and reversals as it may
// have follow-ups.
fn draw_stuck_world(edit rng: Rng, mode: Mode) -> World {
  var world = draw_world(edit rng, mode)
  world.settings.memory = 100s
  world.payments.push(sample("stuck", 0, reference: "S"))
  for number in 0..70 + rng.below(40) {
    seconds = rng.below(50)
    world.confirmations.push(sample("stuck{number}", seconds, 10, reference: "S"))
    if rng.below(3) == 0 {
      world.confirmations.push(
        reversal("free{number}", seconds + rng.below(9) - 2, "stuck{number}")
      )
    }
  }

  world
}

// Draws a feed that's out of order by up to `disorder`, repeats itself and ends with a heartbeat.
// If it's set to heartbeats only, it has more of those, and some records are dated far ahead.
fn draw_feed(
  edit rng: Rng,
  records: [Record],
  disorder: Duration,
  heartbeats_only: Bool,
) -> List<Line> {
  var sent = records.map(record => {
    misdating = if heartbeats_only and rng.below(4) == 0 { rng.below(60) * 1s } else { 0s }
    (record.time - misdating + rng.below(disorder.seconds() + 1) * 1s, record)
  })

  rng.shuffle(edit sent)
  sent.sort_by(((sent_at, _)) => sent_at)

  var lines = List<Line>()
  for number, (sent_at, record) in sent {
    lines.push(:record(record))
    if rng.below(3) == 0 { lines.push(:record(sent[rng.below(number + 1)].1)) }
    if heartbeats_only and rng.below(3) == 0 { lines.push(:heartbeat(sent_at)) }
  }

  lines + [:heartbeat(end)]
}

// The ledger's lines, and then the processor's.
type Feeds = [List<Line>; 2]

fn draw_feeds(edit rng: Rng, world: World, disorder: Duration) -> Feeds {
  [
    draw_feed(edit rng, world.payments, disorder, world.settings.ledger_heartbeats_only),
    draw_feed(edit rng, world.confirmations, disorder, world.settings.processor_heartbeats_only),
  ]
}

// A call of `push`, and how many whole lines of each feed had been pushed by the end of it.
data Call { lines_read: [Int; 2], report: Report }

data Run {
  calls: List<Call> = [],
  verdicts: List<Verdict> = [],
  follow_ups: List<FollowUp> = [],
  notices: List<Notice> = [],
  held_up: Int = 0,  // How many of the first two came from reading a feed that was asked to pause.
}

// Pushes both feeds in chunks of any size. One feed may be much faster than the other.
fn stream(edit rng: Rng, edit matcher: Matcher, feeds: Feeds) -> Run {
  var left = [text_of(feeds[0]), text_of(feeds[1])], lines_read = [0, 0], run = Run {}
  ledger_share = 1 + rng.below(9)
  while left.any(text => not text.is_empty()) {
    feed: Feed = if rng.below(10) < ledger_share { :ledger } else { :processor }
    edit text = left[Int(feed)]
    size = min(rng.below(200), text.size)
    report = matcher.push(feed, text[..size], end)
    lines_read[Int(feed)] += text[..size].count("\n")
    text = copy text[size..]
    if run.calls.last()?.report.pause == feed {
      run.held_up += report.verdicts.size + report.follow_ups.size
    }

    run.verdicts += report.verdicts
    run.follow_ups += report.follow_ups
    run.notices += report.notices
    run.calls.push(Call { lines_read, report })
  }

  run
}

fn stream_world(edit rng: Rng, world: World, disorder: Duration) -> Run {
  var matcher = Matcher.new(world.settings)
  feeds = draw_feeds(edit rng, world, disorder)
  stream(edit rng, edit matcher, feeds)
}

// The records that have had a verdict, or caused a follow-up.
fn records_in(verdicts: [Verdict], follow_ups: [FollowUp]) -> List<Record> {
  verdicts.filter_map(verdict => verdict.payment)
    + verdicts.flat_map(verdict => verdict.confirmations)
    + follow_ups.map(follow_up => follow_up.cause)
}

fn check_against_model(seed: Int, mode: Mode, is_stuck: Bool = false) -> Story {
  var rng = random.new(seed)
  world = if is_stuck { draw_stuck_world(edit rng, mode) } else { draw_world(edit rng, mode) }
  run = stream_world(edit rng, world, world.settings.lateness)

  story = world.story()
  without_rivals = run.verdicts.map(verdict => Verdict { ..verdict, rival: none })
  expect without_rivals.sorted_by(summary) == story.verdicts.sorted_by(summary)
  expect run.follow_ups == story.follow_ups
  for verdict in run.verdicts {
    rivals = world.rivals(verdict.payment else continue)
    expect if verdict.rival is some(rival) { rivals.has(rival) } else { rivals.is_empty() }
  }

  expect run.held_up == 0

  // Only a repeat that has been forgotten gets a notice.
  expect run.notices.all(notice => notice.problem is :late and world.settings.memory < 100s)
  story
}

test "the verdicts and follow-ups are the model's, however the feeds arrive" (seed: Int) {
  _ = check_against_model(seed, each(Mode.all))
}

test "so they are with a stuck reference, on both sides of the limit on follow-ups" {
  set_time_limit(120s)
  counts = List.filled_by(60, seed => {
    story = check_against_model(seed, Mode.all[seed % 4], is_stuck: true)
    story.follow_ups.count(follow_up => follow_up.payment.id == "stuck")
  })

  expect counts.count(count => count == 100) >= 10 and counts.count(count => count < 100) >= 10
}

test "the worlds that are drawn reach every outcome, splits and the fallback" {
  set_time_limit(120s)
  mode = each(Mode.all)
  stories = List.filled_by(3_000, seed => check_against_model(seed, mode))
  verdicts = stories.flat_map(story => story.verdicts)
  for outcome in Outcome.all.filter(outcome => outcome is not :undecided) {
    expect verdicts.count(verdict => verdict.outcome == outcome) >= 20
  }

  matches = verdicts.filter(verdict => verdict.outcome is :matched)
  expect matches.count(verdict => verdict.confirmations.size > 1) >= 5
  expect matches.count(verdict => verdict.payment?.reference is none) >= 20

  follow_ups = stories.flat_map(story => story.follow_ups)
  for outcome in Outcome.all.filter(outcome => outcome is not :undecided | :orphan) {
    expect follow_ups.count(follow_up => follow_up.was == outcome) >= 20
    expect follow_ups.count(follow_up => follow_up.outcome == outcome) >= 20
  }

  reversals = follow_ups.count(follow_up => follow_up.cause.reverses is not none)
  expect reversals >= 200 and follow_ups.size - reversals >= 200
}

test "in the end, no payment holds a confirmation that was reversed in time" (seed: Int) {
  var rng = random.new(seed)
  world = draw_world(edit rng, each(Mode.all))
  settings = world.settings
  run = stream_world(edit rng, world, settings.lateness)

  story = Story { verdicts: run.verdicts, follow_ups: run.follow_ups }
  for payment in world.payments {
    last = payment.time + settings.window + settings.memory
    for part in story.last_word(payment).1 {
      expect not world.confirmations.any(other => {
        other.reverses == part.id and part.time - settings.tolerance <= other.time <= last
      })
    }
  }
}

test "even out of order, a confirmation is held by one payment, once, until it's taken back" (
  seed: Int,
) {
  var rng = random.new(seed)
  world = draw_world(edit rng, each(Mode.all))
  run = stream_world(edit rng, world, each(world.settings.lateness, 60s))

  var holders = Map<Text, Record>(), taken_back = Set<Text>()
  for verdict in run.verdicts {
    payment = verdict.payment else continue
    for part in verdict.confirmations { holders[part.id] = payment }
  }

  for follow_up in run.follow_ups {
    if follow_up.cause.reverses is some(id) { expect taken_back.add(id) }
    for part in follow_up.confirmations {
      expect holders.get_or_insert(part.id, follow_up.payment) == follow_up.payment
      expect follow_up.confirmations.count(other => other.id == part.id) == 1
      expect not taken_back.has(part.id)
    }

    total = follow_up.confirmations.sum(part => part.amount + part.fee)
    expect follow_up.outcome is not :matched or total == follow_up.payment.amount
  }
}

test "even if the feeds are wildly out of order, no record is lost or used twice" (seed: Int) {
  var rng = random.new(seed)
  world = draw_world(edit rng, each(Mode.all))
  run = stream_world(edit rng, world, 60s)

  used = records_in(run.verdicts, run.follow_ups)
  for record in world.payments + world.confirmations {
    uses = used.count(other => other.id == record.id)
    is_late = run.notices.any(notice => notice.line == json_of(:record(record)).bytes)
    expect uses == 1 or (uses == 0 and is_late)
  }
}

// The record that a verdict is about, which is its payment if it has one.
fn subject(verdict: Verdict) -> Record { verdict.payment else verdict.confirmations[0] }

fn subject_ids(verdicts: [Verdict]) -> List<Text> {
  verdicts.map(verdict => subject(verdict).id).sorted()
}

test "each verdict, follow-up and pause comes at the very call that the model says" (seed: Int) {
  var rng = random.new(seed)
  world = draw_world(edit rng, each(Mode.all))
  feeds = draw_feeds(edit rng, world, world.settings.lateness)
  var matcher = Matcher.new(world.settings)
  run = stream(edit rng, edit matcher, feeds)

  var expected = world.story(), past_deadline = Set<Text>()
  for call in run.calls {
    progress =
      Progress.of(world.settings, feeds[0][..call.lines_read[0]], feeds[1][..call.lines_read[1]])

    // A payment is looked at once for an early alarm, as soon as it's known to be past its
    // deadline.
    arrivals = progress.past_deadline().filter(payment => not past_deadline.has(payment.id))
    past_deadline.extend(arrivals.map(payment => payment.id))
    alarms = arrivals.filter(payment => progress.world.outcome(payment) is :unconfirmed)

    due = expected.verdicts.filter(verdict => {
      progress.is_final(verdict) or alarms.any(payment => verdict.payment == payment)
    })

    expect subject_ids(call.report.verdicts) == subject_ids(due)
    expected.verdicts.retain(verdict => not due.has(verdict))
    expect call.report.follow_ups == expected.follow_ups.filter(next => progress.is_due(next))
    expected.follow_ups.retain(next => not progress.is_due(next))
    expect call.report.pause == progress.feed_to_pause(expected)
  }

  expect expected.verdicts == [] and expected.follow_ups == []
}

test "wherever the host finishes, each record has one verdict or follow-up, or a notice" (
  seed: Int,
) {
  var rng = random.new(seed)
  world = draw_world(edit rng, each(Mode.all))
  var feeds = draw_feeds(edit rng, world, each(world.settings.lateness, 60s))
  for edit lines in feeds { lines.truncate(rng.below(lines.size + 1)) }
  var matcher = Matcher.new(world.settings)
  run = stream(edit rng, edit matcher, feeds)
  last = matcher.finish()
  expect last.verdicts.all(verdict => verdict.outcome is :undecided)
  expect last.follow_ups == []

  used = records_in(run.verdicts + last.verdicts, run.follow_ups)
  read = Progress.of(world.settings, feeds[0], feeds[1]).world
  expect used.all(record => read.payments.has(record) or read.confirmations.has(record))
  for record in read.payments + read.confirmations {
    uses = used.count(other => other == record)
    is_late = run.notices.any(notice => notice.line == json_of(:record(record)).bytes)
    expect uses == 1 or (uses == 0 and is_late)
  }
}

// Pushes a few lines at a time, far out of order, and checks each call's notices, orphans and
// follow-ups. Returns how many late reversals were taken in.
fn check_late_lines(seed: Int, mode: Mode, is_stuck: Bool = false) -> Int {
  var rng = random.new(seed)
  world = if is_stuck { draw_stuck_world(edit rng, mode) } else { draw_world(edit rng, mode) }
  var left = draw_feeds(edit rng, world, 60s), taken: Feeds = [[], []]
  var matcher = Matcher.new(world.settings), given = Story {}, late_reversals = 0
  while left.any(lines => not lines.is_empty()) {
    feed: Feed = if rng.below(2) == 0 { :ledger } else { :processor }
    chunk = copy left[Int(feed)].first_items(1 + rng.below(4))
    left[Int(feed)].remove_range(0, chunk.size)

    var before = Progress.of(world.settings, taken[0], taken[1]), promised = copy given
    var late = List<List<u8>>()
    for line in chunk {
      if line is :record(record) and not before.take_in(edit promised, feed, record) {
        late.push(copy json_of(:record(record)).bytes)
      } else {
        taken[Int(feed)].push(line)
      }
    }

    late_reversals += promised.follow_ups.size - given.follow_ups.size
    report = matcher.push(feed, text_of(chunk), end)
    expect report.notices.map(notice => notice.line) == late
    expect report.notices.all(notice => notice.problem is :late)

    after = Progress.of(world.settings, taken[0], taken[1])
    for verdict in report.verdicts {
      if verdict.payment is not none { given.add_verdict(after.world, verdict) }
    }

    (verdict_count, follow_up_count) = (given.verdicts.size, given.follow_ups.size)
    after.world.add_leftovers(edit given, after.leftovers(given))
    expect report.follow_ups == given.follow_ups[follow_up_count..]
    expect report.verdicts.filter(verdict => verdict.payment is none)
      == given.verdicts[verdict_count..]
  }

  late_reversals
}

test "far out of order, what's late and what's followed up is the model's, at each call" (
  seed: Int,
) {
  _ = check_late_lines(seed, each(Mode.all))
}

test "those feeds reach late reversals, with a stuck reference and without" {
  set_time_limit(120s)
  (seeds, is_stuck) = each((3_000, false), (40, true))
  expect List.filled_by(seeds, seed => check_late_lines(seed, Mode.all[seed % 4], is_stuck)).sum()
    >= 40
}

// Pushes a line at a time, and looks up every record's id after each. Returns what was found.
fn check_lookups(
  seed: Int,
  mode: Mode,
  is_disordered: Bool,
  is_stuck: Bool = false,
) -> List<PaymentStatus> {
  var rng = random.new(seed)
  world = if is_stuck { draw_stuck_world(edit rng, mode) } else { draw_world(edit rng, mode) }
  var left = draw_feeds(edit rng, world, if is_disordered { 60s } else { world.settings.lateness })
  var matcher = Matcher.new(world.settings), taken: Feeds = [[], []]
  var given = Story {}, found = List<PaymentStatus>()
  ledger_share = 1 + rng.below(9)
  while left.any(lines => not lines.is_empty()) {
    feed: Feed = if rng.below(10) < ledger_share { :ledger } else { :processor }
    if left[Int(feed)].is_empty() { continue }
    line = left[Int(feed)].remove(0)
    report = matcher.push(feed, text_of([line]), end)
    if report.notices.is_empty() { taken[Int(feed)].push(line) }

    progress = Progress.of(world.settings, taken[0], taken[1])
    for verdict in report.verdicts { given.add_verdict(progress.world, verdict) }
    given.follow_ups += report.follow_ups
    for record in world.payments + world.confirmations {
      status = matcher.lookup(record.id)
      if progress.world.payments.has(record) and is_remembered(edit matcher, record) {
        expect status == progress.status(given, record)
      } else {
        expect status is none
      }

      if status is some(known) { found.push(known) }
    }
  }

  found
}

// A payment's id is remembered for as long as another use of it is a conflict. After that it's
// late.
fn is_remembered(edit matcher: Matcher, payment: Record) -> Bool {
  report = matcher.push(:ledger, text_of([:record(Record { ..payment, amount: 99 })]), end)
  report.notices[0].problem is :conflict
}

test "after every line, each lookup is the model's, even out of order" (seed: Int) {
  _ = check_lookups(seed, each(Mode.all), is_disordered: each(false, true))
}

test "so it is with a stuck reference, which reaches the limit on follow-ups" {
  set_time_limit(120s)
  _ = check_lookups(each(0..8), :neither, is_disordered: each(false, true), is_stuck: true)
}

test "those lookups reach every outcome that they can, before a verdict and after it" {
  set_time_limit(120s)
  found = List
    .filled_by(400, seed => seed)
    .flat_map(seed => check_lookups(seed, Mode.all[seed % 4], is_disordered: seed % 3 == 0))
  for outcome in Outcome.all {
    with_outcome = found.filter(status => status.outcome == outcome)
    expect with_outcome.any(status => status.is_provisional) == (outcome is not :orphan)
    expect with_outcome.any(status => not status.is_provisional)
      == (outcome is not :orphan | :undecided)
  }
}

// Step 1 of README.md's recipe for a restart.
fn restart_point(matcher: Matcher, settings: Settings, read: Feeds, had: Run) -> Moment {
  world = Progress.of(settings, read[0], read[1]).world
  used = records_in(had.verdicts, had.follow_ups)
  undecided = (world.payments + world.confirmations).filter(record => {
    not used.has(record)
      and not had.notices.any(notice => notice.line == json_of(:record(record)).bytes)
  })

  passed =
    Feed.all.map(feed => (matcher.status(feed, end).latest else Moment.epoch()) - settings.lateness)
  (undecided.map(record => record.time) + passed).min() else panic("there are two feeds")
}

// Steps 2 to 4, which bring `second` to where `first` was. Returns the verdicts on the way.
fn catch_up(
  edit rng: Rng,
  edit second: Matcher,
  first: Matcher,
  settings: Settings,
  read: Feeds,
  point: Moment,
) -> List<Verdict> {
  start = point - settings.window * 3 - settings.memory * 2 - settings.tolerance * 9
  var replay = copy read
  for edit lines in replay {
    lines.remove_range(0, lines.find_where(line => line.time() >= start) else lines.size)
  }

  var verdicts = stream(edit rng, edit second, replay).verdicts
  for feed in Feed.all {
    latest = first.status(feed, end).latest else continue
    verdicts += second.heartbeat(feed, latest, end).verdicts
  }

  verdicts
}

// Stops a matcher after so many lines of each feed, and follows README.md's recipe for a restart.
// Returns what the host keeps from both matchers. Heartbeats that came by a call may be missing
// from the replay.
fn restart(
  edit rng: Rng,
  settings: Settings,
  feeds: Feeds,
  lines_read: [Int; 2],
  loses_heartbeats: Bool = false,
) -> Story {
  var first = Matcher.new(settings), second = Matcher.new(settings)
  var read: Feeds = [feeds[0][..lines_read[0]], feeds[1][..lines_read[1]]]
  had = stream(edit rng, edit first, read)
  point = restart_point(first, settings, read, had)

  if loses_heartbeats {
    for edit lines in read { lines.retain(line => line is :record(_)) }
  }

  replayed = catch_up(edit rng, edit second, first, settings, read, point)
  again = stream(edit rng, edit second, [feeds[0][lines_read[0]..], feeds[1][lines_read[1]..]])
  Story {
    verdicts: had.verdicts + (replayed + again.verdicts).filter(verdict => {
      subject(verdict).time >= point
        and not had.verdicts.any(other => subject(other) == subject(verdict))
    }),
    follow_ups: had.follow_ups + again.follow_ups,
  }
}

fn summaries(story: Story) -> List<Text> {
  story.verdicts.map(summary) + story.follow_ups.map(follow_up_summary)
}

test "after a restart by the README's recipe, the verdicts and follow-ups are the model's" (
  seed: Int,
) {
  var rng = random.new(seed)
  world = draw_world(edit rng, each(Mode.all))
  feeds = draw_feeds(edit rng, world, world.settings.lateness)
  lines_read = [rng.below(feeds[0].size + 1), rng.below(feeds[1].size + 1)]
  kept = restart(edit rng, world.settings, feeds, lines_read, loses_heartbeats: each(false, true))

  without_rivals = kept.verdicts.map(verdict => Verdict { ..verdict, rival: none })
  expect without_rivals.sorted_by(summary) == world.story().verdicts.sorted_by(summary)
  expect kept.follow_ups == world.story().follow_ups
}

// Draws feeds that keep to the lateness, but for the reversals of what a payment ever holds. Those
// come at any time after their confirmations, while both that and the payment are remembered.
fn draw_feeds_with_late_reversals(edit rng: Rng, world: World) -> Feeds {
  settings = world.settings
  story = world.story()
  holdings = story.verdicts.filter_map(verdict => (try verdict.payment, verdict.confirmations))
    + story.follow_ups.map(follow_up => (follow_up.payment, follow_up.confirmations))

  var feeds = draw_feeds(edit rng, world, settings.lateness)
  edit lines = feeds[1]
  for record in world.confirmations {
    part = world.confirmations.first_where(other => other.id == record.reverses) else continue
    (payment, _) = holdings.first_where(((_, parts)) => parts.has(part)) else continue
    limit = min(payment.time, part.time) + settings.retention() + settings.lateness
    at_first =
      max(lines.find(:record(part)) else continue, lines.find(:record(record)) else continue)
    at_last = lines.find_where(line => line.time() > limit) else continue
    if at_last <= at_first { continue }

    to = at_first + 1 + rng.below(at_last - at_first)
    lines = lines[..to].filter(line => line != :record(record)) + [:record(record)] + lines[to..]
  }

  feeds
}

test "after a restart, every payment ends as the model says, even if reversals come late" (
  seed: Int,
) {
  var rng = random.new(seed)
  world = draw_world(edit rng, each(Mode.all))
  feeds = draw_feeds_with_late_reversals(edit rng, world)
  lines_read = [rng.below(feeds[0].size + 1), rng.below(feeds[1].size + 1)]
  kept = restart(edit rng, world.settings, feeds, lines_read, loses_heartbeats: each(false, true))

  story = world.story()
  for payment in world.payments { expect kept.last_word(payment) == story.last_word(payment) }
  expect kept.follow_ups.size == story.follow_ups.size
}

test "once a replay has caught up, every payment stands as it did" (seed: Int) {
  var rng = random.new(seed)
  world = draw_world(edit rng, each(Mode.all))
  settings = world.settings
  var read = if each(false, true) {
    draw_feeds_with_late_reversals(edit rng, world)
  } else {
    draw_feeds(edit rng, world, settings.lateness)
  }

  for edit lines in read { lines.truncate(rng.below(lines.size + 1)) }

  var first = Matcher.new(settings), second = Matcher.new(settings)
  had = stream(edit rng, edit first, read)
  point = restart_point(first, settings, read, had)
  _ = catch_up(edit rng, edit second, first, settings, read, point)

  for payment in world.payments {
    (before, after) = (first.lookup(payment.id), second.lookup(payment.id))
    expect after?.outcome == before?.outcome and after?.confirmations == before?.confirmations
  }
}

test "a restart raises no false alarm for an old payment that the ledger repeats" {
  var rng = random.new(0)
  payment: Line = :record(sample("p", -9_000, reference: "A"))
  feeds: Feeds = [
    [payment, :record(sample("q", 0, reference: "B")), payment, :heartbeat(end)],
    [:record(sample("c", -9_000, reference: "A")), :heartbeat(at(0)), :heartbeat(end)],
  ]
  expect summaries(restart(edit rng, Settings {}, feeds, [2, 2]))
    == ["matched p c", "unconfirmed q"]
}

test "a restart loses no payment that a stalled ledger hadn't sent yet" {
  var rng = random.new(0)
  feeds: Feeds = [
    [:heartbeat(at(-9_000)), :record(sample("p", -8_000, reference: "A")), :heartbeat(end)],
    [:record(sample("c", 0, reference: "B")), :heartbeat(end)],
  ]
  expect summaries(restart(edit rng, Settings {}, feeds, [1, 1])) == ["unconfirmed p", "orphan c"]
}

test "after a restart, a late confirmation still doesn't settle someone else's payment" {
  var rng = random.new(0)
  feeds: Feeds = [
    [
      :record(sample("p", -3_000, reference: "A")),
      :record(sample("q", 0, terminal: "T")),
      :heartbeat(end),
    ],
    [:record(sample("c", 0, reference: "A", terminal: "T")), :heartbeat(end)],
  ]
  expect summaries(restart(edit rng, Settings {}, feeds, [2, 1]))
    == ["unconfirmed p", "unconfirmed q", "p c: unconfirmed → matched [c]"]
}

test "a replay that begins at a misdated record raises no false alarm, with heartbeats only" {
  var rng = random.new(0)
  feeds: Feeds = [
    [
      :record(sample("p", -7_000, reference: "A")),
      :record(sample("q", -4_000, reference: "B")),
      :heartbeat(end),
    ],
    [
      :record(sample("c", -3_400, reference: "A")),
      :heartbeat(at(-4_000)),
      :record(sample("d", -3_995, reference: "B")),
      :heartbeat(end),
    ],
  ]
  settings = Settings { processor_heartbeats_only: true }
  kept = restart(edit rng, settings, feeds, [2, 2], loses_heartbeats: each(false, true))
  expect summaries(kept) == ["unconfirmed p", "matched q d", "p c: unconfirmed → matched [c]"]
}

test "a replay goes back far enough to know who holds the confirmation that a reversal names" {
  var rng = random.new(0)
  feeds: Feeds = [
    [
      :record(sample("p", -7_860, reference: "A")),
      :record(sample("q", -3_900, terminal: "T")),
      :heartbeat(at(100)),
      :heartbeat(end),
    ],
    [
      :record(sample("c", -3_960, reference: "A", terminal: "T")),
      :record(reversal("r", 0, "c")),
      :heartbeat(at(100)),
      :heartbeat(end),
    ],
  ]
  expect summaries(restart(edit rng, Settings {}, feeds, [3, 3]))
    == ["unconfirmed p", "unconfirmed q", "orphan r", "p c: unconfirmed → matched [c]"]
}

test "after a restart, a follow-up carries on from the last one, which isn't given again" {
  var rng = random.new(0)
  feeds: Feeds = [
    [:record(sample("p", -3_000, reference: "A")), :heartbeat(at(100)), :heartbeat(end)],
    [
      :record(sample("c", -1_000, 600, reference: "A")),
      :record(sample("d", 0, 400, reference: "A")),
      :heartbeat(end),
    ],
  ]
  expect summaries(restart(edit rng, Settings {}, feeds, [each(0..=3), each(0..=3)]))
    == ["unconfirmed p", "p c: unconfirmed → short [c]", "p d: short → matched [c, d]"]
}

test "a reversal that comes late after a restart is kept, though it's dated before the point" {
  var rng = random.new(each(0..20))
  feeds: Feeds = [
    [:record(sample("p", -3_000, reference: "A")), :heartbeat(at(0)), :heartbeat(end)],
    [
      :record(sample("c", -2_995, reference: "A")),
      :record(sample("d", -2_000, reference: "A")),
      :heartbeat(at(0)),
      :record(reversal("r", -2_900, "c")),
      :heartbeat(end),
    ],
  ]
  expect summaries(restart(edit rng, Settings {}, feeds, [2, 3]))
    == ["matched p c", "p d: matched → ambiguous [c, d]", "p r: ambiguous → matched [d]"]
}

test "a replay goes back far enough that a late reversal follows up no wrong payment" {
  var rng = random.new(0)
  feeds: Feeds = [
    [
      :record(sample("p", -8_490, reference: "A")),
      :record(sample("q", -4_530, terminal: "T")),
      :heartbeat(at(0)),
    ],
    [
      :record(sample("c", -4_590, reference: "A", terminal: "T")),
      :heartbeat(at(0)),
      :record(reversal("r", -4_000, "c")),
    ],
  ]
  expect summaries(restart(edit rng, Settings {}, feeds, [3, 2]))
    == ["unconfirmed p", "unconfirmed q", "p c: unconfirmed → matched [c]"]
}
