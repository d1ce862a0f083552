// Acts out README.md's recipe for a restart, and checks what the host is left with.

import random { Rng }
import /core/record { Feed, Line }
import /core/samples { at, follow_up_summary, json_of, reversal, sample, summary }
import /core/settings { Settings }
import /core/verdict { Verdict }
import /matcher { Matcher }
import ./driver { Run, records_in, stream, subject }
import ./model { Progress, Story, World }
import ./worlds { Feeds, Mode, draw_feeds, draw_world, end }

// Step 1 of README.md's recipe for a restart.
fn restart_point(matcher: Matcher, settings: Settings, read: Feeds, had: Run) -> Moment {
  world = Progress.of(settings, read[0], read[1]).world
  used = records_in(had.verdicts, had.follow_ups)
  undecided = (world.payments + world.confirmations).filter(record => {
    not used.has(record)
      and not had.notices.any(notice => notice.line == json_of(:record(record)).bytes)
  })

  passed =
    Feed.all.map(feed => (matcher.status(feed, end).latest else Moment.epoch()) - settings.lateness)
  (undecided.map(record => record.time) + passed).min() else panic("there are two feeds")
}

// Steps 2 to 4, which bring `second` to where `first` was. Returns the verdicts on the way.
fn catch_up(
  edit rng: Rng,
  edit second: Matcher,
  first: Matcher,
  settings: Settings,
  read: Feeds,
  point: Moment,
) -> List<Verdict> {
  start = point - settings.window * 3 - settings.memory * 2 - settings.tolerance * 9
  var replay = copy read
  for edit lines in replay {
    lines.remove_range(0, lines.find_where(line => line.time() >= start) else lines.size)
  }

  var verdicts = stream(edit rng, edit second, replay).verdicts
  for feed in Feed.all {
    latest = first.status(feed, end).latest else continue
    verdicts += second.heartbeat(feed, latest, end).verdicts
  }

  verdicts
}

// Stops a matcher after so many lines of each feed, and follows README.md's recipe for a restart.
// Returns what the host keeps from both matchers. Heartbeats that came by a call may be missing
// from the replay.
fn restart(
  edit rng: Rng,
  settings: Settings,
  feeds: Feeds,
  lines_read: [Int; 2],
  loses_heartbeats: Bool = false,
) -> Story {
  var first = Matcher.new(settings), second = Matcher.new(settings)
  var read: Feeds = [feeds[0][..lines_read[0]], feeds[1][..lines_read[1]]]
  had = stream(edit rng, edit first, read)
  point = restart_point(first, settings, read, had)

  if loses_heartbeats {
    for edit lines in read { lines.retain(line => line is :record(_)) }
  }

  replayed = catch_up(edit rng, edit second, first, settings, read, point)
  again = stream(edit rng, edit second, [feeds[0][lines_read[0]..], feeds[1][lines_read[1]..]])
  Story {
    verdicts: had.verdicts + (replayed + again.verdicts).filter(verdict => {
      subject(verdict).time >= point
        and not had.verdicts.any(other => subject(other) == subject(verdict))
    }),
    follow_ups: had.follow_ups + again.follow_ups,
  }
}

fn summaries(story: Story) -> List<Text> {
  story.verdicts.map(summary) + story.follow_ups.map(follow_up_summary)
}

test "after a restart by the README's recipe, the verdicts and follow-ups are the model's" (
  seed: Int,
) {
  var rng = random.new(seed)
  world = draw_world(edit rng, each(Mode.all))
  feeds = draw_feeds(edit rng, world, world.settings.lateness)
  lines_read = [rng.below(feeds[0].size + 1), rng.below(feeds[1].size + 1)]
  kept = restart(edit rng, world.settings, feeds, lines_read, loses_heartbeats: each(false, true))

  without_rivals = kept.verdicts.map(verdict => Verdict { ..verdict, rival: none })
  expect without_rivals.sorted_by(summary) == world.story().verdicts.sorted_by(summary)
  expect kept.follow_ups == world.story().follow_ups
}

// Draws feeds that keep to the lateness, but for the reversals of what a payment ever holds. Those
// come at any time after their confirmations, while both that and the payment are remembered.
fn draw_feeds_with_late_reversals(edit rng: Rng, world: World) -> Feeds {
  settings = world.settings
  story = world.story()
  holdings = story.verdicts.filter_map(verdict => (try verdict.payment, verdict.confirmations))
    + story.follow_ups.map(follow_up => (follow_up.payment, follow_up.confirmations))

  var feeds = draw_feeds(edit rng, world, settings.lateness)
  edit lines = feeds[1]
  for record in world.confirmations {
    part = world.confirmations.first_where(other => other.id == record.reverses) else continue
    (payment, _) = holdings.first_where(((_, parts)) => parts.has(part)) else continue
    limit = min(payment.time, part.time) + settings.retention() + settings.lateness
    at_first =
      max(lines.find(:record(part)) else continue, lines.find(:record(record)) else continue)
    at_last = lines.find_where(line => line.time() > limit) else continue
    if at_last <= at_first { continue }

    to = at_first + 1 + rng.below(at_last - at_first)
    lines = lines[..to].filter(line => line != :record(record)) + [:record(record)] + lines[to..]
  }

  feeds
}

test "after a restart, every payment ends as the model says, even if reversals come late" (
  seed: Int,
) {
  var rng = random.new(seed)
  world = draw_world(edit rng, each(Mode.all))
  feeds = draw_feeds_with_late_reversals(edit rng, world)
  lines_read = [rng.below(feeds[0].size + 1), rng.below(feeds[1].size + 1)]
  kept = restart(edit rng, world.settings, feeds, lines_read, loses_heartbeats: each(false, true))

  story = world.story()
  for payment in world.payments { expect kept.last_word(payment) == story.last_word(payment) }
  expect kept.follow_ups.size == story.follow_ups.size
}

test "once a replay has caught up, every payment stands as it did" (seed: Int) {
  var rng = random.new(seed)
  world = draw_world(edit rng, each(Mode.all))
  settings = world.settings
  var read = if each(false, true) {
    draw_feeds_with_late_reversals(edit rng, world)
  } else {
    draw_feeds(edit rng, world, settings.lateness)
  }

  for edit lines in read { lines.truncate(rng.below(lines.size + 1)) }

  var first = Matcher.new(settings), second = Matcher.new(settings)
  had = stream(edit rng, edit first, read)
  point = restart_point(first, settings, read, had)
  _ = catch_up(edit rng, edit second, first, settings, read, point)

  for payment in world.payments {
    (before, after) = (first.lookup(payment.id), second.lookup(payment.id))
    expect after?.outcome == before?.outcome and after?.confirmations == before?.confirmations
  }
}

test "a restart raises no false alarm for an old payment that the ledger repeats" {
  var rng = random.new(0)
  payment: Line = :record(sample("p", -9_000, reference: "A"))
  feeds: Feeds = [
    [payment, :record(sample("q", 0, reference: "B")), payment, :heartbeat(end)],
    [:record(sample("c", -9_000, reference: "A")), :heartbeat(at(0)), :heartbeat(end)],
  ]
  expect summaries(restart(edit rng, Settings {}, feeds, [2, 2]))
    == ["matched p c", "unconfirmed q"]
}

test "a restart loses no payment that a stalled ledger hadn't sent yet" {
  var rng = random.new(0)
  feeds: Feeds = [
    [:heartbeat(at(-9_000)), :record(sample("p", -8_000, reference: "A")), :heartbeat(end)],
    [:record(sample("c", 0, reference: "B")), :heartbeat(end)],
  ]
  expect summaries(restart(edit rng, Settings {}, feeds, [1, 1])) == ["unconfirmed p", "orphan c"]
}

test "after a restart, a late confirmation still doesn't settle someone else's payment" {
  var rng = random.new(0)
  feeds: Feeds = [
    [
      :record(sample("p", -3_000, reference: "A")),
      :record(sample("q", 0, terminal: "T")),
      :heartbeat(end),
    ],
    [:record(sample("c", 0, reference: "A", terminal: "T")), :heartbeat(end)],
  ]
  expect summaries(restart(edit rng, Settings {}, feeds, [2, 1]))
    == ["unconfirmed p", "unconfirmed q", "p c: unconfirmed → matched [c]"]
}

test "a replay that begins at a misdated record raises no false alarm, with heartbeats only" {
  var rng = random.new(0)
  feeds: Feeds = [
    [
      :record(sample("p", -7_000, reference: "A")),
      :record(sample("q", -4_000, reference: "B")),
      :heartbeat(end),
    ],
    [
      :record(sample("c", -3_400, reference: "A")),
      :heartbeat(at(-4_000)),
      :record(sample("d", -3_995, reference: "B")),
      :heartbeat(end),
    ],
  ]
  settings = Settings { processor_heartbeats_only: true }
  kept = restart(edit rng, settings, feeds, [2, 2], loses_heartbeats: each(false, true))
  expect summaries(kept) == ["unconfirmed p", "matched q d", "p c: unconfirmed → matched [c]"]
}

test "a replay goes back far enough to know who holds the confirmation that a reversal names" {
  var rng = random.new(0)
  feeds: Feeds = [
    [
      :record(sample("p", -7_860, reference: "A")),
      :record(sample("q", -3_900, terminal: "T")),
      :heartbeat(at(100)),
      :heartbeat(end),
    ],
    [
      :record(sample("c", -3_960, reference: "A", terminal: "T")),
      :record(reversal("r", 0, "c")),
      :heartbeat(at(100)),
      :heartbeat(end),
    ],
  ]
  expect summaries(restart(edit rng, Settings {}, feeds, [3, 3]))
    == ["unconfirmed p", "unconfirmed q", "orphan r", "p c: unconfirmed → matched [c]"]
}

test "after a restart, a follow-up carries on from the last one, which isn't given again" {
  var rng = random.new(0)
  feeds: Feeds = [
    [:record(sample("p", -3_000, reference: "A")), :heartbeat(at(100)), :heartbeat(end)],
    [
      :record(sample("c", -1_000, 600, reference: "A")),
      :record(sample("d", 0, 400, reference: "A")),
      :heartbeat(end),
    ],
  ]
  expect summaries(restart(edit rng, Settings {}, feeds, [each(0..=3), each(0..=3)]))
    == ["unconfirmed p", "p c: unconfirmed → short [c]", "p d: short → matched [c, d]"]
}

test "a reversal that comes late after a restart is kept, though it's dated before the point" {
  var rng = random.new(each(0..20))
  feeds: Feeds = [
    [:record(sample("p", -3_000, reference: "A")), :heartbeat(at(0)), :heartbeat(end)],
    [
      :record(sample("c", -2_995, reference: "A")),
      :record(sample("d", -2_000, reference: "A")),
      :heartbeat(at(0)),
      :record(reversal("r", -2_900, "c")),
      :heartbeat(end),
    ],
  ]
  expect summaries(restart(edit rng, Settings {}, feeds, [2, 3]))
    == ["matched p c", "p d: matched → ambiguous [c, d]", "p r: ambiguous → matched [d]"]
}

test "a replay goes back far enough that a late reversal follows up no wrong payment" {
  var rng = random.new(0)
  feeds: Feeds = [
    [
      :record(sample("p", -8_490, reference: "A")),
      :record(sample("q", -4_530, terminal: "T")),
      :heartbeat(at(0)),
    ],
    [
      :record(sample("c", -4_590, reference: "A", terminal: "T")),
      :heartbeat(at(0)),
      :record(reversal("r", -4_000, "c")),
    ],
  ]
  expect summaries(restart(edit rng, Settings {}, feeds, [3, 2]))
    == ["unconfirmed p", "unconfirmed q", "p c: unconfirmed → matched [c]"]
}
