// Checks the reports that drawn worlds give, against the model and the rules that must always hold.

import random
import /core/record { Record }
import /core/samples { json_of, summary }
import /core/verdict { Outcome, Verdict }
import /matcher { Matcher }
import ./driver { records_in, stream, stream_world, subject }
import ./model { Progress, Story }
import ./worlds { Mode, draw_feeds, draw_world }

fn check_against_model(seed: Int, mode: Mode, is_stuck: Bool = false) -> Story {
  var rng = random.new(seed)
  world = draw_world(edit rng, mode, is_stuck)
  run = stream_world(edit rng, world, world.settings.lateness)

  story = world.story()
  without_rivals = run.verdicts.map(verdict => Verdict { ..verdict, rival: none })
  expect without_rivals.sorted_by(summary) == story.verdicts.sorted_by(summary)
  expect run.follow_ups == story.follow_ups
  for verdict in run.verdicts {
    rivals = world.rivals(verdict.payment else continue)
    expect if verdict.rival is some(rival) { rivals.has(rival) } else { rivals.is_empty() }
  }

  expect run.held_up == 0

  // Only a repeat that has been forgotten gets a notice.
  expect run.notices.all(notice => notice.problem is :late and world.settings.memory < 100s)
  story
}

test "the verdicts and follow-ups are the model's, however the feeds arrive" (seed: Int) {
  _ = check_against_model(seed, each(Mode.all))
}

test "a stuck reference's reports are the model's, on both sides of the limit on follow-ups" {
  set_time_limit(120s)
  counts = List.filled_by(60, seed => {
    story = check_against_model(seed, Mode.all[seed % 4], is_stuck: true)
    story.follow_ups.count(follow_up => follow_up.payment.id == "stuck")
  })

  expect counts.count(count => count == 100) >= 10 and counts.count(count => count < 100) >= 10
}

test "the worlds that are drawn reach every outcome, splits and the fallback" {
  set_time_limit(120s)
  mode = each(Mode.all)
  stories = List.filled_by(3_000, seed => check_against_model(seed, mode))
  verdicts = stories.flat_map(story => story.verdicts)
  for outcome in Outcome.all.filter(outcome => outcome is not :undecided) {
    expect verdicts.count(verdict => verdict.outcome == outcome) >= 20
  }

  matches = verdicts.filter(verdict => verdict.outcome is :matched)
  expect matches.count(verdict => verdict.confirmations.size > 1) >= 5
  expect matches.count(verdict => verdict.payment?.reference is none) >= 20

  follow_ups = stories.flat_map(story => story.follow_ups)
  for outcome in Outcome.all.filter(outcome => outcome is not :undecided | :orphan) {
    expect follow_ups.count(follow_up => follow_up.was == outcome) >= 20
    expect follow_ups.count(follow_up => follow_up.outcome == outcome) >= 20
  }

  reversals = follow_ups.count(follow_up => follow_up.cause.reverses is not none)
  expect reversals >= 200 and follow_ups.size - reversals >= 200
}

test "in the end, no payment holds a confirmation that was reversed in time" (seed: Int) {
  var rng = random.new(seed)
  world = draw_world(edit rng, each(Mode.all))
  settings = world.settings
  run = stream_world(edit rng, world, settings.lateness)

  story = Story { verdicts: run.verdicts, follow_ups: run.follow_ups }
  for payment in world.payments {
    last = payment.time + settings.window + settings.memory
    for part in story.last_word(payment).1 {
      expect not world.confirmations.any(other => {
        other.reverses == part.id and part.time - settings.tolerance <= other.time <= last
      })
    }
  }
}

test "even out of order, a confirmation is held by one payment, once, until it's taken back" (
  seed: Int,
) {
  var rng = random.new(seed)
  world = draw_world(edit rng, each(Mode.all))
  run = stream_world(edit rng, world, each(world.settings.lateness, 60s))

  var holders = Map<Text, Record>(), taken_back = Set<Text>()
  for verdict in run.verdicts {
    payment = verdict.payment else continue
    for part in verdict.confirmations { holders[part.id] = payment }
  }

  for follow_up in run.follow_ups {
    if follow_up.cause.reverses is some(id) { expect taken_back.add(id) }
    for part in follow_up.confirmations {
      expect holders.get_or_insert(part.id, follow_up.payment) == follow_up.payment
      expect follow_up.confirmations.count(other => other.id == part.id) == 1
      expect not taken_back.has(part.id)
    }

    total = follow_up.confirmations.sum(part => part.amount + part.fee)
    expect follow_up.outcome is not :matched or total == follow_up.payment.amount
  }
}

test "even if the feeds are wildly out of order, no record is lost or used twice" (seed: Int) {
  var rng = random.new(seed)
  world = draw_world(edit rng, each(Mode.all))
  run = stream_world(edit rng, world, 60s)

  used = records_in(run.verdicts, run.follow_ups)
  for record in world.payments + world.confirmations {
    uses = used.count(other => other.id == record.id)
    is_late = run.notices.any(notice => notice.line == json_of(:record(record)).bytes)
    expect uses == 1 or (uses == 0 and is_late)
  }
}

fn subject_ids(verdicts: [Verdict]) -> List<Text> {
  verdicts.map(verdict => subject(verdict).id).sorted()
}

test "each verdict, follow-up and pause comes at the very call that the model says" (seed: Int) {
  var rng = random.new(seed)
  world = draw_world(edit rng, each(Mode.all))
  feeds = draw_feeds(edit rng, world, world.settings.lateness)
  var matcher = Matcher.new(world.settings)
  run = stream(edit rng, edit matcher, feeds)

  var expected = world.story(), past_deadline = Set<Text>()
  for call in run.calls {
    progress =
      Progress.of(world.settings, feeds[0][..call.lines_read[0]], feeds[1][..call.lines_read[1]])

    // A payment is looked at once for an early alarm, as soon as it's known to be past its
    // deadline.
    arrivals = progress.past_deadline().filter(payment => not past_deadline.has(payment.id))
    past_deadline.extend(arrivals.map(payment => payment.id))
    alarms = arrivals.filter(payment => progress.world.outcome(payment) is :unconfirmed)

    due = expected.verdicts.filter(verdict => {
      progress.is_final(verdict) or alarms.any(payment => verdict.payment == payment)
    })

    expect subject_ids(call.report.verdicts) == subject_ids(due)
    expected.verdicts.retain(verdict => not due.has(verdict))
    expect call.report.follow_ups == expected.follow_ups.filter(next => progress.is_due(next))
    expected.follow_ups.retain(next => not progress.is_due(next))
    expect call.report.pause == progress.feed_to_pause(expected)
  }

  expect expected.verdicts == [] and expected.follow_ups == []
}

test "wherever the host finishes, each record has one verdict or follow-up, or a notice" (
  seed: Int,
) {
  var rng = random.new(seed)
  world = draw_world(edit rng, each(Mode.all))
  var feeds = draw_feeds(edit rng, world, each(world.settings.lateness, 60s))
  for edit lines in feeds { lines.truncate(rng.below(lines.size + 1)) }
  var matcher = Matcher.new(world.settings)
  run = stream(edit rng, edit matcher, feeds)
  last = matcher.finish()
  expect last.verdicts.all(verdict => verdict.outcome is :undecided)
  expect last.follow_ups == []

  used = records_in(run.verdicts + last.verdicts, run.follow_ups)
  read = Progress.of(world.settings, feeds[0], feeds[1]).world
  expect used.all(record => read.payments.has(record) or read.confirmations.has(record))
  for record in read.payments + read.confirmations {
    uses = used.count(other => other == record)
    is_late = run.notices.any(notice => notice.line == json_of(:record(record)).bytes)
    expect uses == 1 or (uses == 0 and is_late)
  }
}
