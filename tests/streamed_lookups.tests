// Checks lookups against the model, after every line of a drawn world's feeds.

import random
import /core/record { Record }
import /core/samples { text_of }
import /core/verdict { Outcome, PaymentStatus }
import /matcher { Matcher }
import ./driver { stream_and_watch }
import ./model { Progress, Story }
import ./worlds { Feeds, Mode, draw_feeds, draw_world, end }

// Pushes a line at a time, and looks up every record's id after each. Returns what was found.
fn check_lookups(
  seed: Int,
  mode: Mode,
  is_disordered: Bool,
  is_stuck: Bool = false,
) -> List<PaymentStatus> {
  var rng = random.new(seed)
  world = draw_world(edit rng, mode, is_stuck)
  feeds = draw_feeds(edit rng, world, if is_disordered { 60s } else { world.settings.lateness })
  var watched = Matcher.new(world.settings), taken: Feeds = [[], []]
  var given = Story {}, found = List<PaymentStatus>()
  _ = stream_and_watch(edit rng, edit watched, feeds, :every_line, (edit matcher, call) => {
    [line] = call.lines else return
    report = call.report
    if report.notices.is_empty() { taken[Int(call.feed)].push(line) }

    progress = Progress.of(world.settings, taken[0], taken[1])
    for verdict in report.verdicts { given.add_verdict(progress.world, verdict) }
    given.follow_ups += report.follow_ups
    for record in world.payments + world.confirmations {
      status = matcher.lookup(record.id)
      if progress.world.payments.has(record) and is_remembered(edit matcher, record) {
        expect status == progress.status(given, record)
      } else {
        expect status is none
      }

      if status is some(known) { found.push(known) }
    }
  })

  found
}

// A payment's id is remembered for as long as another use of it is a conflict. After that it's
// late.
fn is_remembered(edit matcher: Matcher, payment: Record) -> Bool {
  report = matcher.push(:ledger, text_of([:record(Record { ..payment, amount: 99 })]), end)
  report.notices[0].problem is :conflict
}

test "after every line, each lookup is the model's, even out of order" (seed: Int) {
  _ = check_lookups(seed, each(Mode.all), is_disordered: each(false, true))
}

test "each lookup is the model's with a stuck reference, which reaches the limit on follow-ups" {
  set_time_limit(120s)
  _ = check_lookups(each(0..8), :neither, is_disordered: each(false, true), is_stuck: true)
}

test "lookups in the drawn worlds reach every outcome that they can, before a verdict and after it" {
  set_time_limit(120s)
  found = List
    .filled_by(400, seed => seed)
    .flat_map(seed => check_lookups(seed, Mode.all[seed % 4], is_disordered: seed % 3 == 0))
  for outcome in Outcome.all {
    with_outcome = found.filter(status => status.outcome == outcome)
    expect with_outcome.any(status => status.is_provisional) == (outcome is not :orphan)
    expect with_outcome.any(status => not status.is_provisional)
      == (outcome is not :orphan | :undecided)
  }
}
