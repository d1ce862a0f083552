// Checks which lines are late against the model, for feeds that are far out of order.

import random
import /core/samples { json_of }
import ./driver { stream_world }
import ./model { Progress, Story }
import ./worlds { Feeds, Mode, draw_world }

// Pushes a few lines at a time, far out of order, and checks each call's notices, orphans and
// follow-ups. Returns how many late reversals were taken in.
fn check_late_lines(seed: Int, mode: Mode, is_stuck: Bool = false) -> Int {
  var rng = random.new(seed)
  world = draw_world(edit rng, mode, is_stuck)
  run = stream_world(edit rng, world, 60s, :every_few_lines)

  var taken: Feeds = [[], []], given = Story {}, late_reversals = 0
  for call in run.calls {
    (feed, report) = (call.feed, call.report)
    var before = Progress.of(world.settings, taken[0], taken[1]), promised = copy given
    var late = List<List<u8>>()
    for line in call.lines {
      if line is :record(record) and not before.take_in(edit promised, feed, record) {
        late.push(copy json_of(:record(record)).bytes)
      } else {
        taken[Int(feed)].push(line)
      }
    }

    late_reversals += promised.follow_ups.size - given.follow_ups.size
    expect report.notices.map(notice => notice.line) == late
    expect report.notices.all(notice => notice.problem is :late)

    after = Progress.of(world.settings, taken[0], taken[1])
    for verdict in report.verdicts {
      if verdict.payment is not none { given.add_verdict(after.world, verdict) }
    }

    (verdict_count, follow_up_count) = (given.verdicts.size, given.follow_ups.size)
    after.world.add_leftovers(edit given, after.leftovers(given))
    expect report.follow_ups == given.follow_ups[follow_up_count..]
    expect report.verdicts.filter(verdict => verdict.payment is none)
      == given.verdicts[verdict_count..]
  }

  late_reversals
}

test "far out of order, what's late and what's followed up is the model's, at each call" (
  seed: Int,
) {
  _ = check_late_lines(seed, each(Mode.all))
}

test "feeds that are far out of order reach late reversals, with a stuck reference and without" {
  set_time_limit(120s)
  (seeds, is_stuck) = each((3_000, false), (40, true))
  expect List.filled_by(seeds, seed => check_late_lines(seed, Mode.all[seed % 4], is_stuck)).sum()
    >= 40
}
