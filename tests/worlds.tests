// Draws small, crowded worlds, and feeds for them with every kind of disorder and repeat.

import random { Rng }
import /core/record { Feed, Line, Record }
import /core/samples { at, reversal, sample }
import /core/settings { Settings }
import ./model { World }

pub const end = at(1_000)

// There are few values of each field, so that records often collide.
fn draw_records(edit rng: Rng, feed: Feed, seconds: Int) -> List<Record> {
  references: List<Text?> = [none, none, "A", "A", "B"]
  terminals: List<Text?> = [none, "T", "T", "T", "U"]
  List.filled_by(rng.below(14), number => Record {
    id: "{feed.name}{number}",
    reference: references[rng.below(5)],
    terminal: terminals[rng.below(5)],
    amount: rng.below(2) + if feed is :ledger { 2 } else { 1 },
    fee: if feed is :ledger { 0 } else { rng.below(2) },
    time: at(rng.below(seconds)),
  })
}

// Most name a confirmation, and are dated a little before it, or soon after. In a tie, their ids
// come first.
fn draw_reversals(edit rng: Rng, confirmations: [Record]) -> List<Record> {
  List.filled_by(rng.below(6), number => {
    named = confirmations.get(rng.below(confirmations.size + 1)) else sample("cancel0", 0)
    seconds = (named.time - at(0)).seconds() + rng.below([6, 23][rng.below(2)]) - 4
    reversal("cancel{number}", seconds, named.id)
  })
}

// Which feeds are set to heartbeats only.
pub type Mode = neither | ledger | processor | both

pub fn draw_world(edit rng: Rng, mode: Mode, is_stuck: Bool = false) -> World {
  settings = Settings {
    window: rng.below(6) * 1s,
    tolerance: rng.below(4) * 1s,
    lateness: rng.below(4) * 1s,
    memory: [0s, 4s, 100s][rng.below(3)],
    pause_at: rng.below(5),
    ledger_heartbeats_only: mode is :ledger | :both,
    processor_heartbeats_only: mode is :processor | :both,
  }

  seconds = 5 + rng.below(50)
  payments = draw_records(edit rng, :ledger, seconds)
  confirmations = draw_records(edit rng, :processor, seconds)
  var world = World {
    settings,
    payments,
    confirmations: confirmations + draw_reversals(edit rng, confirmations),
  }

  if is_stuck { add_stuck_payment(edit rng, edit world) }
  world
}

// Adds a payment that has about as many confirmations and reversals as it may have follow-ups.
fn add_stuck_payment(edit rng: Rng, edit world: World) {
  world.settings.memory = 100s
  world.payments.push(sample("stuck", 0, reference: "S"))
  for number in 0..70 + rng.below(40) {
    seconds = rng.below(50)
    world.confirmations.push(sample("stuck{number}", seconds, 10, reference: "S"))
    if rng.below(3) == 0 {
      world.confirmations.push(
        reversal("free{number}", seconds + rng.below(9) - 2, "stuck{number}")
      )
    }
  }
}

// Draws a feed that's out of order by up to `disorder`, repeats itself and ends with a heartbeat.
// If it's set to heartbeats only, it has more of those, and some records are dated far ahead.
fn draw_feed(
  edit rng: Rng,
  records: [Record],
  disorder: Duration,
  heartbeats_only: Bool,
) -> List<Line> {
  var sent = records.map(record => {
    misdating = if heartbeats_only and rng.below(4) == 0 { rng.below(60) * 1s } else { 0s }
    (record.time - misdating + rng.below(disorder.seconds() + 1) * 1s, record)
  })

  rng.shuffle(edit sent)
  sent.sort_by(((sent_at, _)) => sent_at)

  var lines = List<Line>()
  for number, (sent_at, record) in sent {
    lines.push(:record(record))
    if rng.below(3) == 0 { lines.push(:record(sent[rng.below(number + 1)].1)) }
    if heartbeats_only and rng.below(3) == 0 { lines.push(:heartbeat(sent_at)) }
  }

  lines + [:heartbeat(end)]
}

// The ledger's lines, and then the processor's.
pub type Feeds = [List<Line>; 2]

pub fn draw_feeds(edit rng: Rng, world: World, disorder: Duration) -> Feeds {
  [
    draw_feed(edit rng, world.payments, disorder, world.settings.ledger_heartbeats_only),
    draw_feed(edit rng, world.confirmations, disorder, world.settings.processor_heartbeats_only),
  ]
}
