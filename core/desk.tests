// With the default settings, the window is 300 seconds, the tolerance 60 and the lateness 30.

import ./samples { at, follow_up_summary, reversal, sample, summary }

const now = at(1_000_000)

fn Desk.add(edit self, feed: Feed, record: Record) -> Receipt {
  @receive(feed, :record(record), now)
}

// Moves the feeds on to a time, and returns the verdicts and follow-ups that it brings.
fn Desk.move(edit self, feeds: [Feed], seconds: Int) -> List<Text> {
  for feed in feeds { _ = @receive(feed, :heartbeat(at(seconds)), now) }
  decisions = @settle()
  decisions.verdicts.map(summary) + decisions.follow_ups.map(follow_up_summary)
}

fn Desk.last_reported(self, payment: Record) -> (Outcome, List<Record>) {
  standing = @standings.get(@confirmations, payment)
  (standing.outcome, standing.confirmations)
}

fn desk_with(payments: [Record], confirmations: [Record]) -> Desk {
  var desk = Desk.new(Settings {})
  for payment in payments { _ = desk.add(:ledger, payment) }
  for confirmation in confirmations { _ = desk.add(:processor, confirmation) }
  desk
}

fn verdicts(payments: [Record], confirmations: [Record]) -> List<Text> {
  var desk = desk_with(payments, confirmations)
  desk.move(Feed.all, 2_000)
}

test "a split settlement is matched by reference, and the rest are left over" {
  payments = [sample("p", 0, reference: "A"), sample("q", 0, reference: "B")]
  confirmations = [
    sample("c", 2, 590, reference: "A", fee: 10),
    sample("d", 3, reference: "C"),
    sample("e", 300, 400, reference: "A"),
  ]
  expect verdicts(payments, confirmations) == ["unconfirmed q", "matched p c e", "orphan d"]
}

test "a payment is unconfirmed when the processor has moved past its deadline, and no sooner" {
  var desk = desk_with([sample("p", 0, reference: "A")], [])
  expect desk.move([:processor], 330) == []
  expect desk.move([:processor], 331) == ["unconfirmed p"]
}

test "a stalled processor causes no verdict, however far the ledger goes" {
  var desk = desk_with([sample("p", 0, reference: "A")], [])
  expect desk.move([:ledger], 900_000) == []
  _ = desk.add(:processor, sample("c", 5, reference: "A"))
  expect desk.move([:processor], 900_000) == ["matched p c"]
}

test "a confirmation waits for a stalled ledger" {
  var desk = desk_with([], [sample("c", 5, reference: "A")])
  expect desk.move([:processor], 900_000) == []
  _ = desk.add(:ledger, sample("p", 0, reference: "A"))
  expect desk.move([:ledger], 900_000) == ["matched p c"]
}

test "a line from the future doesn't move its feed" {
  var desk = desk_with([sample("p", 0, reference: "A")], [])
  line: Line = each(:heartbeat(at(1_000)), :record(sample("c", 1_000)))
  expect desk.receive(:processor, line, at(939)) == :in_the_future
  expect desk.settle() == Decisions {}
  expect desk.receive(:processor, line, at(940)) == :accepted
}

test "two payments that want one confirmation are both ambiguous" {
  payments = [sample("p", 0, reference: "A"), sample("q", 9, reference: "A")]
  expect verdicts(payments, [sample("c", 10, reference: "A")])
    == ["ambiguous p c against q", "ambiguous q against p"]
}

test "a repeat is dropped while it's remembered, and is late after that" {
  confirmation = sample("c", 5, reference: "A")
  var desk = desk_with([sample("p", 0, reference: "A")], [confirmation, confirmation])
  expect desk.move(Feed.all, 2_000) == ["matched p c"]
  expect desk.add(:processor, confirmation) == :repeat
  expect desk.move(Feed.all, 9_000) == []
  expect desk.add(:processor, confirmation) == :late
  expect desk.move(Feed.all, 20_000) == []
}

test "a record that's more out of order than it should be still counts until its turn has passed" {
  var desk = desk_with([sample("p", 0, reference: "A")], [])
  expect desk.move(Feed.all, 200) == []
  expect desk.add(:processor, sample("c", 5, reference: "A")) == :accepted
  expect desk.move(Feed.all, 2_000) == ["matched p c"]
  expect desk.add(:ledger, sample("q", 0, reference: "B")) == :late
}

test "a lone look-alike is matched, and two are ambiguous even if one is nearer" {
  payment = sample("p", 0, terminal: "T")
  near = sample("c", 1, terminal: "T")
  expect verdicts([payment], [near]) == ["matched p c"]
  expect verdicts([payment], [near, sample("d", 50, terminal: "T")]) == ["ambiguous p c d"]
}

test "a late payment can't take a confirmation that has been matched" {
  confirmation = sample("c", 10, reference: "A", terminal: "T")
  var desk = desk_with([sample("p", 0, terminal: "T")], [confirmation])
  expect desk.move(Feed.all, 451) == ["matched p c"]
  expect desk.add(:ledger, sample("q", 10, reference: "A")) == :accepted
  expect desk.move(Feed.all, 2_000) == ["ambiguous q"]
}

test "a look-alike that's past the deadline doesn't count, even if it's within the tolerance" {
  var desk = Desk.new(Settings { window: 10s })
  _ = desk.add(:ledger, sample("p", 0, terminal: "T"))
  _ = desk.add(:processor, sample("c", 11, terminal: "T"))
  expect desk.move(Feed.all, 2_000) == ["unconfirmed p", "orphan c"]
}

test "a confirmation that misses its own payment's time doesn't settle a look-alike" {
  (seconds, fate) = each(
    (-61, "orphan c"),
    (301, "p c: unconfirmed → matched [c]"),
    (3_000, "p c: unconfirmed → matched [c]"),
  )
  payments = [
    sample("p", 0, reference: "A", terminal: "T"),
    sample("q", seconds + 5, terminal: "T"),
  ]
  var desk = desk_with(payments, [sample("c", seconds, reference: "A", terminal: "T")])
  expect desk.move(Feed.all, 9_000).sorted() == [fate, "unconfirmed p", "unconfirmed q"]
}

test "a second charge for a payment that's been matched doesn't settle a look-alike" {
  first = sample("c", 5, reference: "A", terminal: "T")
  var desk = desk_with([sample("p", 0, reference: "A", terminal: "T")], [first])
  expect desk.move(Feed.all, 2_000) == ["matched p c"]

  _ = desk.add(:ledger, sample("q", 2_000, terminal: "T"))
  _ = desk.add(:processor, sample("d", 2_005, reference: "A", terminal: "T"))
  expect desk.move(Feed.all, 3_000) == ["unconfirmed q", "p d: matched → ambiguous [c, d]"]
}

test "a reversal is never a candidate, even for a payment of nothing" {
  payment = sample("p", 0, 0, reference: "A", terminal: "T")
  expect verdicts([payment], [reversal("r", 0, "A")]) == ["unconfirmed p", "orphan r"]
}

test "a late confirmation causes a follow-up only if it's tied to just one payment" {
  (seconds, is_tied) = each((-2_901, false), (-2_900, true), (1_360, true), (1_361, false))
  payments = [sample("p", 0, reference: "A"), sample("q", seconds, reference: "A")]
  var desk = desk_with(payments, [sample("c", 1_000, reference: "A")])
  expect desk.move(Feed.all, 9_000).last()
    == if is_tied { "orphan c" } else { "p c: unconfirmed → matched [c]" }
}

test "a payment that lost its candidate to an earlier one stays ambiguous, though it has no rival" {
  confirmation = sample("c", 10, reference: "A", terminal: "T")
  var desk = desk_with([sample("p", 0, terminal: "T")], [confirmation])
  expect desk.move(Feed.all, 451) == ["matched p c"]
  _ = desk.add(:ledger, sample("q", 10, reference: "A"))
  _ = desk.add(:processor, sample("d", 900, reference: "A"))
  expect desk.move(Feed.all, 2_000) == ["ambiguous q", "q d: ambiguous → ambiguous [d]"]
}

test "what a payment holds is listed by time, even if it came out of order" {
  var desk = desk_with([sample("p", 0, reference: "A")], [sample("d", 200, 600, reference: "A")])
  expect desk.move(Feed.all, 451) == ["short p d"]
  expect desk.add(:processor, sample("c", 100, 400, reference: "A")) == :accepted
  expect desk.move(Feed.all, 2_000) == ["p c: short → matched [c, d]"]
}

test "a payment is followed until its last possible follow-up is due, and is then freed" {
  var desk = desk_with([sample("p", 0, reference: "A")], [sample("c", 3_900, reference: "A")])
  expect desk.move(Feed.all, 4_410) == ["unconfirmed p"]
  expect desk.move(Feed.all, each(4_411, 9_000)) == ["p c: unconfirmed → matched [c]"]
  _ = desk.move(Feed.all, 9_000)
  expect desk.standings.is_empty()
}

test "a reversal counts from the tolerance before its confirmation to the memory after the deadline" {
  (seconds, counts) = each((-121, false), (-120, true), (-60, true), (3_900, true), (3_901, false))
  records = [sample("c", -60, reference: "A"), reversal("r", seconds, "c")]
  var desk = desk_with([sample("p", 0, reference: "A")], records)

  // However the feeds move on, nothing that it needs has been forgotten.
  step = each(1, 9_000)
  said = List.filled_by(9_000 / step, at => (at + 1) * step).flat_map(to => desk.move(Feed.all, to))
  expect said.sorted()
    == ["matched p c", if counts { "p r: matched → unconfirmed []" } else { "orphan r" }]
  expect desk.standings.is_empty()
}

test "a reversal of an orphan, or of another reversal, is an orphan" {
  records = [
    sample("c", 5, reference: "A"),
    sample("d", 6, reference: "B"),
    reversal("r", 7, "c"),
    reversal("s", 8, "d"),
    reversal("t", 9, "r"),
    reversal("u", 10, "u"),
  ]
  expect verdicts([sample("p", 0, reference: "A")], records) == [
    "matched p c",
    "orphan d",
    "orphan s",
    "orphan t",
    "orphan u",
    "p r: matched → unconfirmed []",
  ]
}

test "a payment that reuses a forgotten id holds nothing of the first one's" {
  var desk = desk_with([sample("p", 0, reference: "A")], [sample("c", 3_900, reference: "A")])
  expect desk.move(Feed.all, 5_000) == ["unconfirmed p", "p c: unconfirmed → matched [c]"]
  expect desk.add(:ledger, sample("p", 5_000, reference: "B")) == :accepted
  _ = desk.add(:processor, sample("d", 5_001, reference: "B"))
  _ = desk.add(:processor, reversal("r", 5_002, "c"))
  expect desk.move(Feed.all, 6_000) == ["matched p d", "orphan r"]
}

test "a confirmation that reuses a forgotten id can be reversed for its own payment" {
  var desk = desk_with([sample("p", 0, reference: "A")], [sample("c", -60, reference: "A")])
  expect desk.move(Feed.all, 4_531) == ["matched p c"]
  _ = desk.add(:ledger, sample("q", 4_081, reference: "B"))
  expect desk.add(:processor, sample("c", 4_081, reference: "B")) == :accepted
  expect desk.move(Feed.all, 4_532) == ["matched q c"]
  expect desk.move(Feed.all, 5_000) == []
  _ = desk.add(:processor, reversal("r", 5_000, "c"))
  expect desk.move(Feed.all, 6_000) == ["q r: matched → unconfirmed []"]
}

test "a payment keeps a confirmation that's forgotten before it is, even if the id is used again" {
  payment = sample("p", 0, reference: "A")
  parts = [sample("c", -60, 600, reference: "A"), sample("d", 0, 400, reference: "A")]
  var desk = desk_with([payment], parts)
  expect desk.move(Feed.all, 4_590) == ["matched p c d"]
  expect desk.confirmations.find("c") is none
  expect desk.last_reported(payment) == (:matched, parts)

  expect desk.add(:processor, sample("c", 4_590, reference: "B")) == :accepted
  expect desk.last_reported(payment) == (:matched, parts)
}

test "a payment still keeps a forgotten confirmation after a follow-up" {
  payment = sample("p", 0, reference: "A")
  parts = [sample("c", -1, 600, reference: "A"), sample("d", 900, 400, reference: "A")]
  var desk = desk_with([payment], parts)
  expect desk.move(Feed.all, 4_590) == ["short p c", "p d: short → matched [c, d]"]
  expect desk.confirmations.find("c") is none
  expect desk.last_reported(payment) == (:matched, parts)
}

test "an early reversal is remembered for as long as its confirmation, whichever came first" {
  (early, confirmation) = (reversal("r", 0, "c"), sample("c", 60, reference: "A"))
  var desk = desk_with([], each([early, confirmation], [confirmation, early]))
  expect desk.move(Feed.all, 570) == []
  expect desk.move(Feed.all, 4_650) == ["orphan c", "orphan r"]
  expect desk.add(:processor, early) == :repeat
  expect desk.move(Feed.all, 4_651) == []
  expect desk.add(:processor, early) == :late
  expect desk.confirmations.find("r") is none
}
