// What the two feeds carry, and how one line of a feed is read.

import json
import time

// The ledger is the startup's own log of payments. The processor sends confirmations, and
// reversals that take them back.
pub type Feed = ledger | processor

pub fn Feed.other(self) -> Feed {
  if self is :ledger { :processor } else { :ledger }
}

pub type Kobo = Int where it >= 0

// A payment, a confirmation or a reversal.
pub data Record {
  id: Text,  // This tells a record from the others in its feed, and so gives a repeat away.
  reference: Text? = none,
  terminal: Text? = none,
  reverses: Text? = none,  // In a reversal, the id of the confirmation that it takes back.
  amount: Kobo,            // What was paid or, in a confirmation, what was settled after the fee.
  fee: Kobo = 0,           // Only a confirmation has one.
  time: Moment,
}
  where amount <= Int.max_value() - fee
    // A reversal has nothing that could make it a payment's candidate.
    and (reverses is none or (reference is none and terminal is none and amount == 0 and fee == 0))

// How much of a payment this record accounts for.
pub fn Record.gross(self) -> Kobo {
  claim result == @amount + @fee

  @amount + @fee
}

// A heartbeat lets a feed that has nothing to report say how far it has got.
pub type Line = record(Record) | heartbeat(Moment)

pub fn Line.time(self) -> Moment {
  match self {
    :record(record) => record.time
    :heartbeat(at) => at
  }
}

pub spec fn Line.is_reversal(self) -> Bool {
  self is :record(record) and record.reverses is not none
}

// True if only the processor could have sent it.
pub spec fn Line.is_processors(self) -> Bool {
  @is_reversal() or (self is :record(record) and record.fee > 0)
}

// Reads one line of a feed. Fields that it doesn't know are skipped.
pub fn parse_line(feed: Feed, bytes: [u8]) -> Line fails json.Error {
  claim if succeeds { feed is :processor or not result.is_processors() }

  doc = json.parse(bytes)

  // A line with an id is a record whatever else it has, so that no record is taken for a heartbeat.
  if doc.at("heartbeat").has_value() and not doc.at("id").has_value() {
    return :heartbeat(read_time(doc.at("heartbeat")))
  }

  id = read_label(doc.at("id")) else fail doc.at("id").error("is needed")
  if feed is :processor and read_label(doc.at("reverses")) is some(reverses) {
    return :record(Record { id, reverses, amount: 0, time: read_time(doc.at("time")) })
  }

  amount = doc.at("amount").int(min: 0)
  fee = match feed {
    :ledger => 0
    :processor => doc.at("fee").opt_int(min: 0, max: Int.max_value() - amount) else 0
  }

  :record(Record {
    id,
    reference: read_label(doc.at("reference")),
    terminal: read_label(doc.at("terminal")),
    amount,
    fee,
    time: read_time(doc.at("time")),
  })
}

// A blank label counts as a missing one. Otherwise all records with "" would share a reference.
fn read_label(node: json.Node) -> Text? {
  label = try node.opt_text()

  // Every half of a surrogate pair is read as U+FFFD, which would make different labels equal.
  if label.contains("\u{FFFD}") and json.has_lone_surrogate(node.json()) {
    fail node.error("has half of a surrogate pair")
  }

  if label.is_blank() { none } else { label }
}

fn read_time(node: json.Node) -> Moment {
  time.parse(node.text()) else fail node.error("must be an RFC 3339 time with an offset")
}
