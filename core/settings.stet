// The matcher's settings, and the times that follow from them.

import ./record { Feed }

pub type Span = Duration where it >= 0s

pub data Settings {
  // A payment's deadline is this long after its time.
  window: Span = 5m,
  // How far apart the two sides may date the same event, and how long before its confirmation a
  // reversal may be dated.
  tolerance: Span = 1m,
  // How far out of order a feed may be. It has moved past a time once it's this far beyond it.
  lateness: Span = 30s,
  // How much longer than matching needs a record is remembered, so that its repeats go unreported,
  // and a confirmation that misses its deadline isn't taken for another payment's. A payment is
  // followed up for this long after its deadline, and can be looked up while it's remembered.
  memory: Span = 1h,
  // A feed that's too far ahead is asked to pause once this many of its records are waiting.
  pause_at: Size = 10_000,
  // A longer line is skipped, with a notice.
  max_line_bytes: Size = 65_536,
  // With one of these on, only a heartbeat moves that feed, so a misdated record can't.
  ledger_heartbeats_only: Bool = false,
  processor_heartbeats_only: Bool = false,
}

pub fn Settings.is_heartbeats_only(self, feed: Feed) -> Bool {
  if feed is :ledger { @ledger_heartbeats_only } else { @processor_heartbeats_only }
}

// How long after a payment its look-alike may be dated. That's never past the deadline.
pub fn Settings.fallback_window(self) -> Span { min(@tolerance, @window) }

// A confirmation is about the payment that its reference names, if it's dated no more than this
// long before that payment, or after it.
pub fn Settings.longest_lead(self) -> Span { @window + @tolerance }

pub fn Settings.longest_delay(self) -> Span { @window + @memory }

// Everything that bears on a payment is dated within this long after it. A look-alike may be one
// tolerance later, a rival for that another, and the rival's own confirmation a window after that.
// The payment that a look-alike names is no later.
pub fn Settings.payment_wait(self) -> Duration { @window + @tolerance * 2 }

// A confirmation waits until the last payment that could want it has been decided.
pub fn Settings.confirmation_wait(self) -> Duration { @tolerance + @payment_wait() }

// A payment is decided one wait after its time, and looks back no further than another and
// `memory`.
pub fn Settings.retention(self) -> Duration { @confirmation_wait() * 2 + @memory }
