// Holds both feeds' records, and releases each in a verdict or a follow-up when the feeds have
// moved far enough. Only the feeds' own times move it on, so a feed that stalls causes neither.
//
// This file has the state, its rules, and the order in which the desk settles. Each job is in a
// part, with the spec functions that describe it.

part desk/progress, desk/intake, desk/pause, desk/alarms, desk/verdicts, desk/follow_ups
part desk/forgetting, desk/lookup

import ./book { Book, long_ago, may_come_late }
import ./candidates { Search }
import ./record { Feed, Line, Record }
import ./rules { Intake, reverses }
import ./settings { Settings }
import ./standings { Standing, Standings, max_follow_ups }
import ./verdict {
  FollowUp, Outcome, PaymentStatus, Verdict, confirmations_in, is_borne_out, judge, payments_in,
  times_used,
}

pub type Desk {
  pub readonly settings: Settings,
  pub readonly payments: Book = Book.new(),
  pub readonly confirmations: Book,
  pub readonly standings: Standings,
  ledger_latest: Moment = long_ago,
  processor_latest: Moment = long_ago,
  // The time and id of each payment that has yet to be looked at for an alarm.
  before_deadline: Heap<(Moment, Text)> = Heap(),
  // By a payment's id, the ids of the confirmations that late reversals will take from it when the
  // desk next settles. See `admit_late_reversal`.
  promised: Map<Text, List<Text>> = Map(),
}
  claim every payment in @payments.taken { payment.fee == 0 and payment.reverses is none }
  claim @payments.tolerance == 0s
  claim @confirmations.tolerance == @settings.tolerance
    and @standings.tolerance == @settings.tolerance

  // A feed has got as far as each of its records, unless only heartbeats move it.
  claim @settings.ledger_heartbeats_only
    or every payment in @payments.taken { payment.time <= @ledger_latest }
  claim @settings.processor_heartbeats_only
    or every confirmation in @confirmations.taken { confirmation.time <= @processor_latest }

  // A book is only closed to the times whose verdicts are due.
  claim @payments.closed_before == long_ago or @is_payment_wait_over(@payments.closed_before - 1us)
  claim @confirmations.closed_before == long_ago
    or @is_confirmation_wait_over(@confirmations.closed_before - 1us)

  // Nothing is forgotten while it could still bear on a payment that's waiting, or is yet to come.
  claim @payments.remembers_from(@horizon()) and @confirmations.remembers_from(@horizon())
  claim @standings.forgotten_before == long_ago
    or @standings.forgotten_before.micros() <= @horizon()
  claim @confirmations.closed_before.micros()
    >= @payments.closed_before.micros() - @settings.tolerance.micros()

  // A payment that's remembered still has its standing, and each confirmation that's no older.
  claim @standings.forgotten_before <= @payments.cleared_before
  claim @confirmations.forgotten_before <= @payments.cleared_before
  claim @confirmations.forgotten_before == @confirmations.cleared_before

  // A payment only holds what has been given out, and nothing that's too early for it.
  claim every payment in @standings.opened { @payments.released.has(payment) }
  claim every confirmation, payment in @standings.owners {
    @confirmations.released.has(confirmation)
      and confirmation.reverses is none
      and confirmation.time.micros() >= payment.time.micros() - @settings.tolerance.micros()
  }

  claim every payment in @payments.taken { @is_queued(payment) or not @awaits_processor(payment) }
  claim is_heap(@before_deadline.items(), is_earlier)
  claim every item in @before_deadline.items() {
    item.0 >= @payments.closed_before
      and any payment in @payments.taken { item == (payment.time, payment.id) }
  }

pub fn Desk.new(settings: Settings) -> Desk {
  claim result.settings == settings and result.is_new()
  claim result.payments.released.is_empty() and result.confirmations.released.is_empty()
  claim result.standings.opened.is_empty() and result.standings.follow_ups.is_empty()

  Desk {
    settings,
    confirmations: Book.new(settings.tolerance),
    standings: Standings.new(settings.tolerance),
  }
}

// True if neither feed has given anything yet.
pub spec fn Desk.is_new(self) -> Bool {
  every feed: Feed { @book(feed).taken.is_empty() and @latest(feed) == long_ago }
}

pub data Decisions { verdicts: List<Verdict> = [], follow_ups: List<FollowUp> = [] }

// Returns every verdict and follow-up that's now due.
pub fn Desk.settle(edit self) -> Decisions {
  proved require @standings.opened == @payments.released
  claim @has_released(old self, result.verdicts, result.follow_ups)
  claim @has_same_times(old self) and @has_same_intake(old self)
  claim @standings.has_recorded(old @standings, result.verdicts, result.follow_ups)
  claim @are_right_leftovers(result.verdicts, result.follow_ups)
  claim every verdict in result.verdicts { @is_sound(verdict) }
  claim every verdict in result.verdicts { @leaves_no_partner(verdict) }
  claim @has_only_unwanted_orphans(old self, result.verdicts)
  claim @has_nothing_overdue() and @has_checked_deadlines() and @has_checked_queue(old self)

  alarms = @raise_alarms()
  decided = @decide_payments()

  // Each of those payments has taken all of its candidates with it, so none is left for an orphan.
  prove every payment in payments_in(alarms + decided) { @has_released_candidates(payment) }
  spec before_orphans = self
  prove @has_released(old self, alarms + decided, [])
  Decisions { verdicts: orphans, follow_ups } = @release_leftovers()
  prove every payment in @payments.taken {
    (old @payments.released).has(payment)
      or not @payments.released.has(payment)
      or before_orphans.has_released_candidates(payment)
  }

  prove @has_only_unwanted_orphans(old self, orphans)

  // What's still waiting isn't due by its own time, or else by its confirmation's.
  prove every record in @confirmations.taken {
    @confirmations.released.has(record)
      or not @is_confirmation_wait_over(@confirmations.dated(record))
  }

  prove every record in @confirmations.taken {
    @confirmations.released.has(record) or not @is_due_as_leftover(record)
  }

  @close_books()
  Decisions { verdicts: alarms + decided + orphans, follow_ups }
}

// True if every record that both feeds have moved far enough past has been given out.
pub spec fn Desk.has_nothing_overdue(self) -> Bool {
  (every payment in @payments.taken {
    @payments.released.has(payment) or not @is_payment_wait_over(payment.time)
  })
    and every confirmation in @confirmations.taken {
      @confirmations.released.has(confirmation) or not @is_due_as_leftover(confirmation)
    }
}

// True if no orphan is a candidate of a payment that had no verdict when the desk was `before`. So
// a pair that belong together are never given out apart, as an ambiguous payment and an orphan.
pub spec fn Desk.has_only_unwanted_orphans(self, before: Desk, verdicts: [Verdict]) -> Bool {
  every verdict in verdicts {
    verdict.payment is not none or every payment in @payments.taken {
      before.payments.released.has(payment)
        or every orphan in verdict.confirmations { not @intake().fits(payment, orphan) }
    }
  }
}

// Hands back what's still waiting. Its time hasn't passed, so none of it is called missing.
pub fn Desk.finish(edit self) -> List<Verdict> {
  claim @has_released(old self, result, []) and @has_same_intake(old self)
  claim @confirmations.released == old @confirmations.released + confirmations_in(result)
  claim every verdict in result { verdict.outcome is :undecided }
  claim every payment in @payments.taken { @payments.released.has(payment) }
  claim every confirmation in @confirmations.taken { @confirmations.released.has(confirmation) }

  var verdicts = List<Verdict>()
  while @payments.release_next() is some(payment) {
    verdicts.push(Verdict { outcome: :undecided, payment })
  }

  while @confirmations.release_next() is some(confirmation) {
    verdicts.push(Verdict { outcome: :undecided, confirmations: [confirmation] })
  }

  verdicts
}

fn Desk.search(self) -> Search {
  Search { payments: @payments, confirmations: @confirmations, settings: @settings }
}

pub spec fn Desk.book(self, feed: Feed) -> Book {
  if feed is :ledger { @payments } else { @confirmations }
}

pub spec fn Desk.intake(self) -> Intake {
  Intake { settings: @settings, payments: @payments.taken, confirmations: @confirmations.taken }
}

// True if, since the desk was `before`, the books have given out just the records in these verdicts
// and the causes of these follow-ups. The causes come among the orphans, so those are only counted.
pub spec fn Desk.has_released(
  self,
  before: Desk,
  verdicts: [Verdict],
  follow_ups: [FollowUp],
) -> Bool {
  @payments.released == before.payments.released + payments_in(verdicts)
    and before.confirmations.released.is_prefix_of(@confirmations.released)
    and every record: Record {
      @confirmations.released.count_of(record)
        == before.confirmations.released.count_of(record) + times_used(record, verdicts, follow_ups)
    }
}

// True if no record has come in since the desk was `before`.
pub spec fn Desk.has_same_intake(self, before: Desk) -> Bool {
  @payments.taken == before.payments.taken and @confirmations.taken == before.confirmations.taken
}

// The same, and neither book has shut out or forgotten any more.
spec fn Desk.has_same_intake_and_cutoffs(self, before: Desk) -> Bool {
  @payments.has_same_intake_and_cutoffs(before.payments)
    and @confirmations.has_same_intake_and_cutoffs(before.confirmations)
}
