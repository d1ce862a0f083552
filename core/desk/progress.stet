// Says how far each feed has moved, and so which records are due.

part of desk

// The latest time of any line that may move the feed.
pub fn Desk.latest(self, feed: Feed) -> Moment {
  match feed {
    :ledger => @ledger_latest
    :processor => @processor_latest
  }
}

// The feed has moved past every time before this.
fn Desk.progress(self, feed: Feed) -> Moment { @latest(feed) - @settings.lateness }

// Both feeds have moved past every time before this.
fn Desk.common_progress(self) -> Moment { min(@progress(:ledger), @progress(:processor)) }

// True if the feed has moved past the time that's a window and so many tolerances after `time`.
spec fn Desk.is_past(self, feed: Feed, time: Moment, tolerances: Int) -> Bool {
  time.micros() + @settings.window.micros() + tolerances * @settings.tolerance.micros()
    < @latest(feed).micros() - @settings.lateness.micros()
}

// True until the processor has moved past the payment's deadline.
fn Desk.is_before_deadline(self, payment: Record) -> Bool {
  payment.time >= @progress(:processor) - @settings.window
}

spec fn Desk.is_past_deadline(self, time: Moment) -> Bool { @is_past(:processor, time, 0) }

fn Desk.payments_due(self) -> Moment {
  claim every time: Moment { (time < result) == @is_payment_wait_over(time) }

  @common_progress() - @settings.payment_wait()
}

// True if both feeds are far enough past `time` to decide a payment that's dated then.
spec fn Desk.is_payment_wait_over(self, time: Moment) -> Bool {
  @is_past(:ledger, time, 2) and @is_past(:processor, time, 2)
}

fn Desk.confirmations_due(self) -> Moment {
  claim every time: Moment { (time < result) == @is_confirmation_wait_over(time) }

  @common_progress() - @settings.confirmation_wait()
}

// The same for a confirmation, which waits for every payment that could want it.
spec fn Desk.is_confirmation_wait_over(self, time: Moment) -> Bool {
  @is_past(:ledger, time, 3) and @is_past(:processor, time, 3)
}

// True if one of the processor's records is due to cause a follow-up, or be an orphan. Its own wait
// has to be over, and for a reversal, so does its confirmation's.
spec fn Desk.is_due_as_leftover(self, record: Record) -> Bool {
  @is_confirmation_wait_over(record.time) and every other in @confirmations.taken {
    not reverses(@settings.tolerance, record, other) or @is_confirmation_wait_over(other.time)
  }
}

// True if the settings are the same, and neither feed has moved.
pub spec fn Desk.has_same_times(self, other: Desk) -> Bool {
  @settings == other.settings
    and @ledger_latest == other.ledger_latest
    and @processor_latest == other.processor_latest
}

// True if no feed has moved but this one, and it has gone neither backward nor into the future.
pub spec fn Desk.has_only_moved(self, before: Desk, feed: Feed, now: Moment) -> Bool {
  limit = max(before.latest(feed).micros(), now.micros() + @settings.tolerance.micros())
  @settings == before.settings
    and @latest(feed.other()) == before.latest(feed.other())
    and before.latest(feed).micros() <= @latest(feed).micros() <= limit
}
