// Calls a payment unconfirmed as soon as the processor has moved past its deadline.

part of desk

fn Desk.raise_alarms(edit self) -> List<Verdict> {
  claim @standings.has_recorded(old @standings, result, [])
  claim @has_released(old self, result, [])
  claim @has_same_times(old self) and @has_same_intake_and_cutoffs(old self)
  claim every verdict in result { @is_sound(verdict) }
  claim every verdict in result { @leaves_no_partner(verdict) }
  claim @has_checked_deadlines() and @has_checked_queue(old self)
  claim every verdict in result { verdict.payment is not none }

  var verdicts = List<Verdict>()
  while @next_unconfirmed() is some(verdict) {
    invariant @standings.has_recorded(old @standings, verdicts, [])
    invariant every earlier in verdicts { earlier.payment is not none }

    verdicts.push(verdict)
  }

  verdicts
}

// A payment with no candidates can have no rivals, so the alarm needn't wait for the ledger.
fn Desk.next_unconfirmed(edit self) -> Verdict? {
  claim @has_checked_queue(old self)
  claim @has_same_times(old self) and @has_same_intake_and_cutoffs(old self)
  claim if result is some(verdict) {
    @has_released(old self, [verdict], []) and @is_sound(verdict) and @leaves_no_partner(verdict)
  } else {
    @has_released(old self, [], []) and @has_checked_deadlines()
  }

  claim if result is some(verdict) {
    verdict.payment is not none and @standings.has_recorded(old @standings, [verdict], [])
  } else {
    identical(@standings, old @standings)
  }

  // A confirmed payment leaves the front early, so that `feed_to_pause` needn't look past it.
  while @before_deadline.peek() is some((_, id))
      and not @may_need_alarm_later(@payments.record(id)) {
    invariant @has_same_times(old self)
      and @has_same_intake_and_cutoffs(old self)
      and @has_released(old self, [], [])
    invariant @has_checked_queue(old self) and identical(@standings, old @standings)

    has_candidates = @search().has_candidates(@payments.record(id))
    payment = if has_candidates { none } else { @payments.release(id) }
    _ = @before_deadline.pop(is_earlier)
    if payment is some(unconfirmed) {
      standing = Standing { outcome: :unconfirmed, confirmations: [], is_contested: false }
      @standings.open(unconfirmed, standing)
      return Verdict { outcome: :unconfirmed, payment }
    }
  }

  none
}

// A look-alike doesn't rule an alarm out, since a reference may yet tie it to another payment.
fn Desk.may_need_alarm_later(self, payment: Record) -> Bool {
  proved require payment.time >= @payments.closed_before
  claim result == @awaits_processor(payment)

  @is_before_deadline(payment) and not @search().has_own_confirmation(payment)
}

// True if the processor has neither confirmed the payment by reference, nor passed its deadline.
spec fn Desk.awaits_processor(self, payment: Record) -> Bool {
  not @is_past_deadline(payment.time) and not @intake().has_own_confirmation(payment)
}

fn is_earlier(a: (Moment, Text), b: (Moment, Text)) -> Bool { a < b }

// True if each payment that has gone past its deadline since the desk was `before`, or was past it
// when it came, has either a verdict or a candidate. So an alarm never waits for the ledger.
pub spec fn Desk.has_raised_alarms(self, before: Desk) -> Bool {
  every payment in @payments.taken {
    @is_checked(payment)
      or (before.payments.taken.has(payment) and before.is_past_deadline(payment.time))
  }
}

// True if no alarm is owed for the payment.
spec fn Desk.is_checked(self, payment: Record) -> Bool {
  not @is_past_deadline(payment.time)
    or @payments.released.has(payment)
    or @intake().has_candidates(payment)
}

// True if the payment has yet to be looked at for an alarm.
spec fn Desk.is_queued(self, payment: Record) -> Bool {
  @before_deadline.items().has((payment.time, payment.id))
}

// True if each payment that was queued `before`, or has come since, is queued.
pub spec fn Desk.has_kept_queue(self, before: Desk) -> Bool {
  every payment in @payments.taken {
    @is_queued(payment) or (before.payments.taken.has(payment) and not before.is_queued(payment))
  }
}

// True if each payment that has left the queue since the desk was `before` has been looked at.
pub spec fn Desk.has_checked_queue(self, before: Desk) -> Bool {
  every payment in @payments.taken {
    @is_queued(payment) or not before.is_queued(payment) or @is_checked(payment)
  }
}

// True if no payment that's past its deadline is still queued.
pub spec fn Desk.has_checked_deadlines(self) -> Bool {
  every item in @before_deadline.items() { not @is_past_deadline(item.0) }
}
