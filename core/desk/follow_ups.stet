// Decides the leftovers, which are the processor's records that no payment's verdict has taken.
// Each causes a follow-up, or is an orphan.

part of desk

// Each of the processor's records that no payment has taken causes a follow-up, or is an orphan.
fn Desk.release_leftovers(edit self) -> Decisions {
  proved require @payments.has_released_before(@payments_due())
  proved require @standings.opened == @payments.released
  claim @has_released(old self, result.verdicts, result.follow_ups)
  claim @has_same_times(old self) and @has_same_intake_and_cutoffs(old self)
  claim @standings.has_recorded(old @standings, result.verdicts, result.follow_ups)
  claim @are_right_leftovers(result.verdicts, result.follow_ups)
  claim identical(@before_deadline, old @before_deadline) and identical(@payments, old @payments)
  claim every verdict in result.verdicts { @is_sound(verdict) }
  claim every verdict in result.verdicts { @leaves_no_partner(verdict) }
  claim @confirmations.has_released_before(@confirmations_due())
  claim every verdict in result.verdicts {
    every orphan in verdict.confirmations {
      @confirmations.taken.has(orphan) and not (old @confirmations.released).has(orphan)
    }
  }

  // Any late reversals are the oldest leftovers, so they're about to have what they were promised.
  @promised = Map()
  leftovers = @confirmations.release_before(@confirmations_due())

  // No payment has had any of them, since they were waiting, and each one's wait is over.
  prove every record in leftovers { not @standings.owners.has(record) }
  prove every record in leftovers { @is_confirmation_wait_over(@confirmations.dated(record)) }
  prove every record in leftovers { @is_left_over(record) }
  @decide_leftovers(leftovers.sorted_by(record => @turn(record)))
}

// A reversal may take back a confirmation of the same time, so it goes after those.
fn Desk.turn(self, record: Record) -> (Moment, Bool, Str) {
  from record

  (@confirmations.time_of(record), record.reverses is not none, record.id)
}

fn Desk.decide_leftovers(edit self, leftovers: [Record]) -> Decisions {
  proved require @has_opened_what_is_due() and @promised.is_empty()
  proved require every record in leftovers {
    @is_left_over(record) and leftovers.count_of(record) == 1
  }

  claim @has_only_changed_standings(old self)
  claim every record: Record {
    times_used(record, result.verdicts, result.follow_ups) == leftovers.count_of(record)
  }

  claim @standings.has_recorded(old @standings, result.verdicts, result.follow_ups)
  claim @are_right_leftovers(result.verdicts, result.follow_ups)
  claim every verdict in result.verdicts { is_orphan_among(verdict, leftovers) }

  var decisions = Decisions {}
  for at, record in leftovers {
    invariant @has_only_changed_standings(old self) and @standings.opened == old @standings.opened
    invariant every other, _ in @standings.owners {
      (old @standings.owners).has(other) or leftovers[..at].has(other)
    }

    invariant every other: Record {
      times_used(other, decisions.verdicts, decisions.follow_ups) == leftovers[..at].count_of(other)
    }

    invariant every verdict in decisions.verdicts { is_orphan_among(verdict, leftovers) }
    invariant payments_in(decisions.verdicts).is_empty()
    invariant @standings.has_recorded(old @standings, [], decisions.follow_ups)
    invariant @are_right_leftovers(decisions.verdicts, decisions.follow_ups)

    match @follow_up(record) {
      some(follow_up) => decisions.follow_ups.push(follow_up)
      none => decisions.verdicts.push(Verdict { outcome: :orphan, confirmations: [record] })
    }
  }

  decisions
}

// True if the record has just been given out because it's due, and no payment has had it.
spec fn Desk.is_left_over(self, record: Record) -> Bool {
  @confirmations.released.has(record)
    and not @standings.owners.has(record)
    and @confirmations.is_open_to(record)
    and @is_due_as_leftover(record)
}

spec fn Desk.has_opened_what_is_due(self) -> Bool {
  every payment in @payments.taken {
    @standings.opened.has(payment) or not @is_payment_wait_over(payment.time)
  }
}

spec fn is_orphan_among(verdict: Verdict, leftovers: [Record]) -> Bool {
  verdict.outcome is :orphan
    and verdict.payment is none
    and verdict.rival is none
    and verdict.confirmations.size == 1
    and every orphan in verdict.confirmations { leftovers.has(orphan) }
}

// True if each follow-up is due and has the right cause, and no orphan should have followed up a
// payment by its reference, which may have another.
pub spec fn Desk.are_right_leftovers(self, verdicts: [Verdict], follow_ups: [FollowUp]) -> Bool {
  (every follow_up in follow_ups { @is_due_follow_up(follow_up) }) and every verdict in verdicts {
    verdict.payment is not none or every orphan in verdict.confirmations { @causes_nothing(orphan) }
  }
}

spec fn Desk.is_due_follow_up(self, follow_up: FollowUp) -> Bool {
  @intake().is_right_cause(follow_up) and @is_due_as_leftover(follow_up.cause)
}

spec fn Desk.causes_nothing(self, confirmation: Record) -> Bool {
  every payment in @payments.taken {
    not @intake().follows_up(payment, confirmation) or @standings.room_for(payment) == 0
  }
}

fn Desk.follow_up(edit self, cause: Record) -> FollowUp? {
  proved require @is_left_over(cause) and @has_opened_what_is_due() and @promised.is_empty()
  claim @has_only_followed_up(old self, cause, result)
  claim if result is none { @causes_nothing(cause) }

  payment = try @payment_to_follow_up(cause)
  match @confirmations.reversed_by(cause) {
    some(confirmation) => @standings.take_back(@confirmations, payment, confirmation, cause)
    none => @standings.add(@confirmations, payment, cause)
  }
}

// Takes in a record that the processor's book has called late, if it's a reversal that will cause a
// follow-up. That comes when the desk next settles, since the reversal is overdue. Until then it's
// promised, so that another in the same chunk can't count on the same confirmation or follow-up.
fn Desk.admit_late_reversal(edit self, record: Record) -> Bool {
  proved require @confirmations.is_late(record)
  claim identical(self, Desk { ..old self, confirmations: @confirmations, promised: @promised })
  claim @confirmations.has_only_taken_in(old @confirmations)
  claim if result {
    may_come_late(record)
      and @confirmations.holds(record)
      and @confirmations.taken == old @confirmations.taken + [record]
      and not (old @confirmations.taken).has(record)
  } else {
    identical(@confirmations, old @confirmations)
  }

  confirmation_id = record.reverses else return false
  if record.time < long_ago { return false }  // No book takes one that old.
  payment = @payment_to_follow_up(record) else return false
  edit promised = @promised.get_or_insert(payment.id, [])
  if promised.has(confirmation_id) { return false }
  promised.push(confirmation_id)
  @confirmations.add(record)
  true
}

// Finds the payment that a record would follow up, unless it has no follow-up to spare.
fn Desk.payment_to_follow_up(self, cause: Record) -> Record? {
  proved require cause.reverses is not none or (@is_left_over(cause) and @has_opened_what_is_due())
  claim if result is some(payment) {
    @standings.room_for(payment) > 0
      and if cause.reverses is none {
        @payments.taken.has(payment) and @intake().follows_up(payment, cause)
      } else {
        @would_take_from(payment, cause)
      }
  } else {
    @causes_nothing(cause) or not @promised.is_empty()
  }

  payment = try if cause.reverses is none {
    @search().payment_to_follow_up(cause)
  } else {
    @payment_reversed_by(cause)
  }

  promised = @promised.get(payment.id)?.size else 0
  if @standings.follow_ups_left(payment) > promised { payment } else { none }
}

// Finds the payment that a reversal is in time to take a confirmation from, if both are remembered.
fn Desk.payment_reversed_by(self, reversal: Record) -> Record? {
  claim if result is some(payment) { @would_take_from(payment, reversal) }

  confirmation = try @confirmations.reversed_by(reversal)
  (paid_at, id) = try @standings.holder_of(confirmation)
  payment = try @payments.find(id)
  is_too_late = reversal.time > paid_at + @settings.longest_delay()
  if is_too_late or payment.time != paid_at { none } else { payment }
}

spec fn Desk.would_take_from(self, payment: Record, reversal: Record) -> Bool {
  reversal.reverses is some(id)
    and @confirmations.held(id) is some(confirmation)
    and @payments.holds(payment)
    and reverses(@settings.tolerance, reversal, confirmation)
    and reversal.time.micros() <= payment.time.micros() + @settings.longest_delay().micros()
    and @standings.is_held(confirmation)
    and @standings.owners.get(confirmation) == payment
}

spec fn Desk.has_only_changed_standings(self, before: Desk) -> Bool {
  identical(@payments, before.payments)
    and identical(@confirmations, before.confirmations)
    and identical(@before_deadline, before.before_deadline)
    and identical(@promised, before.promised)
    and @has_same_times(before)
}

// True if nothing has changed since the desk was `before`, but by this follow-up.
spec fn Desk.has_only_followed_up(self, before: Desk, cause: Record, given: FollowUp?) -> Bool {
  follow_up = given else return identical(self, before)
  @has_only_changed_standings(before)
    and follow_up.cause == cause
    and @is_due_follow_up(follow_up)
    and @standings.has_recorded(before.standings, [], [follow_up])
    and every record, _ in @standings.owners {
      before.standings.owners.has(record) or record == cause
    }
}
