// Says where a payment stands, counting the records that have yet to cause their follow-ups.

part of desk

// Says where a payment stands, or returns none if it's neither waiting nor remembered.
pub fn Desk.lookup(self, id: Str) -> PaymentStatus? {
  proved require @standings.opened == @payments.released
  claim result?.payment == @payments.held(id)
  claim if result is some(status) { @is_right_answer(status) }
  claim if result is some(status) and @has_room_for_all(status.payment) {
    every part: Record {
      status.confirmations.has(part)
        == (@has_come_for(status.payment, part) and not @is_reversed(status.payment, part))
    }
  }

  payment = try @payments.find(id)
  start = @standing_so_far(payment)
  causes = @causes_to_come(payment, start)
  confirmations = @after_follow_ups(start.confirmations, causes)

  // Each cause adds a confirmation that has come, or only takes back what's reversed.
  prove every cause in causes {
    @confirmations.taken.has(cause) and (cause.reverses is not none or @is_to_add(payment, cause))
  }

  prove every part: Record {
    @is_reversed(payment, part)
      or every cause in causes { not reverses(@settings.tolerance, cause, part) }
  }

  var outcome = start.outcome
  if not causes.is_empty() { outcome = judge(payment, confirmations, start.is_contested) }

  // To call it unconfirmed while its confirmation may still be on its way would be a false alarm.
  is_provisional = not causes.is_empty() or not @payments.is_released(id)
  if is_provisional and outcome is :unconfirmed and @is_before_deadline(payment) {
    outcome = :undecided
  }

  PaymentStatus { payment, outcome, confirmations, is_provisional }
}

// Where a payment stands before any follow-ups that are still to come.
fn Desk.standing_so_far(self, payment: Record) -> Standing {
  proved require @payments.holds(payment) and @standings.opened == @payments.released
  claim @is_start(payment, result)
  claim if @payments.released.has(payment) {
    @standings.is_last_word(payment, result.outcome, result.confirmations)
  } else {
    any rival: Text? {
      @intake().is_right(Verdict {
        outcome: result.outcome,
        payment,
        confirmations: result.confirmations,
        rival,
      })
    }
  }

  if @payments.is_released(payment.id) { return @standings.get(@confirmations, payment) }
  (standing, _) = @assess(payment)
  standing
}

// The records that would cause follow-ups for the payment, in turn, and no more than it may have.
// A reversal that was an orphan before its confirmation came is among them, though it will cause
// none, since that money has still been taken back.
fn Desk.causes_to_come(self, payment: Record, start: Standing) -> List<Record> {
  proved require @payments.holds(payment) and @is_start(payment, start)
  claim every cause in result { @bears_on(payment, cause) }
  claim result.is_empty() == not @has_follow_up_to_come(payment)
  claim if @has_room_for_all(payment) { @are_all_causes(payment, result) }

  var causes = @find_causes(payment, start)
  causes.sort_by(record => @turn(record))
  proof causes_fit(self, payment, causes)
  causes.truncate(start.follow_ups_left)
  causes
}

// If the payment has room for all that bear on it, then no list of those is too long.
proof fn causes_fit(desk: Desk, payment: Record, causes: [Record]) {
  spec all = desk.confirmations.taken.filter(record => desk.bears_on(payment, record))

  require causes.all_distinct(cause => cause)
  require every cause in causes {
    desk.confirmations.taken.has(cause) and desk.bears_on(payment, cause)
  }

  claim not desk.has_room_for_all(payment) or causes.size <= desk.standings.room_for(payment)

  pigeonhole(causes, cause => cause, all)
}

// Finds those records, in no order. It may stop once it has more than the payment has room for.
fn Desk.find_causes(self, payment: Record, start: Standing) -> List<Record> {
  proved require @payments.holds(payment) and @is_start(payment, start)
  claim result.all_distinct(cause => cause)
  claim every cause in result {
    @confirmations.taken.has(cause) and @bears_on(payment, cause)
  }

  claim result.size > start.follow_ups_left or @are_all_causes(payment, result)
  claim result.size > 0 or every record in @confirmations.taken { not @bears_on(payment, record) }

  var ids = @ids_to_add(payment, start)
  parts = start.confirmations + @confirmations.records(ids)
  prove every part in start.confirmations { @starts_with(payment, part) }
  prove every part in parts { @has_come_for(payment, part) and part.reverses is none }
  prove ids.size > start.follow_ups_left
    or every part: Record { not @has_come_for(payment, part) or parts.has(part) }
  @add_reversals(edit ids, payment, parts)
  causes = @confirmations.records(ids)
  prove every part in parts {
    not @is_reversed(payment, part) or any cause in causes { @takes_back(payment, cause, part) }
  }

  causes
}

// The ids of the confirmations that the payment would get by follow-ups, or of too many for it.
fn Desk.ids_to_add(self, payment: Record, start: Standing) -> Set<Text> {
  proved require @payments.holds(payment) and @is_start(payment, start)
  claim every id in result {
    @confirmations.held(id) is some(record) and @is_to_add(payment, record)
  }

  claim result.size > start.follow_ups_left or every record in @confirmations.taken {
    not @is_to_add(payment, record) or result.has(record.id)
  }

  @search().late_confirmations(payment, start.follow_ups_left)
}

// Adds the id of the reversal that would take each of these confirmations from the payment, if any.
fn Desk.add_reversals(self, edit ids: Set<Text>, payment: Record, parts: [Record]) {
  proved require every part in parts { @has_come_for(payment, part) and part.reverses is none }
  proved require @all_bear_on(payment, ids)
  claim @all_bear_on(payment, ids)
  claim ids.size >= (old ids).size and every id in old ids { ids.has(id) }
  claim every part in parts { @has_reversal_in(ids, payment, part) }

  last = payment.time + @settings.longest_delay()
  for at, part in parts {
    invariant @all_bear_on(payment, ids)
    invariant ids.size >= (old ids).size and every id in old ids { ids.has(id) }
    invariant every other in parts[..at] { @has_reversal_in(ids, payment, other) }

    if @confirmations.first_reversal_of(part, last) is some(reversal) {
      prove @takes_back(payment, reversal, part) and @confirmations.taken.has(reversal)
      prove @bears_on(payment, reversal)
      _ = ids.add(reversal.id)
    }
  }
}

spec fn Desk.all_bear_on(self, payment: Record, ids: Set<Text>) -> Bool {
  every id in ids {
    @confirmations.held(id) is some(record) and @bears_on(payment, record)
  }
}

// True if one of the ids is of a reversal that takes the confirmation back, or else none does.
spec fn Desk.has_reversal_in(self, ids: Set<Text>, payment: Record, confirmation: Record) -> Bool {
  not @is_reversed(payment, confirmation) or any record in @confirmations.taken {
    ids.has(record.id) and @takes_back(payment, record, confirmation)
  }
}

// What a payment that holds these would hold after the follow-ups, by time and then id.
fn Desk.after_follow_ups(self, take held: List<Record>, causes: [Record]) -> List<Record> {
  claim if causes.is_empty() { result == old held }
  claim every part: Record {
    result.has(part)
      == (((old held).has(part) or (causes.has(part) and part.reverses is none))
        and every cause in causes { not reverses(@settings.tolerance, cause, part) })
  }

  if causes.is_empty() { return held }
  var parts = held + causes.filter(cause => cause.reverses is none)
  parts.retain(part => not causes.any(cause => @confirmations.can_reverse(cause, part)))
  parts.sort_by(part => (part.time, part.id[..]))
  parts
}

// What has to be true of any answer to a lookup.
pub spec fn Desk.is_right_answer(self, status: PaymentStatus) -> Bool {
  payment = status.payment
  if @has_follow_up_to_come(payment) { return status.is_provisional and @is_right_forecast(status) }
  if not @payments.released.has(payment) {
    return status.is_provisional and @is_right_so_far(status)
  }

  not status.is_provisional
    and @standings.is_last_word(payment, status.outcome, status.confirmations)
}

// What has to be true of an answer that counts follow-ups to come, even if there's no room for all.
spec fn Desk.is_right_forecast(self, status: PaymentStatus) -> Bool {
  payment = status.payment
  parts = status.confirmations
  is_too_soon = parts.is_empty() and not @is_past_deadline(payment.time)

  (every part in parts { @has_come_for(payment, part) })
    and (every part: Record {
      not @starts_with(payment, part) or parts.has(part) or @is_reversed(payment, part)
    })
    and match status.outcome {
      :undecided => is_too_soon
      :unconfirmed => parts.is_empty() and not is_too_soon
      else => is_borne_out(status.outcome, payment, parts)
    }
}

// What has to be true of any other provisional answer. It lists each candidate that's waiting, and
// says what a verdict would have to, but raises no alarm before the deadline.
spec fn Desk.is_right_so_far(self, status: PaymentStatus) -> Bool {
  payment = status.payment
  parts = status.confirmations
  is_too_soon = not @intake().has_candidates(payment) and not @is_past_deadline(payment.time)

  @are_waiting_candidates(payment, parts)
    and if is_too_soon {
      status.outcome is :undecided
    } else {
      any rival: Text? {
        @intake()
          .is_right(Verdict { outcome: status.outcome, payment, confirmations: parts, rival })
      }
    }
}

// True if the confirmation is in the list that a lookup starts from. That's what was last reported,
// or before the verdict, the candidates that are waiting.
spec fn Desk.starts_with(self, payment: Record, confirmation: Record) -> Bool {
  if @payments.released.has(payment) { return @standings.last_listed(payment).has(confirmation) }
  @is_waiting(confirmation) and @intake().fits(payment, confirmation)
}

// True if the confirmation is waiting to cause a follow-up for the payment.
spec fn Desk.is_to_add(self, payment: Record, confirmation: Record) -> Bool {
  @is_waiting(confirmation)
    and @intake().follows_up(payment, confirmation)
    and not @starts_with(payment, confirmation)
}

pub spec fn Desk.has_come_for(self, payment: Record, confirmation: Record) -> Bool {
  @starts_with(payment, confirmation) or @is_to_add(payment, confirmation)
}

// True if the reversal is waiting or remembered, and in time to take that from the payment.
spec fn Desk.takes_back(self, payment: Record, reversal: Record, confirmation: Record) -> Bool {
  deadline = payment.time.micros() + @settings.window.micros()
  @confirmations.holds(reversal)
    and reverses(@settings.tolerance, reversal, confirmation)
    and reversal.time.micros() <= deadline + @settings.memory.micros()
}

pub spec fn Desk.is_reversed(self, payment: Record, confirmation: Record) -> Bool {
  any reversal in @confirmations.taken { @takes_back(payment, reversal, confirmation) }
}

// True if the record would change the list that a lookup starts from.
spec fn Desk.bears_on(self, payment: Record, record: Record) -> Bool {
  @is_to_add(payment, record) or any part: Record {
    @has_come_for(payment, part) and @takes_back(payment, record, part)
  }
}

pub spec fn Desk.has_follow_up_to_come(self, payment: Record) -> Bool {
  @standings.room_for(payment) > 0
    and any record in @confirmations.taken { @bears_on(payment, record) }
}

// True if these are all the confirmations to add, and a reversal of each that's reversed.
spec fn Desk.are_all_causes(self, payment: Record, causes: [Record]) -> Bool {
  (every record in @confirmations.taken { not @is_to_add(payment, record) or causes.has(record) })
    and every part: Record {
      if @has_come_for(payment, part) and @is_reversed(payment, part) {
        any cause in causes { @takes_back(payment, cause, part) }
      }
    }
}

spec fn Desk.is_start(self, payment: Record, start: Standing) -> Bool {
  start.follow_ups_left == @standings.room_for(payment)
    and (every part in start.confirmations {
      part.reverses is none and @confirmations.released.has(part) == @payments.released.has(payment)
    })
    and every part: Record { start.confirmations.has(part) == @starts_with(payment, part) }
}

// True if the payment could have a follow-up for each such record.
pub spec fn Desk.has_room_for_all(self, payment: Record) -> Bool {
  @confirmations.taken.count(record => @bears_on(payment, record)) <= @standings.room_for(payment)
}
