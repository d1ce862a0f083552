// Finds the confirmations that could belong to a payment, and who else has a claim to them.
//
// Every search goes by the records' own times, and includes records that were already released. So
// it doesn't matter in which order the records came, or in which order the payments are decided.

import ./book { Book, Found, Likeness }
import ./record { Record }
import ./rules { Intake, looks_alike, names, shares_reference }
import ./settings { Settings }

pub type Search { pub payments: read Book, pub confirmations: read Book, pub settings: Settings }

pub spec fn Search.intake(self) -> Intake {
  Intake { settings: @settings, payments: @payments.taken, confirmations: @confirmations.taken }
}

// True if nothing has been forgotten that's dated from a window, the memory and so many tolerances
// before the record. Each step of a search may look one tolerance further back.
pub spec fn Search.sees_behind(self, record: Record, tolerances: Int) -> Bool {
  first = record.time.micros()
    - @settings.window.micros()
    - @settings.memory.micros()
    - tolerances * @settings.tolerance.micros()
  @payments.remembers_from(first)
    and @confirmations.remembers_from(first)
    and every payment in @payments.taken { payment.fee == 0 }
}

pub spec fn Search.can_judge(self, payment: Record) -> Bool {
  @payments.holds(payment) and @sees_behind(payment, 3)
}

// True if these are the ids of all of the payment's candidates, and of nothing else.
pub spec fn Search.are_candidates(self, payment: Record, ids: [Text]) -> Bool {
  (every id in ids {
    @confirmations.held(id) is some(confirmation) and @intake().fits(payment, confirmation)
  })
    and every confirmation in @confirmations.taken {
      not @intake().fits(payment, confirmation) or ids.has(confirmation.id)
    }
}

pub data Findings {
  ids: List<Text>,  // The confirmations that could belong to the payment, oldest first.
  rival: Text?,     // Another payment that one of them could belong to.
}

// Goes by the reference, and falls back on amount, terminal and time only if that finds nothing.
pub fn Search.find(self, payment: Record) -> Findings {
  proved require @can_judge(payment)
  claim @are_candidates(payment, result.ids) and result.ids.all_distinct(id => id)
  claim @intake().is_right_rival(payment, result.rival)

  findings = @find_by_reference(payment)
  if findings.ids.is_empty() { @find_by_likeness(payment) } else { findings }
}

// True if `find` would find something. It stops at the first, which matters when thousands share a
// reference or a price.
pub fn Search.has_candidates(self, payment: Record) -> Bool {
  proved require @can_judge(payment)
  claim result == @intake().has_candidates(payment)

  @has_own_confirmation(payment)
    or @confirmations_like(payment).any(confirmation => @is_open_to(payment, confirmation))
}

// Finds the payment that a confirmation goes to, if it's in no payment's verdict.
pub fn Search.payment_to_follow_up(self, confirmation: Record) -> Record? {
  proved require @sees_behind(confirmation, 0)
  claim if result is some(payment) {
    @payments.taken.has(payment) and @intake().follows_up(payment, confirmation)
  } else {
    every payment in @payments.taken { not @intake().follows_up(payment, confirmation) }
  }

  payment = try @payments_named_by(confirmation).first()
  is_too_early = confirmation.time < payment.time - @settings.tolerance
  has_another = @payments_named_by(confirmation).any(other => other.id != payment.id)
  if is_too_early or has_another { none } else { payment }
}

// Finds the ids of the waiting confirmations that the payment would get by follow-ups, and not by
// its verdict. They're the oldest, since it stops when it has more than `most`.
pub fn Search.late_confirmations(self, payment: Record, most: Size) -> Set<Text> {
  proved require @payments.holds(payment)
  proved require every confirmation in @confirmations.taken {
    confirmation.time < @confirmations.closed_before or @sees_behind(confirmation, 0)
  }

  claim every id in result {
    @confirmations.held(id) is some(confirmation) and @is_late_for(payment, confirmation)
  }

  claim result.size > most or every confirmation in @confirmations.taken {
    not @is_late_for(payment, confirmation) or result.has(confirmation.id)
  }

  is_decided = @payments.is_released(payment.id)
  var ids = Set<Text>()
  for confirmation in @confirmations_to_try(payment) {
    invariant every other in _rest.remaining() {
      @confirmations.holds(other)
        and @confirmations.taken.has(other)
        and other.time >= @confirmations.closed_before
    }

    invariant every id in ids {
      @confirmations.held(id) is some(other) and @is_late_for(payment, other)
    }

    invariant every other in @confirmations.taken {
      not @is_late_for(payment, other) or ids.has(other.id) or _rest.remaining().has(other)
    }

    is_candidate = not is_decided and confirmation.time <= payment.time + @settings.window
    if is_candidate or @confirmations.is_released(confirmation.id) { continue }
    if @payment_to_follow_up(confirmation) == payment { _ = ids.add(confirmation.id) }
    if ids.size > most { break }
  }

  ids
}

pub spec fn Search.is_late_for(self, payment: Record, confirmation: Record) -> Bool {
  not @confirmations.released.has(confirmation)
    and @intake().follows_up(payment, confirmation)
    and (@payments.released.has(payment) or not shares_reference(@settings, payment, confirmation))
}

// This leaves out the times that are tied to another payment too, or a lookup would go through
// everything when one reference is used for all.
fn Search.confirmations_to_try(self, payment: Record) -> Found<Text> {
  proved require @payments.holds(payment)
  claim every confirmation in result.remaining() {
    @confirmations.holds(confirmation)
      and @confirmations.taken.has(confirmation)
      and confirmation.time >= @confirmations.closed_before
  }

  claim every confirmation in @confirmations.taken {
    not @is_late_for(payment, confirmation) or result.remaining().has(confirmation)
  }

  var first = max(payment.time - @settings.tolerance, @confirmations.closed_before)
  var last = payment.time + @settings.longest_delay()
  (earlier, later) = @payments.neighbors(payment)
  if earlier is some(id) {
    first = max(first, @payments.record(id).time + @settings.longest_delay())
  }

  if later is some(id) {
    last = min(last, @payments.record(id).time - @settings.longest_lead())
  }

  @confirmations.with_reference(payment.reference, first, last)
}

fn Search.find_by_reference(self, payment: Record) -> Findings {
  proved require @can_judge(payment)
  claim result.ids.all_distinct(id => id)
  claim result.ids.is_empty() == not @intake().has_own_confirmation(payment)
  claim if not result.ids.is_empty() { @are_candidates(payment, result.ids) }
  claim if not result.ids.is_empty() { @intake().is_right_rival(payment, result.rival) }

  var findings = Findings { ids: [], rival: none }
  for confirmation in @confirmations_by_reference(payment) {
    invariant every other in _rest.remaining() {
      @confirmations.holds(other)
        and @confirmations.taken.has(other)
        and shares_reference(@settings, payment, other)
    }

    invariant has_no_repeat(findings.ids, _rest.remaining())
    invariant findings.ids.is_empty() or @intake().has_own_confirmation(payment)
    invariant if @intake().has_own_confirmation(payment) {
      @is_found_so_far(payment, findings, _rest.remaining())
    }

    findings.ids.push(confirmation.id)
    if findings.rival is none { findings.rival = @rival_by_reference(payment, confirmation) }
  }

  findings
}

// A record that its reference pairs with something takes no part here, as a candidate or a rival.
fn Search.find_by_likeness(self, payment: Record) -> Findings {
  proved require @can_judge(payment) and not @intake().has_own_confirmation(payment)
  claim @are_candidates(payment, result.ids) and result.ids.all_distinct(id => id)
  claim @intake().is_right_rival(payment, result.rival)

  var findings = Findings { ids: [], rival: none }
  for confirmation in @confirmations_like(payment) {
    invariant every other in _rest.remaining() {
      @confirmations.holds(other)
        and @confirmations.taken.has(other)
        and looks_alike(@settings, payment, other)
    }

    invariant has_no_repeat(findings.ids, _rest.remaining())
    invariant @is_found_so_far(payment, findings, _rest.remaining())

    if not @is_open_to(payment, confirmation) { continue }
    findings.ids.push(confirmation.id)
    if findings.rival is none { findings.rival = @rival_by_likeness(payment, confirmation) }
  }

  findings
}

// True if the findings are right, but for the confirmations that are still to be looked at.
spec fn Search.is_found_so_far(self, payment: Record, findings: Findings, rest: [Record]) -> Bool {
  intake = @intake()
  (every id in findings.ids {
    @confirmations.held(id) is some(confirmation) and intake.fits(payment, confirmation)
  })
    and (findings.rival is none or intake.is_right_rival(payment, findings.rival))
    and every confirmation in intake.confirmations {
      if intake.fits(payment, confirmation) and not rest.has(confirmation) {
        findings.ids.has(confirmation.id)
          and (findings.rival is not none or intake.is_only_for(payment, confirmation))
      }
    }
}

// True if no id has been found twice, or is still to come.
spec fn has_no_repeat(ids: [Text], rest: [Record]) -> Bool {
  ids.all_distinct(id => id) and every other in rest { not ids.has(other.id) }
}

fn Search.is_open_to(self, payment: Record, confirmation: Record) -> Bool {
  proved require @sees_behind(confirmation, 0)
  claim result
    == ((payment.reference is none or confirmation.reference is none)
      and not @intake().has_own_payment(confirmation))

  may_fall_back(payment, confirmation) and @payments_named_by(confirmation).first() is none
}

fn Search.rival_by_likeness(self, payment: Record, confirmation: Record) -> Text? {
  proved require @payments.holds(payment) and @sees_behind(confirmation, 2)
  proved require not @intake().has_own_payment(confirmation)
  claim if result is some(id) {
    @intake().is_rival(id, payment, confirmation)
  } else {
    @intake().is_only_for(payment, confirmation)
  }

  @payments_like(confirmation)
    .first_where(other => {
      other.id != payment.id
        and may_fall_back(other, confirmation)
        and not @has_own_confirmation(other)
    })?.id
}

pub fn Search.has_own_confirmation(self, payment: Record) -> Bool {
  proved require @sees_behind(payment, 1)
  claim result == @intake().has_own_confirmation(payment)

  @confirmations_by_reference(payment).first() is not none
}

fn Search.rival_by_reference(self, payment: Record, confirmation: Record) -> Text? {
  proved require @payments.holds(payment) and @sees_behind(confirmation, 0)
  proved require shares_reference(@settings, payment, confirmation)
  claim if result is some(id) {
    @intake().is_rival(id, payment, confirmation)
  } else {
    @intake().is_only_for(payment, confirmation)
  }

  prove @intake().has_own_payment(confirmation)
  @payments_by_reference(confirmation).first_where(other => other.id != payment.id)?.id
}

// Two records that both have references are only ever paired by those. Otherwise someone else's
// confirmation could hide a missing one.
fn may_fall_back(payment: Record, confirmation: Record) -> Bool {
  payment.reference is none or confirmation.reference is none
}

// A confirmation is in time from a little before its payment, since clocks differ, to the deadline.
fn Search.confirmations_by_reference(self, payment: Record) -> Found<Text> {
  proved require @sees_behind(payment, 1)
  claim every confirmation in result.remaining() {
    @confirmations.holds(confirmation)
      and @confirmations.taken.has(confirmation)
      and shares_reference(@settings, payment, confirmation)
  }

  claim every confirmation in @confirmations.taken {
    not shares_reference(@settings, payment, confirmation) or result.remaining().has(confirmation)
  }

  @confirmations.with_reference_of(payment, before: @settings.tolerance, after: @settings.window)
}

fn Search.payments_by_reference(self, confirmation: Record) -> Found<Text> {
  proved require @sees_behind(confirmation, 0)
  claim every payment in result.remaining() {
    @payments.holds(payment)
      and @payments.taken.has(payment)
      and shares_reference(@settings, payment, confirmation)
  }

  claim every payment in @payments.taken {
    not shares_reference(@settings, payment, confirmation) or result.remaining().has(payment)
  }

  @payments.with_reference_of(confirmation, before: @settings.window, after: @settings.tolerance)
}

// This looks much further than the deadline, or a late confirmation could settle someone else's
// payment.
fn Search.payments_named_by(self, confirmation: Record) -> Found<Text> {
  proved require @sees_behind(confirmation, 0)
  claim every payment in result.remaining() {
    @payments.holds(payment)
      and @payments.taken.has(payment)
      and names(@settings, payment, confirmation)
  }

  claim every payment in @payments.taken {
    not names(@settings, payment, confirmation) or result.remaining().has(payment)
  }

  @payments.with_reference_of(
    confirmation,
    before: @settings.longest_delay(),
    after: @settings.longest_lead(),
  )
}

fn Search.confirmations_like(self, payment: Record) -> Found<Likeness> {
  proved require @sees_behind(payment, 1) and payment.fee == 0
  claim every confirmation in result.remaining() {
    @confirmations.holds(confirmation)
      and @confirmations.taken.has(confirmation)
      and looks_alike(@settings, payment, confirmation)
  }

  claim every confirmation in @confirmations.taken {
    not looks_alike(@settings, payment, confirmation) or result.remaining().has(confirmation)
  }

  @confirmations.like(payment, before: @settings.tolerance, after: @settings.fallback_window())
}

fn Search.payments_like(self, confirmation: Record) -> Found<Likeness> {
  proved require @sees_behind(confirmation, 0)
  claim every payment in result.remaining() {
    @payments.holds(payment)
      and @payments.taken.has(payment)
      and looks_alike(@settings, payment, confirmation)
  }

  claim every payment in @payments.taken {
    not looks_alike(@settings, payment, confirmation) or result.remaining().has(payment)
  }

  @payments.like(confirmation, before: @settings.fallback_window(), after: @settings.tolerance)
}
