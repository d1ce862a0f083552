// Gives each payment its verdict, once no rival for its candidates can turn up.

part of desk

fn Desk.decide_payments(edit self) -> List<Verdict> {
  claim @standings.has_recorded(old @standings, result, [])
  claim @has_released(old self, result, [])
  claim @confirmations.released == old @confirmations.released + confirmations_in(result)
  claim @has_same_times(old self) and @has_same_intake_and_cutoffs(old self)
  claim identical(@before_deadline, old @before_deadline)
  claim every verdict in result { @is_sound(verdict) }
  claim every verdict in result { @leaves_no_partner(verdict) }
  claim @payments.has_released_before(@payments_due())
  claim every verdict in result { verdict.payment is not none }

  due = @payments_due()
  var verdicts = List<Verdict>()
  while @payments.release_oldest(due) is some(payment) { verdicts.push(@decide(payment)) }
  verdicts
}

// Releases all of a payment's candidates with it, whatever the outcome.
fn Desk.decide(edit self, payment: Record) -> Verdict {
  proved require @payments.released.has(payment) and payment.time >= @payments.closed_before
  proved require not @standings.opened.has(payment)
  claim @has_same_times(old self) and @has_same_intake_and_cutoffs(old self)
  claim result.payment == payment
  claim identical(@before_deadline, old @before_deadline)
  claim @payments.released == old @payments.released
  claim @confirmations.released == old @confirmations.released + result.confirmations
  claim @intake().is_right(result) and @leaves_no_partner(result)
  claim @standings.has_recorded(old @standings, [result], [])

  (standing, rival) = @assess(payment)
  @confirmations.release_all(standing.confirmations)
  @standings.open(payment, standing)
  Verdict { outcome: standing.outcome, payment, confirmations: take standing.confirmations, rival }
}

// Works out the verdict that a payment would get now, and the id of any rival. It releases nothing.
fn Desk.assess(self, payment: Record) -> (Standing, Text?) {
  spec parts = result.0.confirmations

  proved require @payments.holds(payment) and payment.time >= @payments.closed_before
  claim @intake()
    .is_right(Verdict { outcome: result.0.outcome, payment, confirmations: parts, rival: result.1 })
  claim @are_waiting_candidates(payment, parts) and parts.all_distinct(part => part)
  claim result.0.follow_ups_left == max_follow_ups

  findings = @search().find(payment)
  confirmations = @confirmations.waiting_among(findings.ids)
  prove @are_waiting_candidates(payment, confirmations)

  // A candidate that isn't waiting has gone to an earlier payment.
  is_contested = findings.rival is not none or confirmations.size < findings.ids.size
  prove is_contested
    == (findings.rival is not none or any part in @confirmations.taken {
      @intake().fits(payment, part) and not confirmations.has(part)
    })

  outcome = judge(payment, confirmations, is_contested)
  prove @intake().is_right(Verdict { outcome, payment, confirmations, rival: findings.rival })
  (Standing { outcome, confirmations, is_contested }, findings.rival)
}

// True if these are just the payment's candidates that no verdict has listed.
spec fn Desk.are_waiting_candidates(self, payment: Record, parts: [Record]) -> Bool {
  every part: Record {
    parts.has(part) == (@is_waiting(part) and @intake().fits(payment, part))
  }
}

spec fn Desk.is_waiting(self, record: Record) -> Bool {
  @confirmations.taken.has(record) and not @confirmations.released.has(record)
}

// What has to be true of any verdict when it's given.
pub spec fn Desk.is_sound(self, verdict: Verdict) -> Bool {
  @intake().is_right(verdict) and match verdict.payment {
    some(payment) if verdict.outcome is :unconfirmed => @is_past_deadline(payment.time)
    some(payment) => @is_payment_wait_over(payment.time)
    none => every orphan in verdict.confirmations { @is_due_as_leftover(orphan) }
  }
}

// True if nothing is left waiting that the verdict's record could have been paired with. So a
// candidate that a payment's verdict leaves out is in another, and no waiting payment wants an
// orphan.
pub spec fn Desk.leaves_no_partner(self, verdict: Verdict) -> Bool {
  if verdict.payment is some(payment) {
    @has_released_candidates(payment)
  } else {
    every payment in @payments.taken {
      @payments.released.has(payment)
        or every orphan in verdict.confirmations { not @intake().fits(payment, orphan) }
    }
  }
}

spec fn Desk.has_released_candidates(self, payment: Record) -> Bool {
  every confirmation in @confirmations.taken {
    not @intake().fits(payment, confirmation) or @confirmations.released.has(confirmation)
  }
}
