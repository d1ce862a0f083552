// Gives each payment its verdict, once no rival for its candidates can turn up.

part of desk

fn Desk.decide_payments(edit self) -> List<Verdict> {
  claim @standings.has_recorded(old @standings, result, [])
  claim @has_released(old self, result, [])
  claim @confirmations.released == old @confirmations.released + confirmations_in(result)
  claim @has_same_times(old self) and @has_same_intake_and_cutoffs(old self)
  claim identical(@before_deadline, old @before_deadline)
  claim every verdict in result { @is_sound(verdict) }
  claim every verdict in result { @leaves_no_partner(verdict) }
  claim @payments.has_released_before(@payments_due())
  claim every verdict in result { verdict.payment is not none }

  due = @payments_due()
  var verdicts = List<Verdict>()
  while @payments.release_oldest(due) is some(payment) { verdicts.push(@decide(payment)) }
  verdicts
}

// Releases all of a payment's candidates with it, whatever the outcome.
fn Desk.decide(edit self, payment: Record) -> Verdict {
  proved require @payments.released.has(payment) and payment.time >= @payments.closed_before
  proved require not @standings.opened.has(payment)
  claim @has_same_times(old self) and @has_same_intake_and_cutoffs(old self)
  claim result.payment == payment
  claim identical(@before_deadline, old @before_deadline)
  claim @payments.released == old @payments.released
  claim @confirmations.released == old @confirmations.released + result.confirmations
  claim @intake().is_right(result) and @leaves_no_partner(result)
  claim @standings.has_recorded(old @standings, [result], [])

  findings = @search().find(payment)
  is_contested = @is_contested(findings)
  spec before = self
  prove is_contested
    == (findings.rival is not none or any part in @confirmations.taken {
      @intake().fits(payment, part) and @confirmations.released.has(part)
    })

  confirmations = @confirmations.release_all(findings.ids)
  prove @intake() == before.intake()
  prove every part: Record {
    confirmations.has(part)
      == (@confirmations.taken.has(part)
        and @intake().fits(payment, part)
        and not before.confirmations.released.has(part))
  }

  prove is_contested
    == (findings.rival is not none or any part in @confirmations.taken {
      @intake().fits(payment, part) and not confirmations.has(part)
    })

  outcome = judge(payment, confirmations, is_contested)
  prove @intake().is_right(Verdict { outcome, payment, confirmations, rival: findings.rival })
  standing = Standing { outcome, confirmations, is_contested }
  @standings.open(payment, standing)
  Verdict { outcome, payment, confirmations: take standing.confirmations, rival: findings.rival }
}

// A candidate that isn't waiting has gone to an earlier payment.
fn Desk.is_contested(self, findings: Findings) -> Bool {
  proved require every id in findings.ids { @confirmations.held(id) is not none }

  findings.rival is not none or findings.ids.any(id => @confirmations.is_released(id))
}

// What has to be true of any verdict when it's given.
pub spec fn Desk.is_sound(self, verdict: Verdict) -> Bool {
  @intake().is_right(verdict) and match verdict.payment {
    some(payment) if verdict.outcome is :unconfirmed => @is_past_deadline(payment.time)
    some(payment) => @is_payment_wait_over(payment.time)
    none => every orphan in verdict.confirmations { @is_due_as_leftover(orphan) }
  }
}

// True if nothing is left waiting that the verdict's record could have been paired with. So a
// candidate that a payment's verdict leaves out is in another, and no waiting payment wants an
// orphan.
pub spec fn Desk.leaves_no_partner(self, verdict: Verdict) -> Bool {
  if verdict.payment is some(payment) {
    @has_released_candidates(payment)
  } else {
    every payment in @payments.taken {
      @payments.released.has(payment)
        or every orphan in verdict.confirmations { not @intake().fits(payment, orphan) }
    }
  }
}

spec fn Desk.has_released_candidates(self, payment: Record) -> Bool {
  every confirmation in @confirmations.taken {
    not @intake().fits(payment, confirmation) or @confirmations.released.has(confirmation)
  }
}
