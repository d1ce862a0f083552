// The matching rules written the slow and obvious way, over two whole feeds at once. It's taken
// from the rules' words, and calls none of the library's code.

import /core/record { Feed, Line, Record }
import /core/settings { Settings }
import /core/verdict { FollowUp, Outcome, PaymentStatus, Verdict }

pub data World { settings: Settings, payments: List<Record>, confirmations: List<Record> }

fn World.shares_reference(self, payment: Record, confirmation: Record) -> Bool {
  delay = confirmation.time - payment.time
  payment.reference is not none
    and payment.reference == confirmation.reference
    and -@settings.tolerance <= delay <= @settings.window
}

fn World.names(self, payment: Record, confirmation: Record) -> Bool {
  deadline = payment.time + @settings.window
  payment.reference is not none
    and payment.reference == confirmation.reference
    and confirmation.time >= payment.time - @settings.window - @settings.tolerance
    and confirmation.time <= deadline + @settings.memory
}

fn World.looks_alike(self, payment: Record, confirmation: Record) -> Bool {
  payment.terminal is not none
    and payment.terminal == confirmation.terminal
    and payment.amount == confirmation.amount + confirmation.fee
    and (confirmation.time - payment.time).abs() <= @settings.tolerance
    and confirmation.time <= payment.time + @settings.window
    and not (payment.reference is not none and confirmation.reference is not none)
    and not @confirmations.any(other => @shares_reference(payment, other))
    and not @payments.any(other => @names(other, confirmation))
}

fn World.fits(self, payment: Record, confirmation: Record) -> Bool {
  @shares_reference(payment, confirmation) or @looks_alike(payment, confirmation)
}

// The ids of the other payments that one of this payment's candidates fits.
pub fn World.rivals(self, payment: Record) -> List<Text> {
  candidates = @confirmations.filter(confirmation => @fits(payment, confirmation))
  @payments
    .filter(other => other != payment and candidates.any(candidate => @fits(other, candidate)))
    .map(other => other.id)
}

pub fn World.outcome(self, payment: Record) -> Outcome {
  candidates = @confirmations.filter(confirmation => @fits(payment, confirmation))
  outcome_with(payment, candidates, @is_contested(payment, candidates))
}

// Another payment could have one of its candidates, or has had one that it doesn't list.
fn World.is_contested(self, payment: Record, listed: [Record]) -> Bool {
  not @rivals(payment).is_empty()
    or @confirmations.any(other => @fits(payment, other) and not listed.has(other))
}

fn outcome_with(payment: Record, candidates: [Record], is_contested: Bool) -> Outcome {
  amounts = candidates.map(candidate => candidate.amount + candidate.fee)
  terminals = Set.of(candidates.filter_map(candidate => candidate.terminal))

  if is_contested { return :ambiguous }
  if candidates.is_empty() { return :unconfirmed }
  if amounts.count(amount => amount == payment.amount) >= 2 { return :ambiguous }
  if payment.terminal is some(ours) and terminals.any(theirs => theirs != ours) {
    return :wrong_terminal
  }

  if amounts.sum() == payment.amount { return :matched }
  if amounts.sum() < payment.amount { :short } else { :over }
}

fn World.can_take_back(self, reversal: Record, confirmation: Record) -> Bool {
  reversal.reverses == confirmation.id
    and confirmation.reverses is none
    and confirmation.time - reversal.time <= @settings.tolerance
}

// A reversal that's a little early counts as dated with its confirmation.
fn World.counts_as_dated(self, record: Record) -> Moment {
  confirmation = @confirmations.first_where(other => @can_take_back(record, other))
  max(record.time, confirmation?.time else record.time)
}

fn World.in_turn(self, records: [Record]) -> List<Record> {
  records.sorted_by(
    record => (@counts_as_dated(record), record.reverses is not none, record.id[..])
  )
}

pub data Story {
  verdicts: List<Verdict> = [],
  follow_ups: List<FollowUp> = [],
  contested: List<Record> = [],  // The payments that were so at their verdicts.
}

pub fn Story.add_verdict(edit self, world: World, verdict: Verdict) {
  @verdicts.push(verdict)
  if verdict.payment is some(payment) and world.is_contested(payment, verdict.confirmations) {
    @contested.push(payment)
  }
}

// True if one of the processor's records is in a verdict, or has caused a follow-up.
fn Story.has_used(self, record: Record) -> Bool {
  @verdicts.any(verdict => verdict.confirmations.has(record))
    or @follow_ups.any(follow_up => follow_up.cause == record)
}

// Every verdict, with no rival filled in, and every follow-up. A confirmation goes with the first
// payment that it fits.
pub fn World.story(self) -> Story {
  var story = Story {}
  var left = @confirmations.sorted_by(record => (record.time, record.id[..]))
  for payment in @payments.sorted_by(record => (record.time, record.id[..])) {
    confirmations = left.filter(confirmation => @fits(payment, confirmation))
    left.retain(confirmation => not @fits(payment, confirmation))
    story.add_verdict(self, Verdict { outcome: @outcome(payment), payment, confirmations })
  }

  @add_leftovers(edit story, left)
  story
}

pub fn World.add_leftovers(self, edit story: Story, records: [Record]) {
  for record in @in_turn(records) {
    match @follow_up(story, record) {
      some(follow_up) => story.follow_ups.push(follow_up)
      none => story.verdicts.push(Verdict { outcome: :orphan, confirmations: [record] })
    }
  }
}

// The last outcome that a payment was given, and the confirmations that were listed with it.
pub fn Story.last_word(self, payment: Record) -> (Outcome, List<Record>) {
  if @follow_ups.last_where(follow_up => follow_up.payment == payment) is some(follow_up) {
    return (follow_up.outcome, follow_up.confirmations)
  }

  verdict = @verdicts.first_where(verdict => verdict.payment == payment) else panic("it has one")
  (verdict.outcome, verdict.confirmations)
}

fn World.follow_up(self, story: Story, cause: Record) -> FollowUp? {
  tied = @payments.filter(payment => @names(payment, cause))
  for payment in story.verdicts.filter_map(verdict => verdict.payment) {
    if cause.time > payment.time + @settings.window + @settings.memory { continue }
    if story.follow_ups.count(follow_up => follow_up.payment == payment) == 100 { continue }
    (was, held) = story.last_word(payment)
    confirmations = if tied == [payment] and cause.time >= payment.time - @settings.tolerance {
      (held + [cause]).sorted_by(record => (record.time, record.id[..]))
    } else if held.any(record => @can_take_back(cause, record)) {
      held.filter(record => record.id != cause.reverses)
    } else {
      continue
    }

    outcome = outcome_with(payment, confirmations, story.contested.has(payment))
    return FollowUp { outcome, was, payment, cause, confirmations }
  }

  none
}

// What has been read so far, and how far each feed has got.
pub data Progress { world: World, ledger: Moment, processor: Moment }

pub fn Progress.of(settings: Settings, ledger: [Line], processor: [Line]) -> Progress {
  Progress {
    world: World { settings, payments: records_in(ledger), confirmations: records_in(processor) },
    ledger: latest_in(ledger, settings.ledger_heartbeats_only),
    processor: latest_in(processor, settings.processor_heartbeats_only),
  }
}

fn records_in(lines: [Line]) -> List<Record> {
  var records = List<Record>()
  for line in lines {
    if line is :record(record) { _ = records.push_unique(record) }
  }

  records
}

fn latest_in(lines: [Line], heartbeats_only: Bool) -> Moment {
  times = lines
    .filter(line => line is :heartbeat(_) or not heartbeats_only)
    .map(line => match line {
      :record(record) => record.time
      :heartbeat(at) => at
    })

  times.max() else Moment.epoch()
}

// The payments whose deadlines the processor has moved past.
pub fn Progress.past_deadline(self) -> List<Record> {
  settings = @world.settings
  @world.payments.filter(payment => @processor - payment.time > settings.window + settings.lateness)
}

// True once both feeds are so far past a verdict's record that nothing can bear on it.
pub fn Progress.is_final(self, verdict: Verdict) -> Bool {
  settings = @world.settings
  (time, tolerances) = match verdict.payment {
    some(payment) => (payment.time, 2)
    none => (@world.counts_as_dated(verdict.confirmations[0]), 3)
  }

  wait = settings.window + settings.tolerance * tolerances + settings.lateness
  @ledger - time > wait and @processor - time > wait
}

// A follow-up comes when its cause would have become an orphan.
pub fn Progress.is_due(self, follow_up: FollowUp) -> Bool {
  @is_final(Verdict { outcome: :orphan, confirmations: [follow_up.cause] })
}

// The processor's records that are due to cause follow-ups, or be orphans.
pub fn Progress.leftovers(self, given: Story) -> List<Record> {
  @world.confirmations.filter(record => {
    not given.has_used(record) and @is_final(Verdict { outcome: :orphan, confirmations: [record] })
  })
}

fn Progress.remembers(self, record: Record) -> Bool {
  settings = @world.settings
  limit = (settings.window + settings.tolerance * 3) * 2 + settings.memory + settings.lateness
  min(@ledger, @processor) - @world.counts_as_dated(record) <= limit
}

// Takes in one of a chunk's records, or returns false if it's late. The feeds move after the chunk.
// `promised` is all that has been reported, and the follow-ups of the chunk's late reversals.
pub fn Progress.take_in(edit self, edit promised: Story, feed: Feed, record: Record) -> Bool {
  if (@world.payments + @world.confirmations).has(record) { return @remembers(record) }
  if feed is :ledger {
    if @is_final(Verdict { outcome: :undecided, payment: record }) { return false }
    @world.payments.push(record)
    return true
  }

  if @is_final(Verdict { outcome: :orphan, confirmations: [record] }) {
    reversed =
      @world.confirmations.first_where(other => other.id == record.reverses) else return false
    follow_up = @world.follow_up(promised, record) else return false
    if not @remembers(follow_up.payment) or not @remembers(reversed) { return false }
    promised.follow_ups.push(follow_up)
  }

  @world.confirmations.push(record)
  true
}

// What a lookup says of a payment that's remembered. `given` is all that has been reported.
pub fn Progress.status(self, given: Story, payment: Record) -> PaymentStatus {
  start = @status_to_start_from(given, payment)

  // Tell the rest of this payment's story, as if nothing more were to come.
  var story = Story {
    verdicts: given.verdicts.filter(verdict => verdict.payment == payment),
    follow_ups: given.follow_ups.filter(follow_up => follow_up.payment == payment),
    contested: given.contested,
  }

  if start.is_provisional {
    story.add_verdict(@world, Verdict {
      outcome: start.outcome,
      payment,
      confirmations: start.confirmations,
    })
  }

  // A reversal that was an orphan counts too, in case its confirmation has come since.
  to_come = @world.confirmations.filter(record => {
    not story.has_used(record)
      and (not given.has_used(record) or (record.reverses is not none and @remembers(record)))
  })

  count = story.follow_ups.size
  @world.add_leftovers(edit story, to_come)
  if story.follow_ups.size == count { return start }

  (outcome, confirmations) = story.last_word(payment)
  is_too_soon = outcome is :unconfirmed and not @past_deadline().has(payment)
  PaymentStatus {
    payment,
    outcome: if is_too_soon { :undecided } else { outcome },
    confirmations,
    is_provisional: true,
  }
}

fn Progress.status_to_start_from(self, given: Story, payment: Record) -> PaymentStatus {
  if given.verdicts.any(verdict => verdict.payment == payment) {
    (outcome, confirmations) = given.last_word(payment)
    return PaymentStatus { payment, outcome, confirmations, is_provisional: false }
  }

  candidates = @world.confirmations.filter(confirmation => @world.fits(payment, confirmation))
  confirmations = candidates
    .filter(candidate => not given.verdicts.any(verdict => verdict.confirmations.has(candidate)))
    .sorted_by(record => (record.time, record.id[..]))

  outcome: Outcome = if confirmations.size < candidates.size {
    :ambiguous
  } else if candidates.is_empty() and not @past_deadline().has(payment) {
    :undecided
  } else {
    @world.outcome(payment)
  }

  PaymentStatus { payment, outcome, confirmations, is_provisional: true }
}

// `to_come` is all that hasn't been given yet.
pub fn Progress.feed_to_pause(self, to_come: Story) -> Feed? {
  settings = @world.settings
  lead = settings.window + settings.tolerance * 3 + settings.lateness
  payments =
    @world.payments.count(payment => to_come.verdicts.any(verdict => verdict.payment == payment))
  confirmations = @world.confirmations.count(confirmation => {
    to_come.verdicts.any(verdict => verdict.confirmations.has(confirmation))
      or to_come.follow_ups.any(follow_up => follow_up.cause == confirmation)
  })

  if @ledger - @processor > lead and payments >= settings.pause_at { return :ledger }

  // A pause never holds up an alarm.
  for payment in @world.payments {
    is_confirmed = @world.confirmations.any(other => @world.shares_reference(payment, other))
    if settings.ledger_heartbeats_only and not is_confirmed and not @past_deadline().has(payment) {
      return none
    }
  }

  if @processor - @ledger > lead and confirmations >= settings.pause_at { return :processor }
  none
}
