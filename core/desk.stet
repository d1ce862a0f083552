// Holds both feeds' records, and releases each in a verdict or a follow-up when the feeds have
// moved far enough. Only the feeds' own times move it on, so a feed that stalls causes neither.

import ./book { Book, long_ago }
import ./candidates { Findings, Search }
import ./record { Feed, Line, Record }
import ./rules { Intake, reverses }
import ./settings { Settings }
import ./standings { Standings, max_follow_ups }
import ./verdict {
  FollowUp, Outcome, PaymentStatus, Verdict, confirmations_in, is_borne_out, judge, payments_in,
  times_used,
}

pub type Desk {
  pub readonly settings: Settings,
  pub readonly payments: Book = Book.new(),
  pub readonly confirmations: Book,
  pub readonly standings: Standings,
  ledger_latest: Moment = long_ago,
  processor_latest: Moment = long_ago,
  // The time and id of each payment that has yet to be looked at for an alarm.
  before_deadline: Heap<(Moment, Text)> = Heap(),
  // By a payment's id, the ids of the confirmations that late reversals will take from it when the
  // desk next settles.
  promised: Map<Text, List<Text>> = Map(),
}
  claim every payment in @payments.taken { payment.fee == 0 and payment.reverses is none }
  claim @payments.tolerance == 0s
  claim @confirmations.tolerance == @settings.tolerance
    and @standings.tolerance == @settings.tolerance

  // A feed has got as far as each of its records, unless only heartbeats move it.
  claim @settings.ledger_heartbeats_only
    or every payment in @payments.taken { payment.time <= @ledger_latest }
  claim @settings.processor_heartbeats_only
    or every confirmation in @confirmations.taken { confirmation.time <= @processor_latest }

  // A book is only closed to the times whose verdicts are due.
  claim @payments.closed_before == long_ago or @is_payment_due(@payments.closed_before - 1us)
  claim @confirmations.closed_before == long_ago
    or @is_confirmation_due(@confirmations.closed_before - 1us)

  // Nothing is forgotten while it could still bear on a payment that's waiting, or is yet to come.
  claim @payments.remembers_from(@horizon()) and @confirmations.remembers_from(@horizon())
  claim @standings.forgotten_before == long_ago
    or @standings.forgotten_before.micros() <= @horizon()
  claim @confirmations.closed_before.micros()
    >= @payments.closed_before.micros() - @settings.tolerance.micros()

  // A payment that's remembered still has its standing, and each confirmation that's no older.
  claim @standings.forgotten_before <= @payments.cleared_before
  claim @confirmations.forgotten_before <= @payments.cleared_before
  claim @confirmations.forgotten_before == @confirmations.cleared_before

  // A payment only holds what has been given out, and nothing that's too early for it.
  claim every payment in @standings.opened { @payments.released.has(payment) }
  claim every confirmation, payment in @standings.owners {
    @confirmations.released.has(confirmation)
      and confirmation.reverses is none
      and confirmation.time.micros() >= payment.time.micros() - @settings.tolerance.micros()
  }

  claim every payment in @payments.taken { @is_queued(payment) or not @awaits_processor(payment) }
  claim is_heap(@before_deadline.items(), is_earlier)
  claim every item in @before_deadline.items() {
    item.0 >= @payments.closed_before
      and any payment in @payments.taken { item == (payment.time, payment.id) }
  }

// No search looks further back than this, in microseconds.
spec fn Desk.horizon(self) -> Int {
  @payments.closed_before.micros()
    - @settings.window.micros()
    - @settings.memory.micros()
    - 3 * @settings.tolerance.micros()
}

pub fn Desk.new(settings: Settings) -> Desk {
  claim result.settings == settings and result.is_new()
  claim result.payments.released.is_empty() and result.confirmations.released.is_empty()
  claim result.standings.opened.is_empty() and result.standings.follow_ups.is_empty()

  Desk {
    settings,
    confirmations: Book.new(settings.tolerance),
    standings: Standings.new(settings.tolerance),
  }
}

// The latest time of any line that may move the feed.
pub fn Desk.latest(self, feed: Feed) -> Moment {
  match feed {
    :ledger => @ledger_latest
    :processor => @processor_latest
  }
}

// The feed has moved past every time before this.
fn Desk.progress(self, feed: Feed) -> Moment { @latest(feed) - @settings.lateness }

pub fn Desk.waiting_count(self, feed: Feed) -> Size {
  if feed is :ledger { @payments.waiting_count() } else { @confirmations.waiting_count() }
}

// A feed should pause when its records are piling up, and it's so far ahead that no verdict waits
// for it. A count alone could stop the very feed that has to move before anything is released.
pub fn Desk.feed_to_pause(self) -> Feed? {
  claim (result == :ledger) == @should_pause(:ledger)
  claim (result == :processor) == @should_pause(:processor)

  // The feed has already moved past the deadline of everything that the other has sent.
  claim if result is some(feed) {
    @latest(feed).micros() - @settings.lateness.micros()
      > @latest(feed.other()).micros() + @settings.window.micros()
  }

  faster: Feed = if @ledger_latest > @processor_latest { :ledger } else { :processor }
  is_far_ahead = @progress(faster) - @settings.confirmation_wait() > @latest(faster.other())
  if not is_far_ahead or @waiting_count(faster) < @settings.pause_at { return none }

  // A ledger that's set to heartbeats only may have sent payments far beyond its latest time, and
  // their alarms wait for the processor alone.
  holds_up_alarm = faster is :processor
    and @before_deadline.unordered().any(((_, id)) => @may_need_alarm_later(@payments.record(id)))
  if holds_up_alarm { none } else { faster }
}

// A look-alike doesn't rule an alarm out, since a reference may yet tie it to another payment.
fn Desk.may_need_alarm_later(self, payment: Record) -> Bool {
  proved require payment.time >= @payments.closed_before
  claim result == @awaits_processor(payment)

  @is_before_deadline(payment) and not @search().has_own_confirmation(payment)
}

// True until the processor has moved past the payment's deadline.
fn Desk.is_before_deadline(self, payment: Record) -> Bool {
  payment.time >= @progress(:processor) - @settings.window
}

// Says where a payment stands, or returns none if it's neither waiting nor remembered.
pub fn Desk.lookup(self, id: Str) -> PaymentStatus? {
  proved require @standings.opened == @payments.released
  claim result?.payment == @payments.held(id)
  claim if result is some(status) { @is_right_answer(status) }
  claim if result is some(status) and @has_room_for_all(status.payment) {
    every part: Record {
      status.confirmations.has(part)
        == (@has_come_for(status.payment, part) and not @is_reversed(status.payment, part))
    }
  }

  payment = try @payments.find(id)
  start = if @payments.is_released(id) { @as_reported(payment) } else { @judge_so_far(payment) }
  causes = @causes_to_come(payment, start)
  confirmations = @after_follow_ups(start.confirmations, causes)
  prove every cause in causes {
    @confirmations.taken.has(cause) and (cause.reverses is not none or @is_to_add(payment, cause))
  }

  prove every cause in causes {
    every part: Record {
      not reverses(@settings.tolerance, cause, part) or @takes_back(payment, cause, part)
    }
  }

  prove every part: Record {
    @is_reversed(payment, part)
      or every cause in causes { not reverses(@settings.tolerance, cause, part) }
  }

  var outcome = start.outcome
  if not causes.is_empty() { outcome = judge(payment, confirmations, start.is_contested) }

  // To call it unconfirmed while its confirmation may still be on its way would be a false alarm.
  is_provisional = not causes.is_empty() or not @payments.is_released(id)
  if is_provisional and outcome is :unconfirmed and @is_before_deadline(payment) {
    outcome = :undecided
  }

  PaymentStatus { payment, outcome, confirmations, is_provisional }
}

// Where a payment stands before any follow-ups that are still to come.
data Start {
  outcome: Outcome,
  confirmations: List<Record>,
  is_contested: Bool,
  follow_ups_left: Size,
}

fn Desk.as_reported(self, payment: Record) -> Start {
  proved require @payments.holds(payment) and @payments.released.has(payment)
  proved require @standings.opened == @payments.released
  claim @is_start(payment, result)
  claim @standings.is_last_word(payment, result.outcome, result.confirmations)

  (outcome, confirmations) = @standings.last_word(@confirmations, payment)
  Start {
    outcome,
    confirmations,
    is_contested: @standings.is_contested(payment),
    follow_ups_left: @standings.follow_ups_left(payment),
  }
}

// Judges a waiting payment as `decide` would, but releases nothing.
fn Desk.judge_so_far(self, payment: Record) -> Start {
  proved require @payments.holds(payment) and not @payments.released.has(payment)
  proved require @standings.opened == @payments.released
  claim @is_start(payment, result)
  claim any rival: Text? {
    @intake().is_right(Verdict {
      outcome: result.outcome,
      payment,
      confirmations: result.confirmations,
      rival,
    })
  }

  findings = @search().find(payment)
  var confirmations = List<Record>()
  for at, id in findings.ids {
    invariant every part: Record {
      confirmations.has(part)
        == (@confirmations.holds(part)
          and findings.ids[..at].has(part.id)
          and not @confirmations.released.has(part))
    }

    if not @confirmations.is_released(id) { confirmations.push(@confirmations.record(id)) }
  }

  prove every part: Record {
    confirmations.has(part)
      == (@confirmations.taken.has(part)
        and @intake().fits(payment, part)
        and not @confirmations.released.has(part))
  }

  is_contested = @is_contested(findings)
  prove is_contested
    == (findings.rival is not none or any part in @confirmations.taken {
      @intake().fits(payment, part) and not confirmations.has(part)
    })

  outcome = judge(payment, confirmations, is_contested)
  prove @intake().is_right(Verdict { outcome, payment, confirmations, rival: findings.rival })
  Start { outcome, confirmations, is_contested, follow_ups_left: max_follow_ups }
}

// The records that would cause follow-ups for the payment, in turn, and no more than it may have.
// A reversal that was an orphan before its confirmation came is among them, though it will cause
// none, since that money has still been taken back.
fn Desk.causes_to_come(self, payment: Record, start: Start) -> List<Record> {
  proved require @payments.holds(payment) and @is_start(payment, start)
  claim every cause in result { @bears_on(payment, cause) }
  claim result.is_empty() == not @has_follow_up_to_come(payment)
  claim if @has_room_for_all(payment) { @are_all_causes(payment, result) }

  most = start.follow_ups_left
  var ids = @search().late_confirmations(payment, most)
  spec late = ids
  prove every id in late {
    @confirmations.held(id) is some(record) and @is_to_add(payment, record)
  }

  prove late.size > most or every record in @confirmations.taken {
    not @is_to_add(payment, record) or late.has(record.id)
  }

  parts = start.confirmations + @confirmations.records(ids)
  prove every part in parts { @has_come_for(payment, part) and part.reverses is none }

  last = payment.time + @settings.longest_delay()
  for at, part in parts {
    invariant ids.size >= late.size and every id in late { ids.has(id) }
    invariant every id in ids {
      @confirmations.held(id) is some(record) and @bears_on(payment, record)
    }

    invariant every other in parts[..at] {
      not @is_reversed(payment, other) or any record in @confirmations.taken {
        ids.has(record.id) and @takes_back(payment, record, other)
      }
    }

    if @confirmations.first_reversal_of(part, last) is some(reversal) {
      prove @takes_back(payment, reversal, part) and @confirmations.taken.has(reversal)
      prove @bears_on(payment, reversal)
      _ = ids.add(reversal.id)
    }
  }

  var causes = @confirmations.records(ids)
  spec all = causes
  prove every cause in all {
    @confirmations.taken.has(cause) and @bears_on(payment, cause)
  }

  prove all.size <= @confirmations.taken.count(record => @bears_on(payment, record)) by {
    pigeonhole(
      all,
      record => record,
      @confirmations.taken.filter(record => @bears_on(payment, record)),
    )
  }

  prove late.size > most
    or every part: Record { not @has_come_for(payment, part) or parts.has(part) }
  prove every part in parts {
    not @is_reversed(payment, part) or any cause in all { @takes_back(payment, cause, part) }
  }

  prove late.size > most or @are_all_causes(payment, all)
  prove all.size > 0 or every record in @confirmations.taken { not @bears_on(payment, record) }

  causes.sort_by(record => @turn(record))
  prove causes.size == all.size and every record: Record { causes.has(record) == all.has(record) }
  causes.truncate(most)
  causes
}

// What a payment that holds these would hold after the follow-ups, by time and then id.
fn Desk.after_follow_ups(self, take held: List<Record>, causes: [Record]) -> List<Record> {
  claim if causes.is_empty() { result == old held }
  claim every part: Record {
    result.has(part)
      == (((old held).has(part) or (causes.has(part) and part.reverses is none))
        and every cause in causes { not reverses(@settings.tolerance, cause, part) })
  }

  if causes.is_empty() { return held }
  var parts = held + causes.filter(cause => cause.reverses is none)
  parts.retain(part => not causes.any(cause => @confirmations.can_reverse(cause, part)))
  parts.sort_by(part => (part.time, part.id[..]))
  parts
}

pub type Receipt = accepted | repeat | conflict(Record) | late | in_the_future

// Takes in a line. `now` is only used to refuse a time that can't be right, which would otherwise
// carry the feed past every deadline.
pub fn Desk.receive(edit self, feed: Feed, line: Line, now: Moment) -> Receipt {
  proved require feed is :processor or not line.is_processors()
  claim @has_released(old self, []) and @has_only_moved(old self, feed, now)
  claim @has_kept_queue(old self)
  claim @latest(feed)
    == if result is :accepted and @is_moved_by(feed, line) {
      max((old self).latest(feed), line.time())
    } else {
      (old self).latest(feed)
    }

  claim @book(feed.other()).taken == (old self).book(feed.other()).taken
  claim if result is :accepted and line is :record(record) {
    @book(feed).taken == (old self).book(feed).taken + [record]
      and not (old self).book(feed).taken.has(record)
  } else {
    @book(feed).taken == (old self).book(feed).taken
  }

  claim match result {
    :accepted | :repeat => @has_taken(feed, line)
    :conflict(_) => @is_conflict(feed, line)
    :late => @is_late(feed, line)
    :in_the_future => @is_in_the_future(line, now)
  }

  claim @book(feed).answers_as((old self).book(feed))
  claim if result is :accepted | :repeat {
    @lets_pass(feed, line, now)
  } else {
    @refuses(feed, line, now) or line.is_reversal()
  }

  if line.time() > now + @settings.tolerance { return :in_the_future }

  if line is :record(record) {
    may_be_late = feed is :processor and @promise_follow_up(record)
    edit book = if feed is :ledger { @payments } else { @confirmations }
    match book.admit(record, may_be_late) {
      :added => {}
      :repeat => return :repeat
      :conflict(first) => return :conflict(first)
      :late => return :late
    }

    if feed is :ledger { @before_deadline.push((record.time, record.id), is_earlier) }
    if @settings.is_heartbeats_only(feed) { return :accepted }
  }

  edit latest = if feed is :ledger { @ledger_latest } else { @processor_latest }
  latest = max(latest, line.time())
  :accepted
}

// Returns true if the record is a new reversal that would be late, but will cause a follow-up.
fn Desk.promise_follow_up(edit self, record: Record) -> Bool {
  claim identical(self, Desk { ..old self, promised: @promised })
  claim if result {
    record.reverses is not none and @confirmations.dated(record) >= @confirmations.forgotten_before
  }

  is_late = @confirmations.time_of(record) < @confirmations.closed_before
  if not is_late or @confirmations.find(record.id) is not none { return false }
  (payment, confirmation) = @holding_reversed_by(record) else return false

  // The same chunk may have brought others.
  edit ids = @promised.get_or_insert(payment.id, [])
  if ids.has(confirmation.id) or ids.size >= @standings.follow_ups_left(payment) { return false }
  ids.push(confirmation.id)
  true
}

pub data Decisions { verdicts: List<Verdict> = [], follow_ups: List<FollowUp> = [] }

// Returns every verdict and follow-up that's now due.
pub fn Desk.settle(edit self) -> Decisions {
  proved require @standings.opened == @payments.released
  claim @has_given(old self, result) and @has_same_times(old self) and @has_same_intake(old self)
  claim @standings.has_recorded(old @standings, result.verdicts, result.follow_ups)
  claim @are_right_leftovers(result.verdicts, result.follow_ups)
  claim every verdict in result.verdicts { @is_sound(verdict) }
  claim every verdict in result.verdicts { @leaves_no_partner(verdict) }
  claim @has_only_unwanted_orphans(old self, result.verdicts)
  claim @has_nothing_overdue() and @has_checked_deadlines() and @has_checked_queue(old self)

  alarms = @raise_alarms()
  decided = @decide_payments()

  // Each of those payments has taken all of its candidates with it, so none is left for an orphan.
  prove every payment in payments_in(alarms + decided) { @has_released_candidates(payment) }
  spec before_orphans = self
  prove @has_released(old self, alarms + decided)
  Decisions { verdicts: orphans, follow_ups } = @release_leftovers()
  prove every payment in @payments.taken {
    (old @payments.released).has(payment)
      or not @payments.released.has(payment)
      or before_orphans.has_released_candidates(payment)
  }

  prove @has_only_unwanted_orphans(old self, orphans)

  // What's still waiting isn't due by its own time, or else by its confirmation's.
  prove every record in @confirmations.taken {
    @confirmations.released.has(record) or not @is_confirmation_due(@confirmations.dated(record))
  }

  prove every record in @confirmations.taken {
    @confirmations.released.has(record) or not @is_due(record)
  }

  @close_books()
  Decisions { verdicts: alarms + decided + orphans, follow_ups }
}

// Both feeds have moved past every time before this.
fn Desk.common_progress(self) -> Moment { min(@progress(:ledger), @progress(:processor)) }

fn Desk.payments_due(self) -> Moment {
  claim every time: Moment { (time < result) == @is_payment_due(time) }

  @common_progress() - @settings.payment_wait()
}

fn Desk.confirmations_due(self) -> Moment {
  claim every time: Moment { (time < result) == @is_confirmation_due(time) }

  @common_progress() - @settings.confirmation_wait()
}

fn Desk.raise_alarms(edit self) -> List<Verdict> {
  claim @standings.has_recorded(old @standings, result, [])
  claim @has_released(old self, result) and @has_same_times(old self) and @has_same_books(old self)
  claim every verdict in result { @is_sound(verdict) }
  claim every verdict in result { @leaves_no_partner(verdict) }
  claim @has_checked_deadlines() and @has_checked_queue(old self)
  claim every verdict in result { verdict.payment is not none }

  var verdicts = List<Verdict>()
  while @next_unconfirmed() is some(verdict) {
    invariant @standings.has_recorded(old @standings, verdicts, [])

    verdicts.push(verdict)
  }

  verdicts
}

fn Desk.decide_payments(edit self) -> List<Verdict> {
  claim @standings.has_recorded(old @standings, result, [])
  claim @has_released(old self, result) and @has_same_times(old self) and @has_same_books(old self)
  claim identical(@before_deadline, old @before_deadline)
  claim every verdict in result { @is_sound(verdict) }
  claim every verdict in result { @leaves_no_partner(verdict) }
  claim @payments.has_released_before(@payments_due())
  claim every verdict in result { verdict.payment is not none }

  due = @payments_due()
  var verdicts = List<Verdict>()
  while @payments.release_oldest(due) is some(payment) { verdicts.push(@decide(payment)) }
  verdicts
}

// Each of the processor's records that no payment has taken causes a follow-up, or is an orphan.
fn Desk.release_leftovers(edit self) -> Decisions {
  proved require @payments.has_released_before(@payments_due())
  proved require @standings.opened == @payments.released
  claim @has_given(old self, result) and @has_same_times(old self) and @has_same_books(old self)
  claim @standings.has_recorded(old @standings, result.verdicts, result.follow_ups)
  claim @are_right_leftovers(result.verdicts, result.follow_ups)
  claim identical(@before_deadline, old @before_deadline) and identical(@payments, old @payments)
  claim every verdict in result.verdicts { @is_sound(verdict) }
  claim every verdict in result.verdicts { @leaves_no_partner(verdict) }
  claim @confirmations.has_released_before(@confirmations_due())
  claim every verdict in result.verdicts {
    every orphan in verdict.confirmations {
      @confirmations.taken.has(orphan) and not (old @confirmations.released).has(orphan)
    }
  }

  leftovers = @confirmations.release_before(@confirmations_due())
  @decide_leftovers(leftovers.sorted_by(record => @turn(record)))
}

// A reversal may take back a confirmation of the same time, so it goes after those.
fn Desk.turn(self, record: Record) -> (Moment, Bool, Str) {
  from record

  (@confirmations.time_of(record), record.reverses is not none, record.id)
}

fn Desk.decide_leftovers(edit self, leftovers: [Record]) -> Decisions {
  proved require @has_opened_what_is_due()
  proved require every record in leftovers {
    @is_left_over(record) and leftovers.count_of(record) == 1
  }

  claim @has_only_changed_standings(old self)
  claim every record: Record {
    times_used(record, result.verdicts, result.follow_ups) == leftovers.count_of(record)
  }

  claim @standings.has_recorded(old @standings, result.verdicts, result.follow_ups)
  claim @are_right_leftovers(result.verdicts, result.follow_ups)
  claim every verdict in result.verdicts { is_orphan_among(verdict, leftovers) }

  var decisions = Decisions {}
  for at, record in leftovers {
    invariant @has_only_changed_standings(old self) and @standings.opened == old @standings.opened
    invariant every other, _ in @standings.owners {
      (old @standings.owners).has(other) or leftovers[..at].has(other)
    }

    invariant every other: Record {
      times_used(other, decisions.verdicts, decisions.follow_ups) == leftovers[..at].count_of(other)
    }

    invariant every verdict in decisions.verdicts { is_orphan_among(verdict, leftovers) }
    invariant payments_in(decisions.verdicts).is_empty()
    invariant @standings.has_recorded(old @standings, [], decisions.follow_ups)
    invariant @are_right_leftovers(decisions.verdicts, decisions.follow_ups)

    match @follow_up(record) {
      some(follow_up) => decisions.follow_ups.push(follow_up)
      none => decisions.verdicts.push(Verdict { outcome: :orphan, confirmations: [record] })
    }
  }

  decisions
}

fn Desk.follow_up(edit self, cause: Record) -> FollowUp? {
  proved require @is_left_over(cause) and @has_opened_what_is_due()
  claim @has_only_followed_up(old self, cause, result)
  claim if result is none { @causes_nothing(cause) }

  if cause.reverses is not none { return @take_back(cause) }
  payment = try @search().payment_to_follow_up(cause)
  if @standings.follow_ups_left(payment) == 0 { return none }
  @standings.add(@confirmations, payment, cause)
}

fn Desk.take_back(edit self, reversal: Record) -> FollowUp? {
  proved require @is_left_over(reversal)
  claim @has_only_followed_up(old self, reversal, result)

  (payment, confirmation) = try @holding_reversed_by(reversal)
  if @standings.follow_ups_left(payment) == 0 { return none }
  @standings.take_back(@confirmations, payment, confirmation, reversal)
}

// The payment that a reversal is in time to take a confirmation from, and that confirmation, if
// both are remembered.
fn Desk.holding_reversed_by(self, reversal: Record) -> (Record, Record)? {
  claim if result is some((payment, confirmation)) {
    @payments.holds(payment)
      and @confirmations.holds(confirmation)
      and reverses(@settings.tolerance, reversal, confirmation)
      and reversal.time.micros() <= payment.time.micros() + @settings.longest_delay().micros()
      and @standings.is_held(confirmation)
      and @standings.owners.get(confirmation) == payment
  }

  confirmation = try @confirmations.reversed_by(reversal)
  (paid_at, id) = try @standings.holder_of(confirmation)
  payment = try @payments.find(id)
  is_too_late = reversal.time > paid_at + @settings.longest_delay()
  if is_too_late or payment.time != paid_at { none } else { (payment, confirmation) }
}

// Closes the books to the times that have had their verdicts, and forgets what's no longer needed.
fn Desk.close_books(edit self) {
  proved require @has_checked_deadlines()
  proved require @payments.has_released_before(@payments_due())
  proved require @confirmations.has_released_before(@confirmations_due())
  claim @has_released(old self, []) and @has_same_times(old self) and @has_same_intake(old self)
  claim identical(@before_deadline, old @before_deadline)
  claim @standings.has_recorded(old @standings, [], [])

  payments_due = @payments_due()
  confirmations_due = @confirmations_due()
  expired = @common_progress() - @settings.retention()
  @payments.close_before(payments_due)
  @confirmations.close_before(confirmations_due)
  @payments.forget_before(expired)
  @confirmations.forget_before(expired)
  @standings.forget_before(expired)
  @promised = Map()
}

// Hands back what's still waiting. Its time hasn't passed, so none of it is called missing.
pub fn Desk.finish(edit self) -> List<Verdict> {
  claim @has_released(old self, result) and @has_same_intake(old self)
  claim every verdict in result { verdict.outcome is :undecided }
  claim every payment in @payments.taken { @payments.released.has(payment) }
  claim every confirmation in @confirmations.taken { @confirmations.released.has(confirmation) }

  var verdicts = List<Verdict>()
  while @payments.release_next() is some(payment) {
    verdicts.push(Verdict { outcome: :undecided, payment })
  }

  while @confirmations.release_next() is some(confirmation) {
    verdicts.push(Verdict { outcome: :undecided, confirmations: [confirmation] })
  }

  verdicts
}

// A payment with no candidates can have no rivals, so the alarm needn't wait for the ledger.
fn Desk.next_unconfirmed(edit self) -> Verdict? {
  claim @has_checked_queue(old self)
  claim @has_same_times(old self) and @has_same_books(old self)
  claim if result is some(verdict) {
    @has_released(old self, [verdict]) and @is_sound(verdict) and @leaves_no_partner(verdict)
  } else {
    @has_released(old self, []) and @has_checked_deadlines()
  }

  claim if result is some(verdict) {
    @standings.has_recorded(old @standings, [verdict], [])
  } else {
    identical(@standings, old @standings)
  }

  // A confirmed payment leaves the front early, so that `feed_to_pause` needn't look past it.
  while @before_deadline.peek() is some((_, id))
      and not @may_need_alarm_later(@payments.record(id)) {
    invariant @has_same_times(old self)
      and @has_same_books(old self)
      and @has_released(old self, [])
    invariant @has_checked_queue(old self) and identical(@standings, old @standings)

    has_candidates = @search().has_candidates(@payments.record(id))
    payment = if has_candidates { none } else { @payments.release(id) }
    _ = @before_deadline.pop(is_earlier)
    if payment is some(unconfirmed) {
      @standings.open(unconfirmed, :unconfirmed, [], is_contested: false)
      return Verdict { outcome: :unconfirmed, payment }
    }
  }

  none
}

// Releases all of a payment's candidates with it, whatever the outcome.
fn Desk.decide(edit self, payment: Record) -> Verdict {
  proved require @payments.released.has(payment) and payment.time >= @payments.closed_before
  proved require not @standings.opened.has(payment)
  claim @has_same_times(old self) and @has_same_books(old self) and result.payment == payment
  claim identical(@before_deadline, old @before_deadline)
  claim @payments.released == old @payments.released
  claim @confirmations.released == old @confirmations.released + result.confirmations
  claim @intake().is_right(result) and @leaves_no_partner(result)
  claim @standings.has_recorded(old @standings, [result], [])

  findings = @search().find(payment)
  is_contested = @is_contested(findings)
  spec before = self
  prove is_contested
    == (findings.rival is not none or any part in @confirmations.taken {
      @intake().fits(payment, part) and @confirmations.released.has(part)
    })

  confirmations = @confirmations.release_all(findings.ids)
  prove @intake() == before.intake()
  prove every part: Record {
    confirmations.has(part)
      == (@confirmations.taken.has(part)
        and @intake().fits(payment, part)
        and not before.confirmations.released.has(part))
  }

  prove is_contested
    == (findings.rival is not none or any part in @confirmations.taken {
      @intake().fits(payment, part) and not confirmations.has(part)
    })

  outcome = judge(payment, confirmations, is_contested)
  prove @intake().is_right(Verdict { outcome, payment, confirmations, rival: findings.rival })
  @standings.open(payment, outcome, confirmations, is_contested)
  Verdict { outcome, payment, confirmations, rival: findings.rival }
}

// A candidate that isn't waiting has gone to an earlier payment.
fn Desk.is_contested(self, findings: Findings) -> Bool {
  proved require every id in findings.ids { @confirmations.held(id) is not none }

  findings.rival is not none or findings.ids.any(id => @confirmations.is_released(id))
}

fn Desk.search(self) -> Search {
  Search { payments: @payments, confirmations: @confirmations, settings: @settings }
}

fn is_earlier(a: (Moment, Text), b: (Moment, Text)) -> Bool { a < b }

// True if neither feed has given anything yet.
pub spec fn Desk.is_new(self) -> Bool {
  every feed: Feed { @book(feed).taken.is_empty() and @latest(feed) == long_ago }
}

// A feed that's set to heartbeats only is never moved by a record.
pub spec fn Desk.is_moved_by(self, feed: Feed, line: Line) -> Bool {
  line is :heartbeat(_)
    or (feed is :ledger and not @settings.ledger_heartbeats_only)
    or (feed is :processor and not @settings.processor_heartbeats_only)
}

// True if the feed has got as far as a line that moves it, and any record has been taken in.
pub spec fn Desk.has_taken(self, feed: Feed, line: Line) -> Bool {
  (@latest(feed) >= line.time() or not @is_moved_by(feed, line))
    and if line is :record(record) { @book(feed).taken.has(record) } else { true }
}

// True if the line would change no book, and get no notice.
pub spec fn Desk.lets_pass(self, feed: Feed, line: Line, now: Moment) -> Bool {
  not @is_in_the_future(line, now)
    and if line is :record(record) { @book(feed).holds(record) } else { true }
}

pub spec fn Desk.refuses(self, feed: Feed, line: Line, now: Moment) -> Bool {
  @is_in_the_future(line, now) or (line is :record(record) and @book(feed).refuses(record))
}

pub spec fn Desk.is_conflict(self, feed: Feed, line: Line) -> Bool {
  line is :record(record)
    and any first in @book(feed).taken { first.id == record.id and first != record }
}

pub spec fn Desk.is_late(self, feed: Feed, line: Line) -> Bool {
  is_due = if feed is :ledger {
    @is_payment_due(line.time())
  } else {
    @is_confirmation_due(line.time())
  }

  line is :record(_) and (is_due or line.time() < long_ago)
}

pub spec fn Desk.is_in_the_future(self, line: Line, now: Moment) -> Bool {
  line.time().micros() > now.micros() + @settings.tolerance.micros()
}

// What has to be true of any verdict when it's given.
pub spec fn Desk.is_sound(self, verdict: Verdict) -> Bool {
  @intake().is_right(verdict) and match verdict.payment {
    some(payment) if verdict.outcome is :unconfirmed => @is_past_deadline(payment.time)
    some(payment) => @is_payment_due(payment.time)
    none => every orphan in verdict.confirmations { @is_due(orphan) }
  }
}

// What has to be true of any answer to a lookup.
pub spec fn Desk.is_right_answer(self, status: PaymentStatus) -> Bool {
  payment = status.payment
  if @has_follow_up_to_come(payment) { return status.is_provisional and @is_right_forecast(status) }
  if not @payments.released.has(payment) {
    return status.is_provisional and @is_right_so_far(status)
  }

  not status.is_provisional
    and @standings.is_last_word(payment, status.outcome, status.confirmations)
}

// What has to be true of an answer that counts follow-ups to come, even if there's no room for all.
spec fn Desk.is_right_forecast(self, status: PaymentStatus) -> Bool {
  payment = status.payment
  parts = status.confirmations
  is_too_soon = parts.is_empty() and not @is_past_deadline(payment.time)

  (every part in parts { @has_come_for(payment, part) })
    and (every part: Record {
      not @starts_with(payment, part) or parts.has(part) or @is_reversed(payment, part)
    })
    and match status.outcome {
      :undecided => is_too_soon
      :unconfirmed => parts.is_empty() and not is_too_soon
      else => is_borne_out(status.outcome, payment, parts)
    }
}

// What has to be true of any other provisional answer. It lists each candidate that's waiting, and
// says what a verdict would have to, but raises no alarm before the deadline.
spec fn Desk.is_right_so_far(self, status: PaymentStatus) -> Bool {
  payment = status.payment
  parts = status.confirmations
  is_too_soon = not @intake().has_candidates(payment) and not @is_past_deadline(payment.time)

  (every part: Record {
    parts.has(part)
      == (@confirmations.taken.has(part)
        and @intake().fits(payment, part)
        and not @confirmations.released.has(part))
  })
    and if is_too_soon {
      status.outcome is :undecided
    } else {
      any rival: Text? {
        @intake()
          .is_right(Verdict { outcome: status.outcome, payment, confirmations: parts, rival })
      }
    }
}

// True if the confirmation is in the list that a lookup starts from. That's what was last reported,
// or before the verdict, the candidates that are waiting.
spec fn Desk.starts_with(self, payment: Record, confirmation: Record) -> Bool {
  if @payments.released.has(payment) { return @standings.last_listed(payment).has(confirmation) }
  @is_waiting(confirmation) and @intake().fits(payment, confirmation)
}

// True if the confirmation is waiting to cause a follow-up for the payment.
spec fn Desk.is_to_add(self, payment: Record, confirmation: Record) -> Bool {
  @is_waiting(confirmation)
    and @intake().follows_up(payment, confirmation)
    and not @starts_with(payment, confirmation)
}

spec fn Desk.is_waiting(self, record: Record) -> Bool {
  @confirmations.taken.has(record) and not @confirmations.released.has(record)
}

pub spec fn Desk.has_come_for(self, payment: Record, confirmation: Record) -> Bool {
  @starts_with(payment, confirmation) or @is_to_add(payment, confirmation)
}

// True if the reversal is waiting or remembered, and in time to take that from the payment.
spec fn Desk.takes_back(self, payment: Record, reversal: Record, confirmation: Record) -> Bool {
  deadline = payment.time.micros() + @settings.window.micros()
  @confirmations.holds(reversal)
    and reverses(@settings.tolerance, reversal, confirmation)
    and reversal.time.micros() <= deadline + @settings.memory.micros()
}

pub spec fn Desk.is_reversed(self, payment: Record, confirmation: Record) -> Bool {
  any reversal in @confirmations.taken { @takes_back(payment, reversal, confirmation) }
}

// True if the record would change the list that a lookup starts from.
spec fn Desk.bears_on(self, payment: Record, record: Record) -> Bool {
  @is_to_add(payment, record) or any part: Record {
    @has_come_for(payment, part) and @takes_back(payment, record, part)
  }
}

pub spec fn Desk.has_follow_up_to_come(self, payment: Record) -> Bool {
  @standings.room_for(payment) > 0
    and any record in @confirmations.taken { @bears_on(payment, record) }
}

// True if these are all the confirmations to add, and a reversal of each that's reversed.
spec fn Desk.are_all_causes(self, payment: Record, causes: [Record]) -> Bool {
  (every record in @confirmations.taken { not @is_to_add(payment, record) or causes.has(record) })
    and every part: Record {
      if @has_come_for(payment, part) and @is_reversed(payment, part) {
        any cause in causes { @takes_back(payment, cause, part) }
      }
    }
}

spec fn Desk.is_start(self, payment: Record, start: Start) -> Bool {
  start.follow_ups_left == @standings.room_for(payment)
    and (every part in start.confirmations {
      part.reverses is none and @confirmations.released.has(part) == @payments.released.has(payment)
    })
    and every part: Record { start.confirmations.has(part) == @starts_with(payment, part) }
}

// True if the payment could have a follow-up for each such record.
pub spec fn Desk.has_room_for_all(self, payment: Record) -> Bool {
  @confirmations.taken.count(record => @bears_on(payment, record)) <= @standings.room_for(payment)
}

// True if each follow-up is due and has the right cause, and no orphan should have followed up a
// payment by its reference, which may have another.
pub spec fn Desk.are_right_leftovers(self, verdicts: [Verdict], follow_ups: [FollowUp]) -> Bool {
  (every follow_up in follow_ups { @is_due_follow_up(follow_up) }) and every verdict in verdicts {
    verdict.payment is not none or every orphan in verdict.confirmations { @causes_nothing(orphan) }
  }
}

spec fn Desk.is_due_follow_up(self, follow_up: FollowUp) -> Bool {
  @intake().is_right_cause(follow_up) and @is_due(follow_up.cause)
}

spec fn Desk.causes_nothing(self, confirmation: Record) -> Bool {
  every payment in @payments.taken {
    not @intake().follows_up(payment, confirmation) or @standings.room_for(payment) == 0
  }
}

// True if the record has just been given out because it's due, and no payment has had it.
spec fn Desk.is_left_over(self, record: Record) -> Bool {
  @confirmations.released.has(record)
    and not @standings.owners.has(record)
    and (record.time >= @confirmations.closed_before or record.reverses is not none)
    and @is_due(record)
}

spec fn Desk.has_opened_what_is_due(self) -> Bool {
  every payment in @payments.taken {
    @standings.opened.has(payment) or not @is_payment_due(payment.time)
  }
}

spec fn is_orphan_among(verdict: Verdict, leftovers: [Record]) -> Bool {
  verdict.outcome is :orphan
    and verdict.payment is none
    and verdict.rival is none
    and verdict.confirmations.size == 1
    and every orphan in verdict.confirmations { leftovers.has(orphan) }
}

spec fn Desk.has_only_changed_standings(self, before: Desk) -> Bool {
  identical(@payments, before.payments)
    and identical(@confirmations, before.confirmations)
    and identical(@before_deadline, before.before_deadline)
    and @has_same_times(before)
}

// True if nothing has changed since the desk was `before`, but by this follow-up.
spec fn Desk.has_only_followed_up(self, before: Desk, cause: Record, given: FollowUp?) -> Bool {
  follow_up = given else return identical(self, before)
  @has_only_changed_standings(before)
    and follow_up.cause == cause
    and @is_due_follow_up(follow_up)
    and @standings.has_recorded(before.standings, [], [follow_up])
    and every record, _ in @standings.owners {
      before.standings.owners.has(record) or record == cause
    }
}

// True if every record that both feeds have moved far enough past has been given out.
pub spec fn Desk.has_nothing_overdue(self) -> Bool {
  (every payment in @payments.taken {
    @payments.released.has(payment) or not @is_payment_due(payment.time)
  })
    and every confirmation in @confirmations.taken {
      @confirmations.released.has(confirmation) or not @is_due(confirmation)
    }
}

// True if each payment that has gone past its deadline since the desk was `before`, or was past it
// when it came, has either a verdict or a candidate. So an alarm never waits for the ledger.
pub spec fn Desk.has_raised_alarms(self, before: Desk) -> Bool {
  every payment in @payments.taken {
    @is_checked(payment)
      or (before.payments.taken.has(payment) and before.is_past_deadline(payment.time))
  }
}

// True if no alarm is owed for the payment.
spec fn Desk.is_checked(self, payment: Record) -> Bool {
  not @is_past_deadline(payment.time)
    or @payments.released.has(payment)
    or @intake().has_candidates(payment)
}

// True if the payment has yet to be looked at for an alarm.
spec fn Desk.is_queued(self, payment: Record) -> Bool {
  @before_deadline.items().has((payment.time, payment.id))
}

// True if each payment that was queued `before`, or has come since, is queued.
pub spec fn Desk.has_kept_queue(self, before: Desk) -> Bool {
  every payment in @payments.taken {
    @is_queued(payment) or (before.payments.taken.has(payment) and not before.is_queued(payment))
  }
}

// True if each payment that has left the queue since the desk was `before` has been looked at.
pub spec fn Desk.has_checked_queue(self, before: Desk) -> Bool {
  every payment in @payments.taken {
    @is_queued(payment) or not before.is_queued(payment) or @is_checked(payment)
  }
}

// True if the feed is far ahead of the other, its records are piling up, and no alarm waits for it.
pub spec fn Desk.should_pause(self, feed: Feed) -> Bool {
  book = @book(feed)
  @is_past(feed, @latest(feed.other()), 3)
    and book.taken.size - book.released.size >= @settings.pause_at
    and not (feed is :processor
      and @settings.ledger_heartbeats_only
      and any payment in @payments.taken { @awaits_processor(payment) })
}

// True if the processor has neither confirmed the payment by reference, nor passed its deadline.
spec fn Desk.awaits_processor(self, payment: Record) -> Bool {
  not @is_past_deadline(payment.time) and not @intake().has_own_confirmation(payment)
}

pub spec fn Desk.book(self, feed: Feed) -> Book {
  if feed is :ledger { @payments } else { @confirmations }
}

// True if nothing is left waiting that the verdict's record could have been paired with. So a
// candidate that a payment's verdict leaves out is in another, and no waiting payment wants an
// orphan.
pub spec fn Desk.leaves_no_partner(self, verdict: Verdict) -> Bool {
  if verdict.payment is some(payment) {
    @has_released_candidates(payment)
  } else {
    every payment in @payments.taken {
      @payments.released.has(payment)
        or every orphan in verdict.confirmations { not @intake().fits(payment, orphan) }
    }
  }
}

spec fn Desk.has_released_candidates(self, payment: Record) -> Bool {
  every confirmation in @confirmations.taken {
    not @intake().fits(payment, confirmation) or @confirmations.released.has(confirmation)
  }
}

// True if no orphan is a candidate of a payment that had no verdict when the desk was `before`. So
// a pair that belong together are never given out apart, as an ambiguous payment and an orphan.
pub spec fn Desk.has_only_unwanted_orphans(self, before: Desk, verdicts: [Verdict]) -> Bool {
  every verdict in verdicts {
    verdict.payment is not none or every payment in @payments.taken {
      before.payments.released.has(payment)
        or every orphan in verdict.confirmations { not @intake().fits(payment, orphan) }
    }
  }
}

pub spec fn Desk.intake(self) -> Intake {
  Intake { settings: @settings, payments: @payments.taken, confirmations: @confirmations.taken }
}

// True if no payment that's past its deadline is still queued.
pub spec fn Desk.has_checked_deadlines(self) -> Bool {
  every item in @before_deadline.items() { not @is_past_deadline(item.0) }
}

// True if the feed has moved past the time that's a window and so many tolerances after `time`.
spec fn Desk.is_past(self, feed: Feed, time: Moment, tolerances: Int) -> Bool {
  time.micros() + @settings.window.micros() + tolerances * @settings.tolerance.micros()
    < @latest(feed).micros() - @settings.lateness.micros()
}

spec fn Desk.is_past_deadline(self, time: Moment) -> Bool { @is_past(:processor, time, 0) }

spec fn Desk.is_payment_due(self, time: Moment) -> Bool {
  @is_past(:ledger, time, 2) and @is_past(:processor, time, 2)
}

spec fn Desk.is_confirmation_due(self, time: Moment) -> Bool {
  @is_past(:ledger, time, 3) and @is_past(:processor, time, 3)
}

// One of the processor's records is due by its own time, and a reversal by its confirmation's too.
spec fn Desk.is_due(self, record: Record) -> Bool {
  @is_confirmation_due(record.time) and every other in @confirmations.taken {
    not reverses(@settings.tolerance, record, other) or @is_confirmation_due(other.time)
  }
}

// True if the books have given out just the records in these verdicts since they were `before`.
pub spec fn Desk.has_released(self, before: Desk, verdicts: [Verdict]) -> Bool {
  @payments.released == before.payments.released + payments_in(verdicts)
    and @confirmations.released == before.confirmations.released + confirmations_in(verdicts)
}

// The same for a call that may give follow-ups, whose causes are given out among the orphans.
pub spec fn Desk.has_given(self, before: Desk, decisions: Decisions) -> Bool {
  @payments.released == before.payments.released + payments_in(decisions.verdicts)
    and every record: Record {
      @confirmations.released.count_of(record)
        == before.confirmations.released.count_of(record)
          + times_used(record, decisions.verdicts, decisions.follow_ups)
    }
}

// True if no record has come in since the desk was `before`.
pub spec fn Desk.has_same_intake(self, before: Desk) -> Bool {
  @payments.taken == before.payments.taken and @confirmations.taken == before.confirmations.taken
}

spec fn Desk.has_same_books(self, before: Desk) -> Bool {
  @payments.has_same_intake(before.payments)
    and @confirmations.has_same_intake(before.confirmations)
}

// True if the settings are the same, and neither feed has moved.
pub spec fn Desk.has_same_times(self, other: Desk) -> Bool {
  @settings == other.settings
    and @ledger_latest == other.ledger_latest
    and @processor_latest == other.processor_latest
}

// True if no feed has moved but this one, and it has gone neither backward nor into the future.
pub spec fn Desk.has_only_moved(self, before: Desk, feed: Feed, now: Moment) -> Bool {
  limit = max(before.latest(feed).micros(), now.micros() + @settings.tolerance.micros())
  @settings == before.settings
    and @latest(feed.other()) == before.latest(feed.other())
    and before.latest(feed).micros() <= @latest(feed).micros() <= limit
}
