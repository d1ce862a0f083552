// Holds both feeds' records, and releases each in a verdict or a follow-up when the feeds have
// moved far enough. Only the feeds' own times move it on, so a feed that stalls causes neither.

part lookup

import ./book { Book, long_ago }
import ./candidates { Findings, Search }
import ./record { Feed, Line, Record }
import ./rules { Intake, reverses }
import ./settings { Settings }
import ./standings { Standings, max_follow_ups }
import ./verdict {
  FollowUp, Outcome, PaymentStatus, Verdict, confirmations_in, is_borne_out, judge, payments_in,
  times_used,
}

pub type Desk {
  pub readonly settings: Settings,
  pub readonly payments: Book = Book.new(),
  pub readonly confirmations: Book,
  pub readonly standings: Standings,
  ledger_latest: Moment = long_ago,
  processor_latest: Moment = long_ago,
  // The time and id of each payment that has yet to be looked at for an alarm.
  before_deadline: Heap<(Moment, Text)> = Heap(),
  // By a payment's id, the ids of the confirmations that late reversals will take from it when the
  // desk next settles.
  promised: Map<Text, List<Text>> = Map(),
}
  claim every payment in @payments.taken { payment.fee == 0 and payment.reverses is none }
  claim @payments.tolerance == 0s
  claim @confirmations.tolerance == @settings.tolerance
    and @standings.tolerance == @settings.tolerance

  // A feed has got as far as each of its records, unless only heartbeats move it.
  claim @settings.ledger_heartbeats_only
    or every payment in @payments.taken { payment.time <= @ledger_latest }
  claim @settings.processor_heartbeats_only
    or every confirmation in @confirmations.taken { confirmation.time <= @processor_latest }

  // A book is only closed to the times whose verdicts are due.
  claim @payments.closed_before == long_ago or @is_payment_due(@payments.closed_before - 1us)
  claim @confirmations.closed_before == long_ago
    or @is_confirmation_due(@confirmations.closed_before - 1us)

  // Nothing is forgotten while it could still bear on a payment that's waiting, or is yet to come.
  claim @payments.remembers_from(@horizon()) and @confirmations.remembers_from(@horizon())
  claim @standings.forgotten_before == long_ago
    or @standings.forgotten_before.micros() <= @horizon()
  claim @confirmations.closed_before.micros()
    >= @payments.closed_before.micros() - @settings.tolerance.micros()

  // A payment that's remembered still has its standing, and each confirmation that's no older.
  claim @standings.forgotten_before <= @payments.cleared_before
  claim @confirmations.forgotten_before <= @payments.cleared_before
  claim @confirmations.forgotten_before == @confirmations.cleared_before

  // A payment only holds what has been given out, and nothing that's too early for it.
  claim every payment in @standings.opened { @payments.released.has(payment) }
  claim every confirmation, payment in @standings.owners {
    @confirmations.released.has(confirmation)
      and confirmation.reverses is none
      and confirmation.time.micros() >= payment.time.micros() - @settings.tolerance.micros()
  }

  claim every payment in @payments.taken { @is_queued(payment) or not @awaits_processor(payment) }
  claim is_heap(@before_deadline.items(), is_earlier)
  claim every item in @before_deadline.items() {
    item.0 >= @payments.closed_before
      and any payment in @payments.taken { item == (payment.time, payment.id) }
  }

// No search looks further back than this, in microseconds.
spec fn Desk.horizon(self) -> Int {
  @payments.closed_before.micros()
    - @settings.window.micros()
    - @settings.memory.micros()
    - 3 * @settings.tolerance.micros()
}

pub fn Desk.new(settings: Settings) -> Desk {
  claim result.settings == settings and result.is_new()
  claim result.payments.released.is_empty() and result.confirmations.released.is_empty()
  claim result.standings.opened.is_empty() and result.standings.follow_ups.is_empty()

  Desk {
    settings,
    confirmations: Book.new(settings.tolerance),
    standings: Standings.new(settings.tolerance),
  }
}

// The latest time of any line that may move the feed.
pub fn Desk.latest(self, feed: Feed) -> Moment {
  match feed {
    :ledger => @ledger_latest
    :processor => @processor_latest
  }
}

// The feed has moved past every time before this.
fn Desk.progress(self, feed: Feed) -> Moment { @latest(feed) - @settings.lateness }

pub fn Desk.waiting_count(self, feed: Feed) -> Size {
  if feed is :ledger { @payments.waiting_count() } else { @confirmations.waiting_count() }
}

// A feed should pause when its records are piling up, and it's so far ahead that no verdict waits
// for it. A count alone could stop the very feed that has to move before anything is released.
pub fn Desk.feed_to_pause(self) -> Feed? {
  claim (result == :ledger) == @should_pause(:ledger)
  claim (result == :processor) == @should_pause(:processor)

  // The feed has already moved past the deadline of everything that the other has sent.
  claim if result is some(feed) {
    @latest(feed).micros() - @settings.lateness.micros()
      > @latest(feed.other()).micros() + @settings.window.micros()
  }

  faster: Feed = if @ledger_latest > @processor_latest { :ledger } else { :processor }
  is_far_ahead = @progress(faster) - @settings.confirmation_wait() > @latest(faster.other())
  if not is_far_ahead or @waiting_count(faster) < @settings.pause_at { return none }

  // A ledger that's set to heartbeats only may have sent payments far beyond its latest time, and
  // their alarms wait for the processor alone.
  holds_up_alarm = faster is :processor
    and @before_deadline.unordered().any(((_, id)) => @may_need_alarm_later(@payments.record(id)))
  if holds_up_alarm { none } else { faster }
}

// A look-alike doesn't rule an alarm out, since a reference may yet tie it to another payment.
fn Desk.may_need_alarm_later(self, payment: Record) -> Bool {
  proved require payment.time >= @payments.closed_before
  claim result == @awaits_processor(payment)

  @is_before_deadline(payment) and not @search().has_own_confirmation(payment)
}

// True until the processor has moved past the payment's deadline.
fn Desk.is_before_deadline(self, payment: Record) -> Bool {
  payment.time >= @progress(:processor) - @settings.window
}

pub type Receipt = accepted | repeat | conflict(Record) | late | in_the_future

// Takes in a line. `now` is only used to refuse a time that can't be right, which would otherwise
// carry the feed past every deadline.
pub fn Desk.receive(edit self, feed: Feed, line: Line, now: Moment) -> Receipt {
  proved require feed is :processor or not line.is_processors()
  claim @has_released(old self, []) and @has_only_moved(old self, feed, now)
  claim @has_kept_queue(old self)
  claim @latest(feed)
    == if result is :accepted and @is_moved_by(feed, line) {
      max((old self).latest(feed), line.time())
    } else {
      (old self).latest(feed)
    }

  claim @book(feed.other()).taken == (old self).book(feed.other()).taken
  claim if result is :accepted and line is :record(record) {
    @book(feed).taken == (old self).book(feed).taken + [record]
      and not (old self).book(feed).taken.has(record)
  } else {
    @book(feed).taken == (old self).book(feed).taken
  }

  claim match result {
    :accepted | :repeat => @has_taken(feed, line)
    :conflict(_) => @is_conflict(feed, line)
    :late => @is_late(feed, line)
    :in_the_future => @is_in_the_future(line, now)
  }

  claim @book(feed).answers_as((old self).book(feed))
  claim if result is :accepted | :repeat {
    @lets_pass(feed, line, now)
  } else {
    @refuses(feed, line, now) or line.is_reversal()
  }

  if line.time() > now + @settings.tolerance { return :in_the_future }

  if line is :record(record) {
    may_be_late = feed is :processor and @promise_follow_up(record)
    edit book = if feed is :ledger { @payments } else { @confirmations }
    match book.admit(record, may_be_late) {
      :added => {}
      :repeat => return :repeat
      :conflict(first) => return :conflict(first)
      :late => return :late
    }

    if feed is :ledger { @before_deadline.push((record.time, record.id), is_earlier) }
    if @settings.is_heartbeats_only(feed) { return :accepted }
  }

  edit latest = if feed is :ledger { @ledger_latest } else { @processor_latest }
  latest = max(latest, line.time())
  :accepted
}

// Returns true if the record is a new reversal that would be late, but will cause a follow-up.
fn Desk.promise_follow_up(edit self, record: Record) -> Bool {
  claim identical(self, Desk { ..old self, promised: @promised })
  claim if result {
    record.reverses is not none and @confirmations.dated(record) >= @confirmations.forgotten_before
  }

  is_late = @confirmations.time_of(record) < @confirmations.closed_before
  if not is_late or @confirmations.find(record.id) is not none { return false }
  (payment, confirmation) = @holding_reversed_by(record) else return false

  // The same chunk may have brought others.
  edit ids = @promised.get_or_insert(payment.id, [])
  if ids.has(confirmation.id) or ids.size >= @standings.follow_ups_left(payment) { return false }
  ids.push(confirmation.id)
  true
}

pub data Decisions { verdicts: List<Verdict> = [], follow_ups: List<FollowUp> = [] }

// Returns every verdict and follow-up that's now due.
pub fn Desk.settle(edit self) -> Decisions {
  proved require @standings.opened == @payments.released
  claim @has_given(old self, result) and @has_same_times(old self) and @has_same_intake(old self)
  claim @standings.has_recorded(old @standings, result.verdicts, result.follow_ups)
  claim @are_right_leftovers(result.verdicts, result.follow_ups)
  claim every verdict in result.verdicts { @is_sound(verdict) }
  claim every verdict in result.verdicts { @leaves_no_partner(verdict) }
  claim @has_only_unwanted_orphans(old self, result.verdicts)
  claim @has_nothing_overdue() and @has_checked_deadlines() and @has_checked_queue(old self)

  alarms = @raise_alarms()
  decided = @decide_payments()

  // Each of those payments has taken all of its candidates with it, so none is left for an orphan.
  prove every payment in payments_in(alarms + decided) { @has_released_candidates(payment) }
  spec before_orphans = self
  prove @has_released(old self, alarms + decided)
  Decisions { verdicts: orphans, follow_ups } = @release_leftovers()
  prove every payment in @payments.taken {
    (old @payments.released).has(payment)
      or not @payments.released.has(payment)
      or before_orphans.has_released_candidates(payment)
  }

  prove @has_only_unwanted_orphans(old self, orphans)

  // What's still waiting isn't due by its own time, or else by its confirmation's.
  prove every record in @confirmations.taken {
    @confirmations.released.has(record) or not @is_confirmation_due(@confirmations.dated(record))
  }

  prove every record in @confirmations.taken {
    @confirmations.released.has(record) or not @is_due(record)
  }

  @close_books()
  Decisions { verdicts: alarms + decided + orphans, follow_ups }
}

// Both feeds have moved past every time before this.
fn Desk.common_progress(self) -> Moment { min(@progress(:ledger), @progress(:processor)) }

fn Desk.payments_due(self) -> Moment {
  claim every time: Moment { (time < result) == @is_payment_due(time) }

  @common_progress() - @settings.payment_wait()
}

fn Desk.confirmations_due(self) -> Moment {
  claim every time: Moment { (time < result) == @is_confirmation_due(time) }

  @common_progress() - @settings.confirmation_wait()
}

fn Desk.raise_alarms(edit self) -> List<Verdict> {
  claim @standings.has_recorded(old @standings, result, [])
  claim @has_released(old self, result) and @has_same_times(old self) and @has_same_books(old self)
  claim every verdict in result { @is_sound(verdict) }
  claim every verdict in result { @leaves_no_partner(verdict) }
  claim @has_checked_deadlines() and @has_checked_queue(old self)
  claim every verdict in result { verdict.payment is not none }

  var verdicts = List<Verdict>()
  while @next_unconfirmed() is some(verdict) {
    invariant @standings.has_recorded(old @standings, verdicts, [])

    verdicts.push(verdict)
  }

  verdicts
}

fn Desk.decide_payments(edit self) -> List<Verdict> {
  claim @standings.has_recorded(old @standings, result, [])
  claim @has_released(old self, result) and @has_same_times(old self) and @has_same_books(old self)
  claim identical(@before_deadline, old @before_deadline)
  claim every verdict in result { @is_sound(verdict) }
  claim every verdict in result { @leaves_no_partner(verdict) }
  claim @payments.has_released_before(@payments_due())
  claim every verdict in result { verdict.payment is not none }

  due = @payments_due()
  var verdicts = List<Verdict>()
  while @payments.release_oldest(due) is some(payment) { verdicts.push(@decide(payment)) }
  verdicts
}

// Each of the processor's records that no payment has taken causes a follow-up, or is an orphan.
fn Desk.release_leftovers(edit self) -> Decisions {
  proved require @payments.has_released_before(@payments_due())
  proved require @standings.opened == @payments.released
  claim @has_given(old self, result) and @has_same_times(old self) and @has_same_books(old self)
  claim @standings.has_recorded(old @standings, result.verdicts, result.follow_ups)
  claim @are_right_leftovers(result.verdicts, result.follow_ups)
  claim identical(@before_deadline, old @before_deadline) and identical(@payments, old @payments)
  claim every verdict in result.verdicts { @is_sound(verdict) }
  claim every verdict in result.verdicts { @leaves_no_partner(verdict) }
  claim @confirmations.has_released_before(@confirmations_due())
  claim every verdict in result.verdicts {
    every orphan in verdict.confirmations {
      @confirmations.taken.has(orphan) and not (old @confirmations.released).has(orphan)
    }
  }

  leftovers = @confirmations.release_before(@confirmations_due())
  @decide_leftovers(leftovers.sorted_by(record => @turn(record)))
}

// A reversal may take back a confirmation of the same time, so it goes after those.
fn Desk.turn(self, record: Record) -> (Moment, Bool, Str) {
  from record

  (@confirmations.time_of(record), record.reverses is not none, record.id)
}

fn Desk.decide_leftovers(edit self, leftovers: [Record]) -> Decisions {
  proved require @has_opened_what_is_due()
  proved require every record in leftovers {
    @is_left_over(record) and leftovers.count_of(record) == 1
  }

  claim @has_only_changed_standings(old self)
  claim every record: Record {
    times_used(record, result.verdicts, result.follow_ups) == leftovers.count_of(record)
  }

  claim @standings.has_recorded(old @standings, result.verdicts, result.follow_ups)
  claim @are_right_leftovers(result.verdicts, result.follow_ups)
  claim every verdict in result.verdicts { is_orphan_among(verdict, leftovers) }

  var decisions = Decisions {}
  for at, record in leftovers {
    invariant @has_only_changed_standings(old self) and @standings.opened == old @standings.opened
    invariant every other, _ in @standings.owners {
      (old @standings.owners).has(other) or leftovers[..at].has(other)
    }

    invariant every other: Record {
      times_used(other, decisions.verdicts, decisions.follow_ups) == leftovers[..at].count_of(other)
    }

    invariant every verdict in decisions.verdicts { is_orphan_among(verdict, leftovers) }
    invariant payments_in(decisions.verdicts).is_empty()
    invariant @standings.has_recorded(old @standings, [], decisions.follow_ups)
    invariant @are_right_leftovers(decisions.verdicts, decisions.follow_ups)

    match @follow_up(record) {
      some(follow_up) => decisions.follow_ups.push(follow_up)
      none => decisions.verdicts.push(Verdict { outcome: :orphan, confirmations: [record] })
    }
  }

  decisions
}

fn Desk.follow_up(edit self, cause: Record) -> FollowUp? {
  proved require @is_left_over(cause) and @has_opened_what_is_due()
  claim @has_only_followed_up(old self, cause, result)
  claim if result is none { @causes_nothing(cause) }

  if cause.reverses is not none { return @take_back(cause) }
  payment = try @search().payment_to_follow_up(cause)
  if @standings.follow_ups_left(payment) == 0 { return none }
  @standings.add(@confirmations, payment, cause)
}

fn Desk.take_back(edit self, reversal: Record) -> FollowUp? {
  proved require @is_left_over(reversal)
  claim @has_only_followed_up(old self, reversal, result)

  (payment, confirmation) = try @holding_reversed_by(reversal)
  if @standings.follow_ups_left(payment) == 0 { return none }
  @standings.take_back(@confirmations, payment, confirmation, reversal)
}

// The payment that a reversal is in time to take a confirmation from, and that confirmation, if
// both are remembered.
fn Desk.holding_reversed_by(self, reversal: Record) -> (Record, Record)? {
  claim if result is some((payment, confirmation)) {
    @payments.holds(payment)
      and @confirmations.holds(confirmation)
      and reverses(@settings.tolerance, reversal, confirmation)
      and reversal.time.micros() <= payment.time.micros() + @settings.longest_delay().micros()
      and @standings.is_held(confirmation)
      and @standings.owners.get(confirmation) == payment
  }

  confirmation = try @confirmations.reversed_by(reversal)
  (paid_at, id) = try @standings.holder_of(confirmation)
  payment = try @payments.find(id)
  is_too_late = reversal.time > paid_at + @settings.longest_delay()
  if is_too_late or payment.time != paid_at { none } else { (payment, confirmation) }
}

// Closes the books to the times that have had their verdicts, and forgets what's no longer needed.
fn Desk.close_books(edit self) {
  proved require @has_checked_deadlines()
  proved require @payments.has_released_before(@payments_due())
  proved require @confirmations.has_released_before(@confirmations_due())
  claim @has_released(old self, []) and @has_same_times(old self) and @has_same_intake(old self)
  claim identical(@before_deadline, old @before_deadline)
  claim @standings.has_recorded(old @standings, [], [])

  payments_due = @payments_due()
  confirmations_due = @confirmations_due()
  expired = @common_progress() - @settings.retention()
  @payments.close_before(payments_due)
  @confirmations.close_before(confirmations_due)
  @payments.forget_before(expired)
  @confirmations.forget_before(expired)
  @standings.forget_before(expired)
  @promised = Map()
}

// Hands back what's still waiting. Its time hasn't passed, so none of it is called missing.
pub fn Desk.finish(edit self) -> List<Verdict> {
  claim @has_released(old self, result) and @has_same_intake(old self)
  claim every verdict in result { verdict.outcome is :undecided }
  claim every payment in @payments.taken { @payments.released.has(payment) }
  claim every confirmation in @confirmations.taken { @confirmations.released.has(confirmation) }

  var verdicts = List<Verdict>()
  while @payments.release_next() is some(payment) {
    verdicts.push(Verdict { outcome: :undecided, payment })
  }

  while @confirmations.release_next() is some(confirmation) {
    verdicts.push(Verdict { outcome: :undecided, confirmations: [confirmation] })
  }

  verdicts
}

// A payment with no candidates can have no rivals, so the alarm needn't wait for the ledger.
fn Desk.next_unconfirmed(edit self) -> Verdict? {
  claim @has_checked_queue(old self)
  claim @has_same_times(old self) and @has_same_books(old self)
  claim if result is some(verdict) {
    @has_released(old self, [verdict]) and @is_sound(verdict) and @leaves_no_partner(verdict)
  } else {
    @has_released(old self, []) and @has_checked_deadlines()
  }

  claim if result is some(verdict) {
    @standings.has_recorded(old @standings, [verdict], [])
  } else {
    identical(@standings, old @standings)
  }

  // A confirmed payment leaves the front early, so that `feed_to_pause` needn't look past it.
  while @before_deadline.peek() is some((_, id))
      and not @may_need_alarm_later(@payments.record(id)) {
    invariant @has_same_times(old self)
      and @has_same_books(old self)
      and @has_released(old self, [])
    invariant @has_checked_queue(old self) and identical(@standings, old @standings)

    has_candidates = @search().has_candidates(@payments.record(id))
    payment = if has_candidates { none } else { @payments.release(id) }
    _ = @before_deadline.pop(is_earlier)
    if payment is some(unconfirmed) {
      @standings.open(unconfirmed, :unconfirmed, [], is_contested: false)
      return Verdict { outcome: :unconfirmed, payment }
    }
  }

  none
}

// Releases all of a payment's candidates with it, whatever the outcome.
fn Desk.decide(edit self, payment: Record) -> Verdict {
  proved require @payments.released.has(payment) and payment.time >= @payments.closed_before
  proved require not @standings.opened.has(payment)
  claim @has_same_times(old self) and @has_same_books(old self) and result.payment == payment
  claim identical(@before_deadline, old @before_deadline)
  claim @payments.released == old @payments.released
  claim @confirmations.released == old @confirmations.released + result.confirmations
  claim @intake().is_right(result) and @leaves_no_partner(result)
  claim @standings.has_recorded(old @standings, [result], [])

  findings = @search().find(payment)
  is_contested = @is_contested(findings)
  spec before = self
  prove is_contested
    == (findings.rival is not none or any part in @confirmations.taken {
      @intake().fits(payment, part) and @confirmations.released.has(part)
    })

  confirmations = @confirmations.release_all(findings.ids)
  prove @intake() == before.intake()
  prove every part: Record {
    confirmations.has(part)
      == (@confirmations.taken.has(part)
        and @intake().fits(payment, part)
        and not before.confirmations.released.has(part))
  }

  prove is_contested
    == (findings.rival is not none or any part in @confirmations.taken {
      @intake().fits(payment, part) and not confirmations.has(part)
    })

  outcome = judge(payment, confirmations, is_contested)
  prove @intake().is_right(Verdict { outcome, payment, confirmations, rival: findings.rival })
  @standings.open(payment, outcome, confirmations, is_contested)
  Verdict { outcome, payment, confirmations, rival: findings.rival }
}

// A candidate that isn't waiting has gone to an earlier payment.
fn Desk.is_contested(self, findings: Findings) -> Bool {
  proved require every id in findings.ids { @confirmations.held(id) is not none }

  findings.rival is not none or findings.ids.any(id => @confirmations.is_released(id))
}

fn Desk.search(self) -> Search {
  Search { payments: @payments, confirmations: @confirmations, settings: @settings }
}

fn is_earlier(a: (Moment, Text), b: (Moment, Text)) -> Bool { a < b }

// True if neither feed has given anything yet.
pub spec fn Desk.is_new(self) -> Bool {
  every feed: Feed { @book(feed).taken.is_empty() and @latest(feed) == long_ago }
}

// A feed that's set to heartbeats only is never moved by a record.
pub spec fn Desk.is_moved_by(self, feed: Feed, line: Line) -> Bool {
  line is :heartbeat(_)
    or (feed is :ledger and not @settings.ledger_heartbeats_only)
    or (feed is :processor and not @settings.processor_heartbeats_only)
}

// True if the feed has got as far as a line that moves it, and any record has been taken in.
pub spec fn Desk.has_taken(self, feed: Feed, line: Line) -> Bool {
  (@latest(feed) >= line.time() or not @is_moved_by(feed, line))
    and if line is :record(record) { @book(feed).taken.has(record) } else { true }
}

// True if the line would change no book, and get no notice.
pub spec fn Desk.lets_pass(self, feed: Feed, line: Line, now: Moment) -> Bool {
  not @is_in_the_future(line, now)
    and if line is :record(record) { @book(feed).holds(record) } else { true }
}

pub spec fn Desk.refuses(self, feed: Feed, line: Line, now: Moment) -> Bool {
  @is_in_the_future(line, now) or (line is :record(record) and @book(feed).refuses(record))
}

pub spec fn Desk.is_conflict(self, feed: Feed, line: Line) -> Bool {
  line is :record(record)
    and any first in @book(feed).taken { first.id == record.id and first != record }
}

pub spec fn Desk.is_late(self, feed: Feed, line: Line) -> Bool {
  is_due = if feed is :ledger {
    @is_payment_due(line.time())
  } else {
    @is_confirmation_due(line.time())
  }

  line is :record(_) and (is_due or line.time() < long_ago)
}

pub spec fn Desk.is_in_the_future(self, line: Line, now: Moment) -> Bool {
  line.time().micros() > now.micros() + @settings.tolerance.micros()
}

// What has to be true of any verdict when it's given.
pub spec fn Desk.is_sound(self, verdict: Verdict) -> Bool {
  @intake().is_right(verdict) and match verdict.payment {
    some(payment) if verdict.outcome is :unconfirmed => @is_past_deadline(payment.time)
    some(payment) => @is_payment_due(payment.time)
    none => every orphan in verdict.confirmations { @is_due(orphan) }
  }
}

// True if each follow-up is due and has the right cause, and no orphan should have followed up a
// payment by its reference, which may have another.
pub spec fn Desk.are_right_leftovers(self, verdicts: [Verdict], follow_ups: [FollowUp]) -> Bool {
  (every follow_up in follow_ups { @is_due_follow_up(follow_up) }) and every verdict in verdicts {
    verdict.payment is not none or every orphan in verdict.confirmations { @causes_nothing(orphan) }
  }
}

spec fn Desk.is_due_follow_up(self, follow_up: FollowUp) -> Bool {
  @intake().is_right_cause(follow_up) and @is_due(follow_up.cause)
}

spec fn Desk.causes_nothing(self, confirmation: Record) -> Bool {
  every payment in @payments.taken {
    not @intake().follows_up(payment, confirmation) or @standings.room_for(payment) == 0
  }
}

// True if the record has just been given out because it's due, and no payment has had it.
spec fn Desk.is_left_over(self, record: Record) -> Bool {
  @confirmations.released.has(record)
    and not @standings.owners.has(record)
    and (record.time >= @confirmations.closed_before or record.reverses is not none)
    and @is_due(record)
}

spec fn Desk.has_opened_what_is_due(self) -> Bool {
  every payment in @payments.taken {
    @standings.opened.has(payment) or not @is_payment_due(payment.time)
  }
}

spec fn is_orphan_among(verdict: Verdict, leftovers: [Record]) -> Bool {
  verdict.outcome is :orphan
    and verdict.payment is none
    and verdict.rival is none
    and verdict.confirmations.size == 1
    and every orphan in verdict.confirmations { leftovers.has(orphan) }
}

spec fn Desk.has_only_changed_standings(self, before: Desk) -> Bool {
  identical(@payments, before.payments)
    and identical(@confirmations, before.confirmations)
    and identical(@before_deadline, before.before_deadline)
    and @has_same_times(before)
}

// True if nothing has changed since the desk was `before`, but by this follow-up.
spec fn Desk.has_only_followed_up(self, before: Desk, cause: Record, given: FollowUp?) -> Bool {
  follow_up = given else return identical(self, before)
  @has_only_changed_standings(before)
    and follow_up.cause == cause
    and @is_due_follow_up(follow_up)
    and @standings.has_recorded(before.standings, [], [follow_up])
    and every record, _ in @standings.owners {
      before.standings.owners.has(record) or record == cause
    }
}

// True if every record that both feeds have moved far enough past has been given out.
pub spec fn Desk.has_nothing_overdue(self) -> Bool {
  (every payment in @payments.taken {
    @payments.released.has(payment) or not @is_payment_due(payment.time)
  })
    and every confirmation in @confirmations.taken {
      @confirmations.released.has(confirmation) or not @is_due(confirmation)
    }
}

// True if each payment that has gone past its deadline since the desk was `before`, or was past it
// when it came, has either a verdict or a candidate. So an alarm never waits for the ledger.
pub spec fn Desk.has_raised_alarms(self, before: Desk) -> Bool {
  every payment in @payments.taken {
    @is_checked(payment)
      or (before.payments.taken.has(payment) and before.is_past_deadline(payment.time))
  }
}

// True if no alarm is owed for the payment.
spec fn Desk.is_checked(self, payment: Record) -> Bool {
  not @is_past_deadline(payment.time)
    or @payments.released.has(payment)
    or @intake().has_candidates(payment)
}

// True if the payment has yet to be looked at for an alarm.
spec fn Desk.is_queued(self, payment: Record) -> Bool {
  @before_deadline.items().has((payment.time, payment.id))
}

// True if each payment that was queued `before`, or has come since, is queued.
pub spec fn Desk.has_kept_queue(self, before: Desk) -> Bool {
  every payment in @payments.taken {
    @is_queued(payment) or (before.payments.taken.has(payment) and not before.is_queued(payment))
  }
}

// True if each payment that has left the queue since the desk was `before` has been looked at.
pub spec fn Desk.has_checked_queue(self, before: Desk) -> Bool {
  every payment in @payments.taken {
    @is_queued(payment) or not before.is_queued(payment) or @is_checked(payment)
  }
}

// True if the feed is far ahead of the other, its records are piling up, and no alarm waits for it.
pub spec fn Desk.should_pause(self, feed: Feed) -> Bool {
  book = @book(feed)
  @is_past(feed, @latest(feed.other()), 3)
    and book.taken.size - book.released.size >= @settings.pause_at
    and not (feed is :processor
      and @settings.ledger_heartbeats_only
      and any payment in @payments.taken { @awaits_processor(payment) })
}

// True if the processor has neither confirmed the payment by reference, nor passed its deadline.
spec fn Desk.awaits_processor(self, payment: Record) -> Bool {
  not @is_past_deadline(payment.time) and not @intake().has_own_confirmation(payment)
}

pub spec fn Desk.book(self, feed: Feed) -> Book {
  if feed is :ledger { @payments } else { @confirmations }
}

// True if nothing is left waiting that the verdict's record could have been paired with. So a
// candidate that a payment's verdict leaves out is in another, and no waiting payment wants an
// orphan.
pub spec fn Desk.leaves_no_partner(self, verdict: Verdict) -> Bool {
  if verdict.payment is some(payment) {
    @has_released_candidates(payment)
  } else {
    every payment in @payments.taken {
      @payments.released.has(payment)
        or every orphan in verdict.confirmations { not @intake().fits(payment, orphan) }
    }
  }
}

spec fn Desk.has_released_candidates(self, payment: Record) -> Bool {
  every confirmation in @confirmations.taken {
    not @intake().fits(payment, confirmation) or @confirmations.released.has(confirmation)
  }
}

// True if no orphan is a candidate of a payment that had no verdict when the desk was `before`. So
// a pair that belong together are never given out apart, as an ambiguous payment and an orphan.
pub spec fn Desk.has_only_unwanted_orphans(self, before: Desk, verdicts: [Verdict]) -> Bool {
  every verdict in verdicts {
    verdict.payment is not none or every payment in @payments.taken {
      before.payments.released.has(payment)
        or every orphan in verdict.confirmations { not @intake().fits(payment, orphan) }
    }
  }
}

pub spec fn Desk.intake(self) -> Intake {
  Intake { settings: @settings, payments: @payments.taken, confirmations: @confirmations.taken }
}

// True if no payment that's past its deadline is still queued.
pub spec fn Desk.has_checked_deadlines(self) -> Bool {
  every item in @before_deadline.items() { not @is_past_deadline(item.0) }
}

// True if the feed has moved past the time that's a window and so many tolerances after `time`.
spec fn Desk.is_past(self, feed: Feed, time: Moment, tolerances: Int) -> Bool {
  time.micros() + @settings.window.micros() + tolerances * @settings.tolerance.micros()
    < @latest(feed).micros() - @settings.lateness.micros()
}

spec fn Desk.is_past_deadline(self, time: Moment) -> Bool { @is_past(:processor, time, 0) }

spec fn Desk.is_payment_due(self, time: Moment) -> Bool {
  @is_past(:ledger, time, 2) and @is_past(:processor, time, 2)
}

spec fn Desk.is_confirmation_due(self, time: Moment) -> Bool {
  @is_past(:ledger, time, 3) and @is_past(:processor, time, 3)
}

// One of the processor's records is due by its own time, and a reversal by its confirmation's too.
spec fn Desk.is_due(self, record: Record) -> Bool {
  @is_confirmation_due(record.time) and every other in @confirmations.taken {
    not reverses(@settings.tolerance, record, other) or @is_confirmation_due(other.time)
  }
}

// True if the books have given out just the records in these verdicts since they were `before`.
pub spec fn Desk.has_released(self, before: Desk, verdicts: [Verdict]) -> Bool {
  @payments.released == before.payments.released + payments_in(verdicts)
    and @confirmations.released == before.confirmations.released + confirmations_in(verdicts)
}

// The same for a call that may give follow-ups, whose causes are given out among the orphans.
pub spec fn Desk.has_given(self, before: Desk, decisions: Decisions) -> Bool {
  @payments.released == before.payments.released + payments_in(decisions.verdicts)
    and every record: Record {
      @confirmations.released.count_of(record)
        == before.confirmations.released.count_of(record)
          + times_used(record, decisions.verdicts, decisions.follow_ups)
    }
}

// True if no record has come in since the desk was `before`.
pub spec fn Desk.has_same_intake(self, before: Desk) -> Bool {
  @payments.taken == before.payments.taken and @confirmations.taken == before.confirmations.taken
}

spec fn Desk.has_same_books(self, before: Desk) -> Bool {
  @payments.has_same_intake(before.payments)
    and @confirmations.has_same_intake(before.confirmations)
}

// True if the settings are the same, and neither feed has moved.
pub spec fn Desk.has_same_times(self, other: Desk) -> Bool {
  @settings == other.settings
    and @ledger_latest == other.ledger_latest
    and @processor_latest == other.processor_latest
}

// True if no feed has moved but this one, and it has gone neither backward nor into the future.
pub spec fn Desk.has_only_moved(self, before: Desk, feed: Feed, now: Moment) -> Bool {
  limit = max(before.latest(feed).micros(), now.micros() + @settings.tolerance.micros())
  @settings == before.settings
    and @latest(feed.other()) == before.latest(feed.other())
    and before.latest(feed).micros() <= @latest(feed).micros() <= limit
}
