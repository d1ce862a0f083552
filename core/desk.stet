// Holds both feeds' records, and releases each in a verdict when the feeds have moved far enough.
// Only the feeds' own times move it on, so a feed that stalls causes no verdict.

import ./book { Book, long_ago }
import ./candidates { Search }
import ./record { Feed, Line, Record }
import ./settings { Settings }
import ./verdict { Verdict, adds_up, confirmations_in, judge, payments_in }

pub type Desk {
  pub readonly settings: Settings,
  pub readonly payments: Book = Book.new(),
  pub readonly confirmations: Book = Book.new(),
  ledger_latest: Moment = long_ago,
  processor_latest: Moment = long_ago,
  before_deadline: Heap<(Moment, Text)> = Heap(),  // Each such payment's time and id.
}

pub fn Desk.new(settings: Settings) -> Desk {
  claim result.settings == settings
  claim result.payments.released.is_empty() and result.confirmations.released.is_empty()

  Desk { settings }
}

// The latest time that the feed has given.
pub fn Desk.latest(self, feed: Feed) -> Moment {
  match feed {
    :ledger => @ledger_latest
    :processor => @processor_latest
  }
}

// The feed has moved past every time before this.
fn Desk.progress(self, feed: Feed) -> Moment { @latest(feed) - @settings.lateness }

pub fn Desk.waiting_count(self, feed: Feed) -> Size {
  if feed is :ledger { @payments.waiting_count() } else { @confirmations.waiting_count() }
}

// A feed should pause when its records are piling up, and it's so far ahead that no verdict waits
// for it. A count alone could stop the very feed that has to move before anything is released.
pub fn Desk.feed_to_pause(self) -> Feed? {
  // The feed has already moved past the deadline of everything that the other has sent.
  claim if result is some(feed) {
    @latest(feed).micros() - @settings.lateness.micros()
      > @latest(feed.other()).micros() + @settings.window.micros()
  }

  faster: Feed = if @ledger_latest > @processor_latest { :ledger } else { :processor }
  is_far_ahead = @progress(faster) - @settings.confirmation_wait() > @latest(faster.other())
  if is_far_ahead and @waiting_count(faster) >= @settings.pause_at { faster } else { none }
}

pub type Receipt = accepted | repeat | conflict(Record) | late | in_the_future

// Takes in a line. `now` is only used to refuse a time that can't be right, which would otherwise
// carry the feed past every deadline.
pub fn Desk.receive(edit self, feed: Feed, line: Line, now: Moment) -> Receipt {
  claim @has_released(old self, []) and @has_only_moved(old self, feed, now)
  claim @latest(feed) == (old self).latest(feed) or @latest(feed) == line.time()

  if line.time() > now + @settings.tolerance { return :in_the_future }

  if line is :record(record) {
    edit book = if feed is :ledger { @payments } else { @confirmations }
    match book.admit(record) {
      :added => {}
      :repeat => return :repeat
      :conflict(first) => return :conflict(first)
      :late => return :late
    }

    if feed is :ledger { @before_deadline.push((record.time, record.id), is_earlier) }
  }

  edit latest = if feed is :ledger { @ledger_latest } else { @processor_latest }
  latest = max(latest, line.time())
  :accepted
}

// Returns every verdict that's now due.
pub fn Desk.settle(edit self) -> List<Verdict> {
  claim @has_released(old self, result) and @has_same_times(old self)
  claim every verdict in result { @is_sound(verdict) }

  both = min(@progress(:ledger), @progress(:processor))
  payments_due = both - @settings.payment_wait()
  confirmations_due = both - @settings.confirmation_wait()

  var verdicts = List<Verdict>()
  while @next_unconfirmed() is some(verdict) { verdicts.push(verdict) }
  while @payments.release_oldest(payments_due) is some(payment) { verdicts.push(@decide(payment)) }
  while @confirmations.release_oldest(confirmations_due) is some(confirmation) {
    verdicts.push(Verdict { outcome: :orphan, confirmations: [confirmation] })
  }

  @payments.close_before(payments_due)
  @confirmations.close_before(confirmations_due)
  @payments.forget_before(both - @settings.retention())
  @confirmations.forget_before(both - @settings.retention())
  verdicts
}

// Hands back what's still waiting. Its time hasn't passed, so none of it is called missing.
pub fn Desk.finish(edit self) -> List<Verdict> {
  claim @has_released(old self, result) and @has_same_intake(old self)
  claim every verdict in result { verdict.outcome is :undecided }
  claim every payment in @payments.taken { @payments.released.has(payment) }
  claim every confirmation in @confirmations.taken { @confirmations.released.has(confirmation) }

  var verdicts = List<Verdict>()
  while @payments.release_next() is some(payment) {
    verdicts.push(Verdict { outcome: :undecided, payment })
  }

  while @confirmations.release_next() is some(confirmation) {
    verdicts.push(Verdict { outcome: :undecided, confirmations: [confirmation] })
  }

  verdicts
}

// A payment with no candidates can have no rivals, so the alarm needn't wait for the ledger.
fn Desk.next_unconfirmed(edit self) -> Verdict? {
  claim @has_same_times(old self)
  claim if result is some(verdict) {
    @has_released(old self, [verdict]) and @is_sound(verdict)
  } else {
    @has_released(old self, [])
  }

  overdue = @progress(:processor) - @settings.window
  while @before_deadline.peek() is some((_, id)) and @payments.record(id).time < overdue {
    has_candidates = @search().has_candidates(@payments.record(id))
    payment = if has_candidates { none } else { @payments.release(id) }
    _ = @before_deadline.pop(is_earlier)
    if payment is not none { return Verdict { outcome: :unconfirmed, payment } }
  }

  none
}

// Releases all of a payment's candidates with it, whatever the outcome.
fn Desk.decide(edit self, payment: Record) -> Verdict {
  claim @has_same_times(old self) and result.payment == payment
  claim @payments.released == old @payments.released
  claim @confirmations.released == old @confirmations.released + result.confirmations
  claim if @is_past_deadline(payment) { @is_sound(result) }

  findings = @search().find(payment)
  var confirmations = List<Record>()
  for id in findings.ids {
    if @confirmations.release(id) is some(confirmation) { confirmations.push(confirmation) }
  }

  // A candidate that couldn't be released has gone to an earlier payment.
  is_contested = findings.rival is not none or confirmations.size < findings.ids.size
  outcome = judge(payment, confirmations, is_contested)
  Verdict { outcome, payment, confirmations, rival: findings.rival }
}

fn Desk.search(self) -> Search {
  Search { payments: @payments, confirmations: @confirmations, settings: @settings }
}

fn is_earlier(a: (Moment, Text), b: (Moment, Text)) -> Bool { a < b }

// What has to be true of any verdict when it's given.
pub spec fn Desk.is_sound(self, verdict: Verdict) -> Bool {
  match verdict.outcome {
    :matched => verdict.payment is some(payment)
      and adds_up(payment, verdict.confirmations)
      and verdict.rival is none
    :unconfirmed => verdict.payment is some(payment) and @is_past_deadline(payment)
    else => true
  }
}

spec fn Desk.is_past_deadline(self, payment: Record) -> Bool {
  payment.time.micros() + @settings.window.micros() + @settings.lateness.micros()
    < @processor_latest.micros()
}

// True if the books have given out just the records in these verdicts since they were `before`.
pub spec fn Desk.has_released(self, before: Desk, verdicts: [Verdict]) -> Bool {
  @payments.released == before.payments.released + payments_in(verdicts)
    and @confirmations.released == before.confirmations.released + confirmations_in(verdicts)
}

// True if no record has come in since the desk was `before`.
pub spec fn Desk.has_same_intake(self, before: Desk) -> Bool {
  @payments.taken == before.payments.taken and @confirmations.taken == before.confirmations.taken
}

// True if nothing has changed that `is_sound` depends on.
pub spec fn Desk.has_same_times(self, other: Desk) -> Bool {
  @settings == other.settings
    and @ledger_latest == other.ledger_latest
    and @processor_latest == other.processor_latest
}

// True if no feed has moved but this one, and it has gone neither backward nor into the future.
pub spec fn Desk.has_only_moved(self, before: Desk, feed: Feed, now: Moment) -> Bool {
  limit = max(before.latest(feed).micros(), now.micros() + @settings.tolerance.micros())
  @settings == before.settings
    and @latest(feed.other()) == before.latest(feed.other())
    and before.latest(feed).micros() <= @latest(feed).micros() <= limit
}
