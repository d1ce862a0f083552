// Takes in a feed's lines, or says why it can't.

part of desk

pub type Receipt = accepted | repeat | conflict(Record) | late | in_the_future

// Takes in a line. `now` is only used to refuse a time that can't be right, which would otherwise
// carry the feed past every deadline.
pub fn Desk.receive(edit self, feed: Feed, line: Line, now: Moment) -> Receipt {
  proved require feed is :processor or not line.is_processors()
  claim @has_released(old self, [], []) and @has_only_moved(old self, feed, now)
  claim @has_kept_queue(old self)
  claim @latest(feed)
    == if result is :accepted and @is_moved_by(feed, line) {
      max((old self).latest(feed), line.time())
    } else {
      (old self).latest(feed)
    }

  claim @book(feed.other()).taken == (old self).book(feed.other()).taken
  claim if result is :accepted and line is :record(record) {
    @book(feed).taken == (old self).book(feed).taken + [record]
      and not (old self).book(feed).taken.has(record)
  } else {
    @book(feed).taken == (old self).book(feed).taken
  }

  claim match result {
    :accepted | :repeat => @has_taken(feed, line)
    :conflict(_) => @is_conflict(feed, line)
    :late => @is_late(feed, line)
    :in_the_future => @is_in_the_future(line, now)
  }

  claim @book(feed).answers_as((old self).book(feed))
  claim if result is :accepted | :repeat {
    @lets_pass(feed, line, now)
  } else {
    @refuses(feed, line, now) or line.is_reversal()
  }

  if line.time() > now + @settings.tolerance { return :in_the_future }

  if line is :record(record) {
    edit book = if feed is :ledger { @payments } else { @confirmations }
    match book.admit(record) {
      :added => {}
      :repeat => return :repeat
      :conflict(first) => return :conflict(first)
      :late => if feed is :ledger or not @admit_late_reversal(record) { return :late }
    }

    if feed is :ledger { @before_deadline.push((record.time, record.id), is_earlier) }
    if @settings.is_heartbeats_only(feed) { return :accepted }
  }

  edit latest = if feed is :ledger { @ledger_latest } else { @processor_latest }
  latest = max(latest, line.time())
  :accepted
}

// A feed that's set to heartbeats only is never moved by a record.
pub spec fn Desk.is_moved_by(self, feed: Feed, line: Line) -> Bool {
  line is :heartbeat(_)
    or (feed is :ledger and not @settings.ledger_heartbeats_only)
    or (feed is :processor and not @settings.processor_heartbeats_only)
}

// True if the feed has got as far as a line that moves it, and any record has been taken in.
pub spec fn Desk.has_taken(self, feed: Feed, line: Line) -> Bool {
  (@latest(feed) >= line.time() or not @is_moved_by(feed, line))
    and if line is :record(record) { @book(feed).taken.has(record) } else { true }
}

// True if the line would change no book, and get no notice.
pub spec fn Desk.lets_pass(self, feed: Feed, line: Line, now: Moment) -> Bool {
  not @is_in_the_future(line, now)
    and if line is :record(record) { @book(feed).holds(record) } else { true }
}

pub spec fn Desk.refuses(self, feed: Feed, line: Line, now: Moment) -> Bool {
  @is_in_the_future(line, now) or (line is :record(record) and @book(feed).refuses(record))
}

pub spec fn Desk.is_conflict(self, feed: Feed, line: Line) -> Bool {
  line is :record(record)
    and any first in @book(feed).taken { first.id == record.id and first != record }
}

pub spec fn Desk.is_late(self, feed: Feed, line: Line) -> Bool {
  is_due = if feed is :ledger {
    @is_payment_wait_over(line.time())
  } else {
    @is_confirmation_wait_over(line.time())
  }

  line is :record(_) and (is_due or line.time() < long_ago)
}

pub spec fn Desk.is_in_the_future(self, line: Line, now: Moment) -> Bool {
  line.time().micros() > now.micros() + @settings.tolerance.micros()
}
