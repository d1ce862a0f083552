// Says when the faster feed should pause.

part of desk

// A feed should pause when its records are piling up, and it's so far ahead that no verdict waits
// for it. A count alone could stop the very feed that has to move before anything is released.
pub fn Desk.feed_to_pause(self) -> Feed? {
  claim (result == :ledger) == @should_pause(:ledger)
  claim (result == :processor) == @should_pause(:processor)

  // The feed has already moved past the deadline of everything that the other has sent.
  claim if result is some(feed) {
    @latest(feed).micros() - @settings.lateness.micros()
      > @latest(feed.other()).micros() + @settings.window.micros()
  }

  faster: Feed = if @ledger_latest > @processor_latest { :ledger } else { :processor }
  is_far_ahead = @progress(faster) - @settings.confirmation_wait() > @latest(faster.other())
  if not is_far_ahead or @waiting_count(faster) < @settings.pause_at { return none }

  // A ledger that's set to heartbeats only may have sent payments far beyond its latest time, and
  // their alarms wait for the processor alone.
  holds_up_alarm = faster is :processor
    and @before_deadline.unordered().any(((_, id)) => @may_need_alarm_later(@payments.record(id)))
  if holds_up_alarm { none } else { faster }
}

// True if the feed is far ahead of the other, its records are piling up, and no alarm waits for it.
pub spec fn Desk.should_pause(self, feed: Feed) -> Bool {
  book = @book(feed)
  @is_past(feed, @latest(feed.other()), 3)
    and book.taken.size - book.released.size >= @settings.pause_at
    and not (feed is :processor
      and @settings.ledger_heartbeats_only
      and any payment in @payments.taken { @awaits_processor(payment) })
}

pub fn Desk.waiting_count(self, feed: Feed) -> Size {
  if feed is :ledger { @payments.waiting_count() } else { @confirmations.waiting_count() }
}
