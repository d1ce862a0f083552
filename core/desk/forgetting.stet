// Shuts out the records whose time has passed, and frees those that nothing needs any more.

part of desk

// Closes the books to the times that have had their verdicts, and forgets what's no longer needed.
fn Desk.close_books(edit self) {
  proved require @has_checked_deadlines()
  proved require @payments.has_released_before(@payments_due())
  proved require @confirmations.has_released_before(@confirmations_due())
  claim @has_released(old self, [], []) and @has_same_times(old self) and @has_same_intake(old self)
  claim identical(@before_deadline, old @before_deadline)
  claim @standings.has_recorded(old @standings, [], [])

  payments_due = @payments_due()
  confirmations_due = @confirmations_due()
  expired = @common_progress() - @settings.retention()
  @payments.close_before(payments_due)
  @confirmations.close_before(confirmations_due)
  @payments.forget_before(expired)
  @confirmations.forget_before(expired)
  @standings.forget_before(expired)
}

// No search looks further back than this, in microseconds.
spec fn Desk.horizon(self) -> Int {
  @payments.closed_before.micros()
    - @settings.window.micros()
    - @settings.memory.micros()
    - 3 * @settings.tolerance.micros()
}
