// Pairs a startup's payments with its processor's confirmations as both stream in.
//
// The host pushes chunks of each feed, and gets back the verdicts and follow-ups that are due. The
// library has no clock or connection of its own.

// A panic would cost the host every record that's waiting, so each lookup and sum has to be proved.
must only panic explicitly

import ./core/book { long_ago }
import ./core/desk { Decisions, Desk }
import ./core/lines { Piece, Splitter }
import ./core/record { Feed, Line, Record, parse_line }
import ./core/settings { Settings }
import ./core/verdict {
  FollowUp, PaymentStatus, Verdict, count_for, latest_for, payments_in, times_used,
}

pub unique type Matcher {
  desk: Desk,
  ledger_lines: Splitter,
  processor_lines: Splitter,
  given: ProofOnly<List<Verdict>> = proof_only([]),  // Every verdict that the host has been given.
  followed: ProofOnly<List<FollowUp>> = proof_only([]),  // And every follow-up.
}
  // No record is in two verdicts, or twice in one. One that causes a follow-up is in none, and
  // causes no other.
  claim every record in payments_in(@given) { payments_in(@given).count_of(record) == 1 }
  claim every record: Record { times_used(record, @given, @followed) <= 1 }

  // That's because they hold just what the books gave out.
  claim payments_in(@given) == @desk.payments.released
  claim every record: Record {
    times_used(record, @given, @followed) == @desk.confirmations.released.count_of(record)
  }

  // The claims of Standings about who holds what are about just these verdicts and follow-ups.
  claim payments_in(@given) == @desk.standings.opened and @followed == @desk.standings.follow_ups
  claim every verdict in @given { @desk.standings.agrees_with(verdict) }

  // Each follow-up lists all that its payment holds, so they'd otherwise grow by the square.
  claim every payment: Record { count_for(payment, @followed) <= 100 }

  claim @ledger_lines.max_line_bytes == @desk.settings.max_line_bytes
  claim @processor_lines.max_line_bytes == @desk.settings.max_line_bytes

// Why a line was set aside.
pub type Problem =
  | malformed
  | too_long
  | cut_short  // The feed broke off before the line's newline.
  | in_the_future
  | conflict  // An earlier record has the same id, and says something else.
  | late      // Its time for a verdict has passed. It may be a repeat that's no longer remembered.

// A line that was set aside, and so gets no verdict.
pub data Notice { feed: Feed, problem: Problem, line: List<u8>, detail: Text }

pub data Report {
  verdicts: List<Verdict>,
  follow_ups: List<FollowUp>,  // These take effect in order, after the verdicts.
  notices: List<Notice>,
  // The host should stop reading this feed until a report no longer names it. What it pushes
  // meanwhile is still taken, so nothing is lost.
  pause: Feed?,
}

pub data FeedStatus {
  latest: Moment?,  // The latest time that it has given, by heartbeat if only those count.
  waiting: Size,    // How many of its records have yet to get a verdict or cause a follow-up.
  is_behind: Bool,  // It's more than a window behind the clock, and hasn't been asked to pause.
}

export fn default_settings() -> Settings { Settings {} }

export fn Matcher.new(settings: Settings) -> Matcher {
  claim result.desk.settings == settings and result.desk.is_new()
  claim result.given.is_empty() and result.followed.is_empty()

  Matcher {
    desk: Desk.new(settings),
    ledger_lines: Splitter.new(settings.max_line_bytes),
    processor_lines: Splitter.new(settings.max_line_bytes),
  }
}

// Takes the next bytes of a feed, which may be cut anywhere. `now` is the host's clock.
export fn Matcher.push(edit self, feed: Feed, chunk: [u8], now: Moment) -> Report {
  claim @is_right_report(old self, result)
  claim @desk.has_only_moved(old @desk, feed, now)

  spec lines = (old self).lines(feed).peek(chunk)
  claim @lines(feed).has_split((old self).lines(feed), chunk, lines)
  claim identical(@lines(feed.other()), (old self).lines(feed.other()))
  claim has_only_read(@desk, old @desk, feed, lines)
  claim every piece in lines { is_accounted_for(@desk, feed, piece, result.notices) }
  claim every notice in result.notices {
    is_deserved(@desk, notice, now) and is_about(notice, feed, lines)
  }

  claim every piece in lines { has_own_notices(@desk, feed, piece, lines, result.notices) }

  // With the processor set to heartbeats only, no record's date brings an alarm forward.
  claim every verdict in result.verdicts {
    if @desk.settings.processor_heartbeats_only
        and verdict.outcome is :unconfirmed
        and verdict.payment is some(payment) {
      limit =
        payment.time.micros() + @desk.settings.window.micros() + @desk.settings.lateness.micros()
      (old @desk).latest(:processor).micros() > limit
        or (feed is :processor and any piece in lines { is_heartbeat_after(piece, feed, limit) })
    }
  }

  pieces = @lines(feed).split(chunk)
  notices = receive_pieces(edit @desk, feed, pieces, now)
  @report(notices)
}

// Says that a feed has got as far as `time`, as a heartbeat line would. It's safe between any two
// chunks, where pushing such a line could land in the middle of another.
export fn Matcher.heartbeat(edit self, feed: Feed, time: Moment, now: Moment) -> Report {
  claim @is_right_report(old self, result)
  claim @desk.has_only_moved(old @desk, feed, now) and @desk.has_same_intake(old @desk)
  claim @has_same_lines(old self)
  claim if @desk.is_in_the_future(:heartbeat(time), now) {
    @desk.has_same_times(old @desk) and result.notices.size == 1
  } else {
    @desk.latest(feed) == max((old @desk).latest(feed), time) and result.notices.is_empty()
  }

  var notices = List<Notice>()
  if receive(edit @desk, feed, :heartbeat(time), "", now) is some(notice) { notices.push(notice) }
  @report(notices)
}

// Says that a feed has a new connection. The line that the old one broke off is dropped, since it
// would spoil the first line of the new one.
export fn Matcher.reconnected(edit self, feed: Feed) -> Report {
  claim @is_right_report(old self, result)
  claim @desk.has_same_times(old @desk) and @desk.has_same_intake(old @desk)
  claim @lines(feed).partial.is_empty() and not @lines(feed).is_skipping
  claim identical(@lines(feed.other()), (old self).lines(feed.other()))
  claim (old self).is_cut_short_in(feed, result.notices)
  claim result.notices.size == Int((old self).is_mid_line(feed))

  notices = @abandon_line(feed)
  @report(notices)
}

// Ends the matcher, and returns every record that's still waiting as undecided.
export fn Matcher.finish(take self) -> Report {
  spec all = old @given + result.verdicts

  claim every verdict in result.verdicts { verdict.outcome is :undecided }
  claim result.follow_ups.is_empty()

  // Every record that was ever taken in has now been in exactly one verdict or caused one
  // follow-up, and no other has.
  claim has_each_once(payments_in(all), old @desk.payments.taken)
  claim every record: Record {
    times_used(record, all, old @followed) == Int((old @desk.confirmations.taken).has(record))
  }

  claim (old self).is_cut_short_in(:ledger, result.notices)
  claim (old self).is_cut_short_in(:processor, result.notices)
  claim result.notices.size
    == Int((old self).is_mid_line(:ledger)) + Int((old self).is_mid_line(:processor))

  notices = @abandon_line(:ledger) + @abandon_line(:processor)
  var desk = take @desk
  verdicts = desk.finish()
  prove every record: Record {
    times_used(record, old @given + verdicts, old @followed)
      == desk.confirmations.released.count_of(record)
  }

  prove has_each_once(desk.confirmations.released, desk.confirmations.taken)
  Report { verdicts, follow_ups: [], notices, pause: none }
}

spec fn has_each_once(used: [Record], taken: [Record]) -> Bool {
  (every record in taken { used.count_of(record) == 1 })
    and every record in used { taken.has(record) }
}

// A stalled feed holds back the verdicts, so this is how the host can hear of one.
export fn Matcher.status(self, feed: Feed, now: Moment) -> FeedStatus {
  spec book = @desk.book(feed)
  spec lag = now.micros() - @desk.latest(feed).micros()

  claim (result.latest else long_ago) == @desk.latest(feed)
  claim result.waiting == book.taken.size - book.released.size
  claim result.is_behind == (lag > @desk.settings.window.micros() and not @desk.should_pause(feed))

  latest = @desk.latest(feed)
  FeedStatus {
    latest: if latest == long_ago { none } else { latest },
    waiting: @desk.waiting_count(feed),
    is_behind: latest < now - @desk.settings.window and @desk.feed_to_pause() != feed,
  }
}

// Says where the payment with this id stands, or returns none if no such payment is remembered.
export fn Matcher.lookup(self, id: Str) -> PaymentStatus? {
  claim result?.payment == @desk.payments.held(id)
  claim if result is some(status) {
    status.payment.id == id
      and @desk.is_right_answer(status)
      and status.is_provisional
        == (not payments_in(@given).has(status.payment)
          or @desk.has_follow_up_to_come(status.payment))
      and (status.is_provisional or @last_reported(status))
  }

  // No payment that has yet to get its verdict is missed.
  claim every payment in @desk.payments.taken {
    payment.id != id or payments_in(@given).has(payment) or result?.payment == payment
  }

  // Money that has been taken back isn't counted, and money that has come is.
  claim if result is some(status) and @desk.has_room_for_all(status.payment) {
    every part: Record {
      status.confirmations.has(part)
        == (@desk.has_come_for(status.payment, part)
          and not @desk.is_reversed(status.payment, part))
    }
  }

  // Asking early raises no false alarm.
  claim if result is some(status) and status.is_provisional and status.outcome is :unconfirmed {
    @desk.latest(:processor).micros() - @desk.settings.lateness.micros()
      > status.payment.time.micros() + @desk.settings.window.micros()
  }

  @desk.lookup(id)
}

// True if that's what the payment's latest follow-up says, or else its verdict.
spec fn Matcher.last_reported(self, status: PaymentStatus) -> Bool {
  if latest_for(status.payment, @followed) is some(follow_up) {
    follow_up.outcome == status.outcome and follow_up.confirmations == status.confirmations
  } else {
    any verdict in @given {
      verdict.payment == status.payment
        and verdict.outcome == status.outcome
        and verdict.confirmations == status.confirmations
    }
  }
}

// What has to be true of the report from any call that began with the matcher as it was `before`.
spec fn Matcher.is_right_report(self, before: Matcher, report: Report) -> Bool {
  @given == before.given + report.verdicts
    and @followed == before.followed + report.follow_ups
    and @desk.are_right_leftovers(report.verdicts, report.follow_ups)
    and (every verdict in report.verdicts {
      @desk.is_sound(verdict) and @desk.leaves_no_partner(verdict)
    })
    and @desk.has_only_unwanted_orphans(before.desk, report.verdicts)
    and @desk.has_nothing_overdue()
    and @desk.has_raised_alarms(before.desk)
    and (report.pause == :ledger) == @desk.should_pause(:ledger)
    and (report.pause == :processor) == @desk.should_pause(:processor)
    and report.pause == @desk.feed_to_pause()
}

spec fn Matcher.has_same_lines(self, before: Matcher) -> Bool {
  identical(@ledger_lines, before.ledger_lines)
    and identical(@processor_lines, before.processor_lines)
}

spec fn Matcher.is_mid_line(self, feed: Feed) -> Bool { not @lines(feed).partial.trim().is_empty() }

// True if the line that the feed is in the middle of, unless it's blank, has a notice.
spec fn Matcher.is_cut_short_in(self, feed: Feed, notices: [Notice]) -> Bool {
  not @is_mid_line(feed) or any notice in notices {
    notice.feed == feed and notice.problem is :cut_short and notice.line == @lines(feed).partial
  }
}

fn Matcher.report(edit self, take notices: List<Notice>) -> Report {
  claim @given == old @given + result.verdicts and result.notices == old notices
  claim @followed == old @followed + result.follow_ups
  claim @desk.are_right_leftovers(result.verdicts, result.follow_ups)
  claim every verdict in result.verdicts {
    @desk.is_sound(verdict) and @desk.leaves_no_partner(verdict)
  }

  claim @desk.has_only_unwanted_orphans(old @desk, result.verdicts)
  claim @desk.has_same_times(old @desk) and @desk.has_same_intake(old @desk)
  claim @desk.has_nothing_overdue()
    and @desk.has_checked_deadlines()
    and @desk.has_checked_queue(old @desk)
  claim result.pause == @desk.feed_to_pause()
  claim @has_same_lines(old self)

  Decisions { verdicts, follow_ups } = @desk.settle()
  @given = proof_only(@given + verdicts)
  @followed = proof_only(@followed + follow_ups)
  Report { verdicts, follow_ups, notices, pause: @desk.feed_to_pause() }
}

fn Matcher.lines(self, feed: Feed) -> edit Splitter {
  if feed is :ledger { @ledger_lines } else { @processor_lines }
}

fn Matcher.abandon_line(edit self, feed: Feed) -> List<Notice> {
  line = @lines(feed).abandon_line()
  if line.trim().is_empty() { return [] }
  [Notice { feed, problem: :cut_short, line, detail: "the feed broke off before its newline" }]
}

fn receive_pieces(edit desk: Desk, feed: Feed, pieces: [Piece], now: Moment) -> List<Notice> {
  claim desk.has_released(old desk, [], []) and desk.has_only_moved(old desk, feed, now)
  claim desk.has_kept_queue(old desk)
  claim has_only_read(desk, old desk, feed, pieces)
  claim every piece in pieces { is_accounted_for(desk, feed, piece, result) }
  claim every notice in result {
    is_deserved(desk, notice, now) and is_about(notice, feed, pieces)
  }

  claim every piece in pieces { has_own_notices(desk, feed, piece, pieces, result) }

  var notices = List<Notice>()
  for at, piece in pieces {
    // Nothing is forgotten during a chunk, so a line that comes again fares as it did before. But
    // a reversal that was late may be taken in once its confirmation has come.
    invariant every other: Piece {
      count = notices.count(notice => notice.is_for(other))
      copies = pieces[..at].count_of(other)
      if count == 0 {
        copies == 0 or would_pass(desk, feed, other, now)
      } else if count == copies {
        would_be_set_aside(desk, feed, other, now) or is_reversal(other, feed)
      } else {
        count < copies and is_reversal(other, feed) and would_pass(desk, feed, other, now)
      }
    }

    if receive_piece(edit desk, feed, piece, now) is some(notice) { notices.push(notice) }
  }

  // A reversal that would now pass has been taken in.
  prove every other in pieces {
    not would_pass(desk, feed, other, now)
      or not is_reversal(other, feed)
      or is_used(desk, feed, other)
  }

  notices
}

fn receive_piece(edit desk: Desk, feed: Feed, piece: Piece, now: Moment) -> Notice? {
  claim desk.has_released(old desk, [], []) and desk.has_only_moved(old desk, feed, now)
  claim desk.has_kept_queue(old desk)
  claim has_only_read(desk, old desk, feed, [piece])
  claim if result is some(notice) {
    is_deserved(desk, notice, now)
      and notice.feed == feed
      and notice.is_for(piece)
      and desk.has_same_times(old desk)
      and desk.has_same_intake(old desk)
  } else {
    is_used(desk, feed, piece)
  }

  claim desk.book(feed).answers_as((old desk).book(feed))
  claim if result is none {
    would_pass(desk, feed, piece, now)
  } else {
    would_be_set_aside(desk, feed, piece, now) or is_reversal(piece, feed)
  }

  :line(bytes) = piece else {
    detail = "it's longer than the limit of {desk.settings.max_line_bytes} bytes in the settings"
    return Notice { feed, problem: :too_long, line: [], detail }
  }

  if bytes.trim().is_empty() { return none }
  line = parse_line(feed, bytes) catch e {
    return Notice { feed, problem: :malformed, line: bytes, detail: "{e}" }
  }

  receive(edit desk, feed, line, bytes, now)
}

fn receive(edit desk: Desk, feed: Feed, line: Line, bytes: [u8], now: Moment) -> Notice? {
  proved require feed is :processor or not line.is_processors()

  (problem, detail): (Problem, Text) = match desk.receive(feed, line, now) {
    :accepted | :repeat => return none
    :in_the_future => (:in_the_future, "it's dated {line.time()}, and it's now {now}")
    :late => (:late, "the verdicts for {line.time()} have been given")
    :conflict(first) => (:conflict, "its id was first used for {describe(first)}")
  }

  Notice { feed, problem, line: bytes, detail }
}

fn describe(record: Record) -> Text {
  if record.reverses is some(id) { return "a reversal of {id}, time {record.time}" }
  "amount {record.amount}, fee {record.fee}, reference {record.reference else "none"}, "
    + "terminal {record.terminal else "none"}, time {record.time}"
}

// The record or heartbeat in a line, or none if it's malformed.
fn line_in(feed: Feed, bytes: [u8]) -> Line? {
  parse_line(feed, bytes) catch _ { none }
}

spec fn carries(piece: Piece, feed: Feed, line: Line) -> Bool {
  piece is :line(bytes) and line_in(feed, bytes) == line
}

spec fn is_reversal(piece: Piece, feed: Feed) -> Bool {
  piece is :line(bytes)
    and not bytes.trim().is_empty()
    and line_in(feed, bytes) is some(line)
    and line.is_reversal()
}

spec fn is_heartbeat_after(piece: Piece, feed: Feed, micros: Int) -> Bool {
  piece is :line(bytes)
    and line_in(feed, bytes) is some(:heartbeat(time))
    and time.micros() > micros
}

// True if, since it was `before`, the desk has lost no record, has only taken in records from these
// lines, and has only moved to the time of a heartbeat among them, or a new record that may move
// it.
spec fn has_only_read(desk: Desk, before: Desk, feed: Feed, pieces: [Piece]) -> Bool {
  taken = desk.book(feed).taken
  had = before.book(feed).taken
  latest = desk.latest(feed)

  desk.book(feed.other()).taken == before.book(feed.other()).taken
    and (every record in had { taken.has(record) })
    and (every record in taken {
      had.has(record) or any piece in pieces { carries(piece, feed, :record(record)) }
    })
    and (latest == before.latest(feed)
      or (any piece in pieces { carries(piece, feed, :heartbeat(latest)) })
      or any record in taken {
        record.time == latest and not had.has(record) and desk.is_moved_by(feed, :record(record))
      })
}

// True if the line is blank, or has been taken in, or has a notice.
spec fn is_accounted_for(desk: Desk, feed: Feed, piece: Piece, notices: [Notice]) -> Bool {
  is_used(desk, feed, piece) or any notice in notices { notice.is_for(piece) }
}

// True if the line has a notice for each time that it came, so none stands for several, or else has
// no notice. Only a reversal may be refused, and then taken in when it comes again.
spec fn has_own_notices(
  desk: Desk,
  feed: Feed,
  piece: Piece,
  pieces: [Piece],
  notices: [Notice],
) -> Bool {
  count = notices.count(notice => notice.is_for(piece))
  copies = pieces.count_of(piece)
  count == 0
    or count == copies
    or (count < copies and is_reversal(piece, feed) and is_used(desk, feed, piece))
}

spec fn would_pass(desk: Desk, feed: Feed, piece: Piece, now: Moment) -> Bool {
  piece is :line(bytes)
    and (bytes.trim().is_empty()
      or (line_in(feed, bytes) is some(line) and desk.lets_pass(feed, line, now)))
}

spec fn would_be_set_aside(desk: Desk, feed: Feed, piece: Piece, now: Moment) -> Bool {
  :line(bytes) = piece else return true
  not bytes.trim().is_empty()
    and if line_in(feed, bytes) is some(line) { desk.refuses(feed, line, now) } else { true }
}

spec fn is_used(desk: Desk, feed: Feed, piece: Piece) -> Bool {
  piece is :line(bytes)
    and (bytes.trim().is_empty()
      or (line_in(feed, bytes) is some(line) and desk.has_taken(feed, line)))
}

spec fn Notice.is_for(self, piece: Piece) -> Bool {
  match piece {
    :line(bytes) => @problem is not :too_long and @line == bytes
    :too_long => @problem is :too_long
  }
}

spec fn is_about(notice: Notice, feed: Feed, pieces: [Piece]) -> Bool {
  notice.feed == feed and any piece in pieces { notice.is_for(piece) }
}

// True if the line really has the problem that its notice names, so a good line is never refused.
spec fn is_deserved(desk: Desk, notice: Notice, now: Moment) -> Bool {
  read = line_in(notice.feed, notice.line)
  match notice.problem {
    :too_long => true
    :cut_short => false
    :malformed => read is none
    :in_the_future => read is some(line) and desk.is_in_the_future(line, now)
    :conflict => read is some(line) and desk.is_conflict(notice.feed, line)
    :late => read is some(line) and desk.is_late(notice.feed, line)
  }
}
