import ./core/samples { at, reversal, sample, summary, text_of }

const now = at(10_000)

fn line(id: Str, seconds: Int, amount: Int = 1_000) -> Text {
  text_of([:record(sample(id, seconds, amount, reference: "R"))])
}

fn heartbeat_line(seconds: Int) -> Text { text_of([:heartbeat(at(seconds))]) }

fn Report.problems(self) -> List<Problem> { @notices.map(notice => notice.problem) }

test "records are matched from chunks that are cut anywhere" {
  ledger = line("p", 0) + heartbeat_line(1_000)
  processor = line("c", 1, 600) + "\r\n" + line("d", 2, 400).replace("\n", "\r\n")
  cut = each(0..ledger.size)
  var matcher = Matcher.new(Settings {})
  for (feed, chunk) in [(Feed.ledger, ledger[..cut]), (Feed.processor, processor[..cut])] {
    expect matcher.push(feed, chunk, now)
      == Report { verdicts: [], follow_ups: [], notices: [], pause: none }
  }

  _ = matcher.push(:ledger, ledger[cut..], now)
  expect matcher.push(:processor, processor[cut..], now).notices == []
  expect matcher.heartbeat(:processor, at(1_000), now).verdicts.map(summary) == ["matched p c d"]
}

test "each line that's set aside gets a notice, and the lines after it still count" {
  var matcher = Matcher.new(Settings { max_line_bytes: 100 })
  chunk = "oops\n"
    + "x".repeat(101)
    + "\n"
    + line("far", 99_000)
    + line("p", 0)
    + line("p", 0)
    + line("p", 0, 7)
  report = matcher.push(:ledger, chunk, now)
  expect report.problems() == [:malformed, :too_long, :in_the_future, :conflict]
  expect report.notices[0].line == "oops".bytes
  expect report.notices[3].detail.contains("amount 1000")
  expect matcher.push(:processor, heartbeat_line(1_000), now).verdicts.map(summary)
    == ["unconfirmed p"]

  _ = matcher.heartbeat(:ledger, at(1_000), now)
  expect matcher.push(:processor, line("c", 1), now).problems() == [:late]
}

test "two identical malformed lines in one chunk get two notices" {
  var matcher = Matcher.new(Settings {})
  expect matcher.push(:ledger, "x\nx\n", now).problems() == [:malformed, :malformed]
}

test "however bad lines are mixed and repeated in a chunk, each has its own notice" (
  picks: List<u8>,
) {
  feed = each(Feed.all)
  var matcher = Matcher.new(Settings { max_line_bytes: 100 })
  for either in Feed.all { _ = matcher.push(either, line("a", 1_000), now) }

  kinds: List<(Text, Problem?)> = [
    ("x\n", :malformed),
    ("x".repeat(101) + "\n", :too_long),
    (line("far", 99_000), :in_the_future),
    (heartbeat_line(99_000), :in_the_future),
    (line("a", 1_000, 7), :conflict),
    (line("old", 0), :late),
    (line("b", 1_000), none),
    ("\n", none),
  ]
  lines = picks.map(pick => kinds[Int(pick) % kinds.size])
  chunk = lines.map(((text, _)) => text).join("")
  expect matcher.push(feed, chunk, now).problems() == lines.filter_map(((_, problem)) => problem)
}

test "a line that's refused or repeated doesn't move its feed, however late it's dated" {
  feed = each(Feed.all)
  var matcher = Matcher.new(Settings { max_line_bytes: 100 })
  _ = matcher.push(feed, line("a", 0), now)
  chunk = each(
    line("a", 0),
    line("a", 5_000),
    line("b", 5_000).replace("1000", "-1"),
    line("b", 99_000),
    line("b".repeat(50), 5_000),
    line("b", 5_000).trim(),
  )
  _ = matcher.push(feed, chunk, now)
  expect matcher.status(feed, now) == FeedStatus { latest: at(0), waiting: 1, is_behind: true }
}

test "a reversal shares the processor's ids, and moves its feed and waits as a confirmation does" {
  refund = text_of([:record(reversal("r", 7, "c"))])
  var matcher = Matcher.new(Settings {})
  report = matcher.push(:processor, refund + refund + line("r", 7), now)
  expect report.problems() == [:conflict]
  expect report.notices[0].detail.contains("a reversal of c")
  expect matcher.status(:processor, at(7))
    == FeedStatus { latest: at(7), waiting: 1, is_behind: false }
  expect matcher.finish().verdicts.map(summary) == ["undecided r"]
}

test "a heartbeat from the future gets a notice" {
  var matcher = Matcher.new(Settings {})
  expect matcher.heartbeat(:processor, now + 1h, now).problems() == [:in_the_future]
}

test "a feed is asked to pause when it's both piling up and far ahead, until the other catches up" {
  faster = each(Feed.all)
  var matcher = Matcher.new(Settings { pause_at: 2 })
  _ = matcher.heartbeat(faster.other(), at(0), now)
  expect matcher.push(faster, line("a", 511), now).pause is none
  expect matcher.push(faster, line("b", 511), now).pause == faster
  expect matcher.heartbeat(faster.other(), at(1), now).pause is none
  expect matcher.push(faster, line("c", 512), now).pause == faster
}

test "the status tells a stalled feed from one that was asked to pause" {
  var matcher = Matcher.new(Settings { pause_at: 2 })
  _ = matcher.push(:ledger, line("p", 0), now)
  expect matcher.status(:processor, at(0))
    == FeedStatus { latest: none, waiting: 0, is_behind: true }
  expect matcher.status(:ledger, at(300))
    == FeedStatus { latest: at(0), waiting: 1, is_behind: false }
  expect matcher.status(:ledger, at(301)).is_behind
  expect matcher.push(:ledger, line("q", 0), now).pause == :ledger
  expect not matcher.status(:ledger, at(301)).is_behind
}

test "a feed that breaks off mid-line and repeats itself loses nothing" {
  var matcher = Matcher.new(Settings {})
  _ = matcher.push(:ledger, line("p", 0) + heartbeat_line(1_000), now)
  _ = matcher.push(:processor, line("c", 1, 600) + line("d", 2, 400)[..20], now)
  expect matcher.reconnected(:processor).problems() == [:cut_short]
  expect matcher.reconnected(:processor).problems() == []

  replay = line("d", 2, 400) + line("c", 1, 600) + heartbeat_line(1_000)
  expect matcher.push(:processor, replay, now).verdicts.map(summary) == ["matched p c d"]
}

test "finishing hands back what's waiting, and calls nothing unconfirmed" {
  var matcher = Matcher.new(Settings {})
  _ = matcher.push(:ledger, line("p", 0) + line("q", 5_000) + "\{", now)
  _ = matcher.push(:processor, line("c", 1) + line("d", 4_000), now)
  report = matcher.finish()
  expect report.verdicts.map(summary) == ["undecided q", "undecided d"]
  expect report.problems() == [:cut_short]
}

test "a reversal that's late is taken in if it comes again, after a confirmation that isn't" {
  refund = text_of([:record(reversal("r", 0, "c"))])
  var matcher = Matcher.new(Settings {})
  for feed in Feed.all { _ = matcher.heartbeat(feed, at(540), now) }
  chunk = refund + refund + line("c", 60) + refund + refund
  expect matcher.push(:processor, chunk, now).problems() == [:late, :late]
  expect matcher.finish().verdicts.map(summary) == ["undecided c", "undecided r"]
}
