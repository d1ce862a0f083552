// What happens to a payment after its verdict, call by call, with the default settings.

import /core/samples { time_of_day }
import /matcher { Matcher }
import ./calls {
  both_at, heartbeat, matcher_with, now, p1, record, reversal, said, send, stuck_confirmations,
}

const last_heartbeat = heartbeat("11:30:00")

// Sends each of the processor's lines by its own call, and checks what that call says.
fn check(edit matcher: Matcher, steps: [(Text, List<Text>)]) {
  for (line, expected) in steps { expect send(edit matcher, :processor, line) == expected }
}

test "a late confirmation clears the alarm, when it would have become an orphan" {
  var matcher = matcher_with([p1, last_heartbeat])
  late = record("c1", "09:20:00", 4_950, fee: 50)
  check(edit matcher, [
    (late, ["unconfirmed p1"]),
    (late, []),
    (heartbeat("09:28:30"), []),
    (heartbeat("09:28:31"), ["p1 c1: unconfirmed → matched [c1]"]),
    (last_heartbeat, []),
  ])
}

test "a confirmation that's dated in time, but comes after the alarm, clears it" {
  var matcher = matcher_with([p1, last_heartbeat])
  check(edit matcher, [
    (heartbeat("09:06:00"), ["unconfirmed p1"]),
    (record("c1", "09:04:00", 4_950, fee: 50), []),
    (last_heartbeat, ["p1 c1: unconfirmed → matched [c1]"]),
  ])
}

test "late parts are added up, until the memory after the deadline" {
  var matcher = matcher_with([p1, last_heartbeat])
  check(edit matcher, [
    (record("c1", "09:00:05", 3_000), []),
    (record("c2", "09:10:00", 1_500), ["short p1 c1"]),
    (record("c3", "10:05:00", 500), ["p1 c2: short → short [c1, c2]"]),
    (record("c4", "10:05:01", 500), []),
    (reversal("r1", "c1", "10:05:01"), []),
    (last_heartbeat, ["orphan c4", "orphan r1", "p1 c3: short → matched [c1, c2, c3]"]),
  ])
}

test "a verdict ignores a reversal, which then takes the confirmation back just once" {
  var matcher = matcher_with([record("p1", "09:00:00", terminal: "T1"), last_heartbeat])
  check(edit matcher, [
    (record("c1", "09:00:05", reference: none, terminal: "T1"), []),
    (`{"id":"r1","reverses":"c1","amount":-5000,"time":"2025-03-03T09:00:20Z"}`, []),
    (reversal("r2", "c1", "09:01:00"), []),
    (reversal("r3", "c9", "09:02:00"), []),
    (
      record("c2", "09:30:00", terminal: "T2"),
      ["matched p1 c1", "orphan r2", "orphan r3", "p1 r1: matched → unconfirmed []"],
    ),
    (last_heartbeat, ["p1 c2: unconfirmed → wrong_terminal [c2]"]),
  ])
}

test "reversing one of two charges leaves a match" {
  var matcher = matcher_with([p1, last_heartbeat])
  check(edit matcher, [
    (record("c1", "09:00:05"), []),
    (record("c2", "09:00:10"), []),
    (reversal("r1", "c1", "09:15:00"), ["ambiguous p1 c1 c2"]),
    (last_heartbeat, ["p1 r1: ambiguous → matched [c2]"]),
  ])
}

test "a late confirmation that's tied to two payments is an orphan" {
  var matcher = matcher_with([p1, record("p2", "09:10:00"), last_heartbeat])
  check(edit matcher, [
    (record("c1", "09:20:00"), ["unconfirmed p1", "unconfirmed p2"]),
    (last_heartbeat, ["orphan c1"]),
  ])
}

test "rivals stay ambiguous, whatever they come to hold" {
  var matcher = matcher_with([
    record("p1", "09:00:00", terminal: "T1"),
    record("p2", "09:00:10", reference: "R2", terminal: "T1"),
    last_heartbeat,
  ])
  check(edit matcher, [
    (record("c1", "09:00:05", reference: none, terminal: "T1"), []),
    (
      record("c2", "09:20:00", reference: "R2"),
      ["ambiguous p1 c1 against p2", "ambiguous p2 against p1"],
    ),
    (reversal("r1", "c1", "09:25:00"), []),
    (last_heartbeat, ["p2 c2: ambiguous → ambiguous [c2]", "p1 r1: ambiguous → ambiguous []"]),
  ])
}

test "a reversal that comes first, with the same time, waits for its confirmation" {
  var matcher = matcher_with([p1, last_heartbeat])
  check(edit matcher, [
    (reversal("a1", "c1", "09:20:00"), ["unconfirmed p1"]),
    (record("c1", "09:20:00"), []),
    (reversal("a1", "c1", "09:20:00"), []),
    (reversal("a1", "c2", "09:20:00"), ["conflict"]),
    (`{"id":"a2","reverses":7,"time":"2025-03-03T09:20:00Z"}`, ["malformed"]),
  ])
  expect matcher.status(:processor, now).waiting == 2

  if each(true, false) {
    expect send(edit matcher, :processor, last_heartbeat)
      == ["p1 c1: unconfirmed → matched [c1]", "p1 a1: matched → unconfirmed []"]
  } else {
    expect said(matcher.finish()) == ["undecided a1", "undecided c1"]
  }
}

test "a line that gets a notice causes no follow-up" {
  var matcher = matcher_with([p1, last_heartbeat])
  check(edit matcher, [
    (record("c1", "09:00:05"), []),
    (heartbeat("09:30:00"), ["matched p1 c1"]),
    (record("c2", "09:20:00"), ["late"]),
    (reversal("r1", "c2", "09:20:00"), ["late"]),
    (reversal("c1", "c1", "09:30:00"), ["conflict"]),
    (last_heartbeat, []),
  ])
}

test "a stuck reference gives 100 follow-ups, and the rest are orphans" {
  var matcher = matcher_with([p1], stuck_confirmations(3_000))
  expect send(edit matcher, :ledger, heartbeat("09:30:00")) == []

  report = matcher.heartbeat(:processor, time_of_day("09:30:00"), now)
  expect report.follow_ups.size == 100
  expect report.follow_ups.map(follow_up => follow_up.cause.id)
    == List.filled_by(100, n => "c{n.zero_pad(4)}")
  expect said(report)[..report.verdicts.size]
    == List.filled_by(2_900, n => "orphan c{(100 + n).zero_pad(4)}")
}

test "a reversal that's dated a moment before its confirmation takes it back" {
  var matcher = matcher_with([p1, last_heartbeat])
  check(edit matcher, [
    (record("c1", "09:00:05.4"), []),
    (reversal("r1", "c1", "09:00:05"), []),
    (last_heartbeat, ["matched p1 c1", "p1 r1: matched → unconfirmed []"]),
  ])
}

test "an early reversal is due with its confirmation, but is listed with its own time" {
  var matcher = matcher_with([p1, last_heartbeat])
  check(edit matcher, [
    (reversal("r1", "c1", "09:00:00"), []),
    (record("c1", "09:01:00"), []),
    (heartbeat("09:09:30"), ["matched p1 c1"]),
  ])

  report = matcher.heartbeat(:processor, time_of_day("09:09:31"), now)
  expect said(report) == ["p1 r1: matched → unconfirmed []"]
  expect report.follow_ups[0].cause.time == time_of_day("09:00:00")
}

test "a reversal that's more than the tolerance early is an orphan" {
  var matcher = matcher_with([p1, last_heartbeat])
  check(edit matcher, [
    (reversal("r1", "c1", "08:59:59.999"), []),
    (record("c1", "09:01:00"), []),
    (heartbeat("09:09:30"), ["matched p1 c1", "orphan r1"]),
    (last_heartbeat, []),
  ])
}

test "an early reversal of a late confirmation goes after it" {
  var matcher = matcher_with([p1, last_heartbeat])
  check(edit matcher, [
    (reversal("r1", "c1", "09:19:59"), ["unconfirmed p1"]),
    (record("c1", "09:20:00"), []),
    (heartbeat("09:28:30"), []),
    (
      heartbeat("09:28:31"),
      ["p1 c1: unconfirmed → matched [c1]", "p1 r1: matched → unconfirmed []"],
    ),
    (last_heartbeat, []),
  ])
}

test "an early reversal isn't late until its confirmation would be" {
  var matcher = matcher_with([p1, last_heartbeat])
  check(edit matcher, [
    (record("c1", "09:01:00"), []),
    (heartbeat("09:09:30"), ["matched p1 c1"]),
    (reversal("r0", "c1", "08:59:59.999"), ["late"]),
    (reversal("r2", "c1", "09:00:00"), []),
    (reversal("r1", "c1", "09:00:30"), []),
    (heartbeat("09:09:31"), ["orphan r2", "p1 r1: matched → unconfirmed []"]),
  ])
}

test "a reversal that's delivered late is followed up at once, and other lines are still late" {
  var matcher = matcher_with([p1], [record("c1", "09:00:05")])
  _ = both_at(edit matcher, "09:12:00")
  check(edit matcher, [
    (reversal("r1", "c1", "09:01:00"), ["p1 r1: matched → unconfirmed []"]),
    (reversal("r1", "c1", "09:01:00"), []),
    (reversal("r2", "c1", "09:02:00"), ["late"]),
    (reversal("r3", "c9", "09:02:00"), ["late"]),
    (record("c2", "09:02:00"), ["late"]),
  ])
  expect matcher.lookup("p1")?.outcome == :unconfirmed
  expect said(matcher.finish()) == []
}

test "a late reversal counts for as long as both the payment and the confirmation are remembered" {
  (confirmed, reversed, clock, counts) = each(
    ("09:00:05", "09:01:00", "10:16:30", true),
    ("09:00:05", "09:01:00", "10:16:31", false),
    ("09:00:05", "09:01:00", "10:30:00", false),
    ("08:59:00", "08:58:00", "10:15:30", true),
    ("08:59:00", "09:01:00", "10:15:31", false),
    ("09:00:05", "10:05:00", "10:16:30", true),
    ("09:00:05", "10:05:01", "10:16:30", false),
  )
  var matcher = matcher_with([p1], [record("c1", confirmed)])
  _ = both_at(edit matcher, clock)
  line = reversal("r1", "c1", reversed)
  check(edit matcher, [
    (line, [if counts { "p1 r1: matched → unconfirmed []" } else { "late" }]),
    (line, if counts { [] } else { ["late"] }),
  ])
}

test "a late reversal takes nothing from a new payment that has a forgotten one's id" {
  var matcher = matcher_with([p1], [record("c1", "09:04:00")])
  _ = both_at(edit matcher, "10:17:00")
  expect send(edit matcher, :ledger, record("p1", "10:17:00", reference: "R2")) == []
  check(edit matcher, [(reversal("r1", "c1", "09:05:00"), ["late"])])
}

test "late reversals in one chunk take each confirmation back once, and go by their times" {
  parts = [record("c1", "09:00:05", 3_000), record("c2", "09:00:06", 2_000)]
  var matcher = matcher_with([p1], parts)
  _ = both_at(edit matcher, "09:12:00")
  lines = [
    reversal("r1", "c1", "09:03:00"),
    reversal("r2", "c1", "09:01:00"),
    reversal("r3", "c2", "09:02:00"),
  ]
  expect send(edit matcher, :processor, lines.join("\n"))
    == ["p1 r3: matched → short [c1]", "p1 r1: short → unconfirmed []", "late"]
}

test "a late reversal that would cause a payment's 101st follow-up is late" {
  var matcher = matcher_with([p1], stuck_confirmations(99))
  _ = both_at(edit matcher, "09:30:00")
  lines = [reversal("r1", "c0000", "09:07:00"), reversal("r2", "c0001", "09:07:00")]
  report = matcher.push(:processor, lines.join("\n") + "\n", now)
  expect report.follow_ups.map(follow_up => follow_up.cause.id) == ["r1"]
  expect report.verdicts == [] and report.notices.map(notice => notice.problem) == [:late]
  check(edit matcher, [(lines[1], ["late"])])
}

test "a reversal that has been an orphan is never used again, though its confirmation turns up" {
  line = reversal("r1", "c1", "09:00:00")
  var matcher = matcher_with([p1], [line])
  _ = both_at(edit matcher, "09:09:00")
  expect send(edit matcher, :ledger, record("p2", "09:01:50", reference: "R2"))
    == ["unconfirmed p2"]
  check(edit matcher, [(record("c1", "09:01:00", reference: "R2"), [])])
  for clock in ["09:10:00", "10:16:30", "10:16:31", "10:17:30"] {
    _ = both_at(edit matcher, clock)
    check(edit matcher, [(line, [])])
  }

  _ = both_at(edit matcher, "10:17:31")
  check(edit matcher, [(line, ["late"])])
}
