# Reviews

## 2027-01-07, after "Look up where a payment stands"
**No bug was found in the program.** README.md was wrong about running out of memory (gap 1).

### What was tried
All of it went through the Go package or matchfeeds.
- 100,000 random pairs of feeds, on the release build, against a new model of the rules. Every
  verdict, follow-up, notice and lookup agreed, after every line. They had times a microsecond either
  side of each limit, ties, cut lines, repeats, reused ids, lines far out of order, odd settings and
  feeds set to heartbeats only. 2,000 ran again under Go's race and pointer checks.
- About 60 odd inputs: forms of numbers and times, duplicate and escaped keys, a byte order mark, bad
  UTF-8 and nesting 30,000 deep. Each was read rightly, or got a notice.
- Zero and extreme settings and heartbeats, `Finish` and `Close` racing with `Push` and `Lookup`, and
  3 million lookups and 150,000 matchers, which leaked nothing.
- A lookup for every sale at one price or reference. At 50 a second that held the lock for up to 5%
  of the time, and at 200 a second for 65%.
- README.md's examples, a missing file, a file cut short, and one file as both feeds.

### Gaps for the owner to decide
Each follows from a rule or a limit in README.md or NOTES.md, but could hurt. Settings are the
defaults. Unless it's said otherwise, p1 is dated 09:00:00 and c1 09:00:05, each with R1 and 5000.

1. **A stuck reference can end the whole service.** Send p1, and then 3,000 confirmations with R1, at
   50 a second from 09:06. One call that gave all their follow-ups took 1 GB, and that goes by the
   square. With memory capped, the call returned an error at one cap, and at two others Go died with
   `fatal error: out of memory`. README.md promised the error, and now warns of both.
2. **A line that's delivered late changes nothing, though it names its payment.** If c1 comes once
   both feeds are at 09:10, p1 stays `unconfirmed`. If c1 is on time, and its reversal (09:01) comes
   at 09:12, p1 stays `matched`. The only sign is a `late` notice, and a lookup gives no hint.
3. **A restart can change such an answer.** Whether a line is `late` depends on the chunks. The feeds
   with that late c1, replayed in one chunk each, make p1 `matched`. The recipe has the host ignore
   that verdict, so `Lookup` then contradicts the last report that it kept. The recipe only says to
   leave out lines that were `in_the_future`.
4. **A lookup can say `matched` of money that has been taken back.** With a reversal dated 09:00:20
   already pushed, p1 is `matched` until about 09:09, and at 09:08 that's not even provisional. A
   reversal dated 10:06 is an orphan, and p1 stays `matched`.
5. **It can say `unconfirmed`, not provisional, of money that has come.** With c1 dated 09:06 and
   already pushed, it does so until 09:14:30, so a customer may be asked to pay again. One record
   that's dated an hour ahead, in a backlog, does the same to a c1 that's on time.
6. **A provisional `matched` can be someone else's money.** If p1 has terminal T1 and no reference, a
   confirmation with R2, T1 and 5000 matches it until the ledger sends R2's own payment.
7. **A lookup can take far longer than README.md's 1.5 s,** and `Push` waits for it. Take 50 payments
   a second at one terminal and price, with each confirmation sent again under a new id and no
   reference. One payment that had no confirmation of its own took 12.6 s to look up.
8. **Ambiguity never clears once there was a rival.** p1 and p2 (R2, 09:00:10) share a terminal, and
   so does c1, with no reference. p2's own confirmation is dated 09:06. Both payments stay
   `ambiguous`, though each then holds exactly its amount.
9. **A confirmation that's resent with a new time can be matched twice.** c1 matches p1. Resent with
   the time 10:20, it also matches a new payment with R1.
10. **A fee has no limit.** If c1 has amount 0 and fee 5000, p1 is `matched`.

## 2027-01-07, a second look at the same code
**No bug was found.** README.md's account of what's proved wasn't checked again.

### What was tried
This looked where the review above didn't, through the Go package and matchfeeds, on the release
build.
- The recipe for a restart, on 40,000 random pairs of feeds that keep to `Lateness`. Each had one to
  four restarts, which could come during a replay, and lines broken off by `Reconnected`. The pause
  was obeyed. The outcomes, their confirmations and the follow-ups were those of an unbroken run.
- 3.2 million mutated lines against Go's JSON reader, and 2,300 edges of dates and offsets against
  Python's. None was misread, or stopped the library.
- Twenty days at 10 payments a second, and four at 50. Memory was level, at about 140 and 430 MB.
- Four hours' outage of each feed, feeds that are reversed, shuffled or all of one instant, 64 KB
  lines, a line pushed byte by byte, and a payment in 100,000 parts. No call took over 8 s.
- Separate matchers in parallel, 20,000 alive at once, chunks from seven kinds of Go buffer, and
  calls while Go moves stacks and collects garbage.
- matchfeeds with named pipes, either feed late, a slow reader, a link, a full disk and its own output.

### More gaps for the owner to decide
The numbers carry on from above, and so do the defaults for p1 and c1.

11. **A clock that's 85 s fast turns a paid sale into a lasting alarm.** c1 is dated 09:01:30, and
    pushed at 09:00:05. It's refused as `in_the_future`, so p1 is `unconfirmed` for good, unless the
    host pushes that line again. Pushed at 09:00:30, it matches. README.md doesn't suggest a retry,
    and rule 4 in NOTES.md reads as if such a line could cause no false alarm.
12. **One that's 59 s fast raises other payments' alarms before their deadlines.** By default
    `Tolerance` lets a line be further ahead than `Lateness` makes up for. At 09:04:35 by the host's
    clock, someone else's confirmation comes, dated 09:05:34, and p1 is `unconfirmed` at once. c1
    comes at 09:04:40, dated so and in time, but only clears the alarm at 09:13:11.
13. **A reversal that's dated a moment before its confirmation takes nothing back.** c1 is dated
    09:00:05.4, and its reversal 09:00:05, as a system that keeps whole seconds would write it. The
    reversal is an orphan, and p1 stays `matched`. `Tolerance` doesn't apply here.
14. **A correction under the same id leaves the payment `matched`.** Send c1 again with amount 500, or
    as a reversal whose own id is c1. The only sign is a `conflict` notice.
15. **A partial refund takes back everything, with no notice.** A reversal of c1 with amount 2000 makes
    p1 `unconfirmed`, and is listed with amount 0, so the report doesn't show that 3000 was kept.
16. **A verdict of `matched` can be someone else's money, if a ledger line is lost.** p1 has terminal
    T1 and no reference. The line for p2 (R2, T1) is `cut_short`, and isn't resent. p2's confirmation
    (R2, T1) then settles p1, for good. This is gap 6, but no longer provisional.
17. **A service that vendors its dependencies can't build.** `go mod vendor` leaves out the C files in
    go/matcher/lib, and `go build` then can't find matcher.h. It builds without vendoring.
18. **One writer for both feeds can hang matchfeeds.** Write 60,000 payments to the ledger's pipe
    before opening the processor's. The ledger is paused, which blocks the writer, so the processor
    never catches up. The only sign is a `behind` line each minute.
