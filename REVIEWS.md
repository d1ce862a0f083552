# Reviews

## 2027-01-07, after "Look up where a payment stands"
**No bug was found in the program.** README.md was wrong about running out of memory (gap 1).

### What was tried
All of it went through the Go package or matchfeeds.
- 100,000 random pairs of feeds, on the release build, against a new model of the rules. Every
  verdict, follow-up, notice and lookup agreed, after every line. They had times a microsecond either
  side of each limit, ties, cut lines, repeats, reused ids, lines far out of order, odd settings and
  feeds set to heartbeats only. 2,000 ran again under Go's race and pointer checks.
- About 60 odd inputs: forms of numbers and times, duplicate and escaped keys, a byte order mark, bad
  UTF-8 and nesting 30,000 deep. Each was read rightly, or got a notice.
- Zero and extreme settings and heartbeats, `Finish` and `Close` racing with `Push` and `Lookup`, and
  3 million lookups and 150,000 matchers, which leaked nothing.
- A lookup for every sale at one price or reference. At 50 a second that held the lock for up to 5%
  of the time, and at 200 a second for 65%.
- README.md's examples, a missing file, a file cut short, and one file as both feeds.

### Gaps for the owner to decide
Each follows from a rule or a limit in README.md or NOTES.md, but could hurt. Settings are the
defaults. Unless it's said otherwise, p1 is dated 09:00:00 and c1 09:00:05, each with R1 and 5000.

1. **A stuck reference can end the whole service.** Send p1, and then 3,000 confirmations with R1, at
   50 a second from 09:06. One call that gave all their follow-ups took 1 GB, and that goes by the
   square. With memory capped, the call returned an error at one cap, and at two others Go died with
   `fatal error: out of memory`. README.md promised the error, and now warns of both.
2. **A line that's delivered late changes nothing, though it names its payment.** If c1 comes once
   both feeds are at 09:10, p1 stays `unconfirmed`. If c1 is on time, and its reversal (09:01) comes
   at 09:12, p1 stays `matched`. The only sign is a `late` notice, and a lookup gives no hint.
3. **A restart can change such an answer.** Whether a line is `late` depends on the chunks. The feeds
   with that late c1, replayed in one chunk each, make p1 `matched`. The recipe has the host ignore
   that verdict, so `Lookup` then contradicts the last report that it kept. The recipe only says to
   leave out lines that were `in_the_future`.
4. **A lookup can say `matched` of money that has been taken back.** With a reversal dated 09:00:20
   already pushed, p1 is `matched` until about 09:09, and at 09:08 that's not even provisional. A
   reversal dated 10:06 is an orphan, and p1 stays `matched`.
5. **It can say `unconfirmed`, not provisional, of money that has come.** With c1 dated 09:06 and
   already pushed, it does so until 09:14:30, so a customer may be asked to pay again. One record
   that's dated an hour ahead, in a backlog, does the same to a c1 that's on time.
6. **A provisional `matched` can be someone else's money.** If p1 has terminal T1 and no reference, a
   confirmation with R2, T1 and 5000 matches it until the ledger sends R2's own payment.
7. **A lookup can take far longer than README.md's 1.5 s,** and `Push` waits for it. Take 50 payments
   a second at one terminal and price, with each confirmation sent again under a new id and no
   reference. One payment that had no confirmation of its own took 12.6 s to look up.
8. **Ambiguity never clears once there was a rival.** p1 and p2 (R2, 09:00:10) share a terminal, and
   so does c1, with no reference. p2's own confirmation is dated 09:06. Both payments stay
   `ambiguous`, though each then holds exactly its amount.
9. **A confirmation that's resent with a new time can be matched twice.** c1 matches p1. Resent with
   the time 10:20, it also matches a new payment with R1.
10. **A fee has no limit.** If c1 has amount 0 and fee 5000, p1 is `matched`.
