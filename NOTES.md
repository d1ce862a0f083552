# Notes

## Rules that must always hold
1. No record is used in two matches, however often a feed repeats it. So no confirmation is ever
   held by two payments, twice by one, or again after a follow-up has taken it back.
2. In a match, what was settled plus the stated fees is exactly what was paid. That goes for a
   follow-up that says `matched` too.
3. The matcher never guesses: equally good candidates are reported as ambiguous.
4. A payment is called unconfirmed only after the processor's feed has moved past its deadline, even
   by a lookup. Only a heartbeat or a new record moves a feed, and only a heartbeat if it's set so.
   A stalled feed, or a line that's dated more than `Tolerance` ahead of the host's clock, brings no
   alarm forward.
5. No line goes missing. Each record that's taken in gets one verdict or causes one follow-up, never
   both. Each line that's set aside gets exactly one notice that says why, even beside an identical
   line.
6. The verdicts and follow-ups don't depend on how the feeds are cut into chunks, on repeats or on
   which is faster, as long as each keeps to `Lateness`, and uses no id for two records.
7. Only the faster feed is asked to pause. For feeds that keep to `Lateness`, a pause never holds up
   a verdict or a follow-up. A late reversal may wait unread in a paused feed.
8. A verdict is given by the very call that moves the feeds far enough past its record. A follow-up
   is given by the call in which its cause would have become an orphan, or that pushes it, if it's a
   reversal that would have been `late`.
9. A confirmation that names one payment never settles another that lacks that reference, even if it
   has missed its deadline by as much as `Memory`.
10. A reversal is never a candidate. A payment's verdict ignores reversals and follow-ups, both in
    what it says and in when it comes.
11. A lookup changes nothing, and an answer that isn't provisional agrees with the last that was
    reported of that payment.
12. A lookup never counts a confirmation whose reversal has been taken in, within README.md's limits
    on a reversal's date and on a payment's follow-ups. That holds even if the reversal was an
    orphan before the confirmation came, though the reports then count it.

## Other rules
### Lines
- A blank reference, terminal or `reverses` is a missing one. Otherwise labels are compared exactly.
- A line is malformed if a label that's read (its id, reference, terminal or `reverses`) has half a
  surrogate pair, such as `\ud83d`.
- Unknown fields and blank lines are skipped. There's no status or currency, so every confirmation
  is money that was settled. A line with an id is a record, even with a heartbeat.
- A record that's more out of order than `Lateness` still counts, until its time for a verdict has
  passed.
- A pause is only a request, and `PauseAt` isn't a cap: feeds that are level are never paused.

### Verdicts
- A confirmation with the right reference may be dated up to `Tolerance` before its payment.
- All of a payment's candidates go into its verdict. None are picked out to make the sum, so 600,
  400 and 400 against 1,000 is `over`. The nearer of two isn't the better one.
- Two payments that share a reference and a candidate are ambiguous, even if their amounts differ.
- A confirmation that several payments want is listed in the verdict of the earliest, or the lowest
  id in a tie. Until then, a lookup of any of them treats it as that one's.
- A payment is looked at once for an early alarm, when its deadline passes. If it has a look-alike
  then, which a reference later ties to another payment, its verdict only comes when others of its
  time do. Meanwhile a lookup says `unconfirmed`, and is provisional.

### Follow-ups and lookups
- A follow-up is given even if the outcome stays the same. A second charge for a matched payment
  gives one too, which says `ambiguous`.
- An early reversal counts as dated with its confirmation even if both become orphans, and is
  remembered for as long.
- Late reversals in one chunk are taken in or refused in the order of their lines. Their follow-ups
  then go by time, but may come after some that an earlier call gave for later causes.
- A reversal of another reversal is an orphan, and restores nothing.
- A lookup lists all that a payment holds, even a confirmation whose own id has been forgotten, or
  used again.
