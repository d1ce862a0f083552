# Notes

## Rules that must always hold
1. No record is used in two matches, however often a feed repeats it. A follow-up brings one
   payment's standing up to date, and isn't a second verdict or match.
2. In a match, what was settled plus the stated fees is exactly what was paid. So a follow-up says
   `matched` only if what the payment holds comes to exactly that.
3. The matcher never guesses: equally good candidates are reported as ambiguous.
4. A payment is called unconfirmed only after the processor's feed has moved past its deadline, even
   by a lookup. A stalled feed, or a line dated ahead of the host's clock by more than the
   tolerance, raises no false alarm. With the processor set to heartbeats only, an alarm takes a
   heartbeat from it that's more than `Lateness` past the deadline.
5. No record goes missing. Each that's taken in gets one verdict or causes one follow-up, never both,
   and any other gets a notice that says why.
6. The verdicts and follow-ups don't depend on how the feeds are cut into chunks, on repeats or on
   which is faster, as long as each is no more out of order than the settings allow, and uses no id
   for two records.
7. Only the faster feed is asked to pause. For feeds that keep to `Lateness`, a pause never holds up
   a verdict or a follow-up. A late reversal may wait unread in a paused feed.
8. A verdict is given by the very call that moves the feeds far enough past its record. A follow-up
   is given by the call in which its cause would have become an orphan, or that pushes it, if it's a
   reversal that would have been `late`.
9. Only a heartbeat or a new record moves a feed on. A feed that's set to heartbeats only is never
   moved by a record, whatever its date.
10. A confirmation that names one payment never settles another that lacks that reference, even if
    it has missed its deadline by as much as `Memory`.
11. Each line that's set aside gets exactly one notice, even beside an identical line.
12. No confirmation is ever held by two payments, twice by one, or again after a follow-up has taken
    it back.
13. A reversal is never a candidate. A payment's verdict ignores reversals and follow-ups, both in
    what it says and in when it comes.
14. A lookup changes nothing. Every report and status is as it would have been without it.
15. A lookup's answer that isn't provisional agrees with the last that was reported of that payment.
16. A lookup never counts a confirmation whose reversal has been taken in, within the limits below on
    a reversal's date and on a payment's follow-ups.

## Other rules
- A blank reference, terminal or `reverses` is a missing one. Otherwise labels are compared exactly.
- In the ledger, `reverses` is skipped as an unknown field is. The rest of the line is a payment.
- A line is malformed if a label that's read (its id, reference, terminal or `reverses`) has half a
  surrogate pair, such as `\ud83d`.
- Unknown fields and blank lines are skipped. A line with an id is a record, even with a heartbeat.
- A confirmation with the right reference may be dated up to the tolerance before its payment.
- A payment is looked at once for an early alarm, when its deadline passes. If it has a look-alike
  then, which a reference later ties to another payment, its verdict only comes when others of its
  time do. Meanwhile a lookup says `unconfirmed`, and is provisional.
- A confirmation that's dated more than `Memory` after its payment's deadline has a reference that
  counts as unknown, so the fallback may use it for another payment.
- A follow-up is given even if the outcome stays the same. A second charge for a matched payment
  gives one too, which says `ambiguous`.
- Only a reference brings a confirmation to a payment after its verdict. A look-alike never does.
- An early reversal counts as dated with its confirmation even if both become orphans, and is
  remembered for as long. Until that confirmation has been taken in, it goes by its own time.
- The reports count a confirmation that comes after its reversal was an orphan, and a lookup doesn't.
- Late reversals in one chunk are taken in or refused in the order of their lines. Their follow-ups
  then go by time, as any do.
- A reversal of another reversal is an orphan, and restores nothing.
- All of a payment's candidates go into its verdict. None are picked out to make the sum, so 600,
  400 and 400 against 1,000 is `over`.
- Two payments that share a reference and a candidate are ambiguous, even if their amounts differ.
- A confirmation that several payments want is listed in the verdict of the earliest, or the lowest
  id in a tie. Until then, a lookup of any of them lists it, or leaves it out if it's reversed, as
  if it were that one's. That's neither a match nor holding it.
- A lookup lists all that a payment holds, even a confirmation whose own id has been forgotten, or
  used again.
- If an id comes again with other contents, the first stands for as long as it's remembered.
- A record that's more out of order than the settings allow still counts, until its time for a
  verdict has passed. If it then wants a confirmation that's been given out, it's ambiguous.
- A line that's dated more than the tolerance ahead of the host's clock is refused. No line that
  gets a notice moves its feed on.
- A pause is only a request, and `PauseAt` isn't a cap: feeds that are level are never paused.

### Decided by the owner
- Both feeds are JSON Lines, with amounts in whole kobo. Every record of the processor's is money
  that was settled, or a reversal of one whole confirmation. There's no status or currency, and a
  confirmation with a negative amount is refused.
- A record that would become an orphan causes a follow-up instead, if it's dated no later than
  `Memory` after the payment's deadline, and is either of these:
  - a confirmation that's tied to exactly one payment, and dated at most `Tolerance` before it
  - a reversal of a confirmation that a payment holds, dated at most `Tolerance` before that
    confirmation
- A reversal that's dated up to `Tolerance` before its confirmation counts as dated with it, for its
  order, timing and lateness. It's listed with its own time.
- A reversal that would be `late` is taken in, with no notice, if it meets the rule for a follow-up,
  and both the payment and the confirmation are still remembered. No other late line is.
- A payment gets 100 follow-ups at most. A record that would cause another is an orphan, or `late` if
  it came late, and a lookup doesn't count it.
- Follow-ups go by their causes' times, then confirmations before reversals, then the lowest id.
- A payment that was ambiguous because another could have, or had, one of its candidates stays so.
- With the ledger set to heartbeats only, the processor isn't paused while an alarm may wait for it.
- A lookup starts from what was last reported, or for a waiting payment, from those of its
  candidates that no verdict has listed. On the records so far, it adds each waiting confirmation
  that would cause a follow-up for the payment, and leaves out each that a waiting reversal would
  take back. While any such record waits, the answer is provisional, and is judged as a follow-up is.
- A lookup says `undecided` instead of `unconfirmed` until the processor has moved past the deadline.
- A payment can be looked up for as long as its id is remembered, without going through the others.
- The time and memory that follow-ups take are accepted.
- A payment's deadline is five minutes after it, by default.
- The nearer of two candidates isn't the better one: all within the tolerance are equally good.
- The fallback never pairs two records whose references differ, so a garbled reference gives an
  unconfirmed payment and an orphan.
- A confirmation stays tied to the payment that it names until `Memory` after the deadline, and no
  longer.
- The parts of a split settlement are only found by reference.
- An id is unique in its feed, and isn't remembered for good, so rule 6 keeps its exception. One that
  comes again with other contents is a conflict while the first is remembered, and new after that.
- Crowded windows may be as slow as README.md says.
- Nothing is saved for a restart. The rules hold for the life of one matcher.
