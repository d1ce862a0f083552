# Notes

## Open questions about the spec
- **With the ledger set to heartbeats only, should the processor be paused while an alarm may wait
  for it?** It isn't, since rule 7 forbids that. However far it is past the ledger's `Latest`, it's
  read until it has passed the deadline of each payment that it hasn't confirmed by reference. So a
  payment that's dated an hour ahead can put off its pause for an hour of its feed. The alternative
  is to go by `Latest` alone, which saves memory, but holds alarms up until the ledger's heartbeat.

## Rules that must always hold
1. No record is used in two matches, however often a feed repeats it.
2. In a match, what was settled plus the stated fees is exactly what was paid.
3. The matcher never guesses: equally good candidates are reported as ambiguous.
4. A payment is called unconfirmed only after the processor's feed has moved past its deadline. A
   stalled feed, or a line dated ahead of the host's clock by more than the tolerance, raises
   no false alarm. With the processor set to heartbeats only, an alarm takes a heartbeat from it
   that's more than `Lateness` past the deadline.
5. No record goes missing: each gets a verdict, or a notice that says why it can't.
6. The verdicts don't depend on how the feeds are cut into chunks or on which is faster, as long as
   each is no more out of order than the settings allow, and uses no id for two records.
7. Only the faster feed is asked to pause, and a pause never holds up a verdict.
8. A verdict is given by the very call that moves the feeds far enough past its record.
9. Only a heartbeat or a new record moves a feed on. A feed that's set to heartbeats only is never
   moved by a record, whatever its date.
10. A confirmation that names one payment never settles another that lacks that reference, even if
    it has missed its deadline by as much as `Memory`.
11. Each line that's set aside gets exactly one notice, even beside an identical line.

## Other rules
- A blank reference or terminal counts as a missing one. Otherwise labels are compared exactly.
- A line is malformed if its id, reference or terminal has half a surrogate pair, such as `\ud83d`.
- Unknown fields and blank lines are skipped. A line with an id is a record, even with a heartbeat.
- A confirmation with the right reference may be dated up to the tolerance before its payment.
- A payment is looked at once for an early alarm, when its deadline passes. If it has a look-alike
  then, which a reference later ties to another payment, it's only called unconfirmed when other
  verdicts of its time are given.
- A confirmation that's dated after its payment's deadline is an orphan, unless another payment has
  that reference too. More than `Memory` after it, the reference counts as unknown, and the fallback
  may use the confirmation. A verdict is never taken back.
- All of a payment's candidates go into its verdict. None are picked out to make the sum, so 600,
  400 and 400 against 1,000 is `over`.
- Two payments that share a reference and a candidate are ambiguous, even if their amounts differ.
- A confirmation that several payments want is listed with the earliest, or the lowest id in a tie.
- If an id comes again with other contents, the first stands for as long as it's remembered.
- A record that's more out of order than the settings allow still counts, until its time for a
  verdict has passed. If it then wants a confirmation that's been given out, it's ambiguous.
- A line that's dated more than the tolerance ahead of the host's clock is refused. No line that
  gets a notice moves its feed on.
- A pause is only a request, and `PauseAt` isn't a cap: feeds that are level are never paused.

### Decided by the owner
- Both feeds are JSON Lines, with amounts in whole kobo. Every record of the processor's is money
  that was settled: there's no status or currency, and a negative amount, such as a refund, is
  refused.
- A payment's deadline is five minutes after it, by default.
- The nearer of two candidates isn't the better one: all within the tolerance are equally good.
- The fallback never pairs two records whose references differ, so a garbled reference gives an
  unconfirmed payment and an orphan.
- A confirmation stays tied to the payment that it names until `Memory` after the deadline, and no
  longer.
- The parts of a split settlement are only found by reference.
- An id is unique in its feed, and isn't remembered for good, so rule 6 keeps its exception. One that
  comes again with other contents is a conflict while the first is remembered, and new after that.
- Crowded windows may be as slow as README.md says.
- Nothing is saved for a restart. The rules hold for the life of one matcher.
