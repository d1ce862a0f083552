# Notes

## Open questions about the spec
The spec is a brief, so each of these is a decision that the owner may want to change.

- **What do the feeds look like?** It gives no format. Both are read as JSON Lines, with amounts in
  whole kobo. Every line of the processor's feed is taken as money that was settled: there's no
  status or currency, and a negative amount, such as a refund, is refused.
- **How long is a payment's deadline?** It only says "within minutes". The default is five.
- **Is the nearer of two candidates the better one?** No. The two sides have different clocks, so
  all that are within the tolerance are equally good, and the payment is ambiguous.
- **May the fallback pair two records whose references differ?** No. That could hide a missing
  confirmation behind someone else's. A garbled reference gives an unconfirmed payment and an orphan.
- **May the parts of a split settlement be found without a reference?** No. Small amounts add up to
  a larger one by chance too often.
- **Does anything have to survive a restart?** It doesn't say so, and nothing is saved. The rules
  below hold for the life of one matcher.

## Rules that must always hold
1. No record is used in two matches, however often a feed repeats it.
2. In a match, what was settled plus the stated fees is exactly what was paid.
3. The matcher never guesses: equally good candidates are reported as ambiguous.
4. A payment is called unconfirmed only after the processor's feed has moved past its deadline. A
   stalled feed, or a line dated far in the future, raises no false alarm.
5. No record goes missing: each gets a verdict, or a notice that says why it can't.
6. The verdicts don't depend on how the feeds are cut into chunks or on which is faster, as long as
   each is no more out of order than the settings allow.
7. Only the faster feed is asked to pause, and a pause never holds up a verdict.
