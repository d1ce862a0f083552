package matcher

import "time"

// A Feed is one of the two streams.
type Feed string

const (
	Ledger    Feed = "ledger"    // The startup's own log of payments.
	Processor Feed = "processor" // The processor's confirmations and reversals.
)

// A Record is a payment, a confirmation or a reversal. Amounts are in kobo, and a missing label is "".
type Record struct {
	ID        string    `json:"id"`
	Reference string    `json:"reference,omitempty"`
	Terminal  string    `json:"terminal,omitempty"`
	Reverses  string    `json:"reverses,omitempty"` // In a reversal, the ID of what it takes back.
	Amount    int64     `json:"amount"`
	Fee       int64     `json:"fee,omitempty"`
	Time      time.Time `json:"time"`
}

// An Outcome is what became of a record.
type Outcome string

const (
	Matched       Outcome = "matched"
	Short         Outcome = "short"          // A disagreement: only part of it was accounted for.
	Over          Outcome = "over"           // A disagreement: more was confirmed than was paid.
	WrongTerminal Outcome = "wrong_terminal" // A disagreement: the terminals differ.
	Ambiguous     Outcome = "ambiguous"      // There are equally good candidates.
	Unconfirmed   Outcome = "unconfirmed"    // A payment that nothing confirms.
	Orphan        Outcome = "orphan"         // A confirmation or a reversal that's no candidate, and causes no FollowUp.
	Undecided     Outcome = "undecided"      // It was still waiting at Finish, or has nothing yet.
)

// A Verdict is a record's first outcome, and no record is in two of them. A FollowUp may change a
// payment's later.
type Verdict struct {
	Outcome       Outcome  `json:"outcome"`
	Payment       *Record  `json:"payment,omitempty"`
	Confirmations []Record `json:"confirmations,omitempty"`
	Rival         string   `json:"rival,omitempty"` // The ID of a payment with as good a claim.
}

// A FollowUp brings one payment's standing up to date. It isn't a second verdict or match.
type FollowUp struct {
	Outcome       Outcome  `json:"outcome"`
	Was           Outcome  `json:"was"` // The outcome of its previous follow-up, or else of its verdict.
	Payment       Record   `json:"payment"`
	Cause         Record   `json:"cause"`                   // A late confirmation, or a reversal.
	Confirmations []Record `json:"confirmations,omitempty"` // All that it now holds, by time and then ID.
}

// A PaymentStatus says where a payment stands.
type PaymentStatus struct {
	Payment       Record   `json:"payment"`
	Outcome       Outcome  `json:"outcome"`                 // This is never Orphan.
	Confirmations []Record `json:"confirmations,omitempty"` // By time and then ID.
	Provisional   bool     `json:"provisional"`             // It has yet to get its verdict, or a follow-up that's counted.
}

// A Problem is why a line was set aside.
type Problem string

const (
	Malformed   Problem = "malformed"
	TooLong     Problem = "too_long"
	CutShort    Problem = "cut_short" // The feed broke off before the line's newline.
	InTheFuture Problem = "in_the_future"
	Conflict    Problem = "conflict" // An earlier record has the same ID, and says something else.
	Late        Problem = "late"     // Its time for a verdict has passed.
)

// A Notice is about a line that was set aside, and so gets no verdict.
type Notice struct {
	Problem Problem `json:"problem"`
	Feed    Feed    `json:"feed"`
	Detail  string  `json:"detail"`
	Line    string  `json:"line,omitempty"`
}

// A Report is what one call found.
type Report struct {
	Verdicts  []Verdict
	FollowUps []FollowUp // These take effect in order, after the Verdicts.
	Notices   []Notice

	// Pause names a feed that shouldn't be read until a later Report no longer names it, or is "".
	// What's pushed meanwhile is still taken.
	Pause Feed
}

// A FeedStatus says how far one feed has got.
type FeedStatus struct {
	Latest  time.Time // The latest time that it has given (by heartbeat, if only those count), or zero.
	Waiting int       // How many of its records have yet to get a verdict or cause a follow-up.
	Behind  bool      // It's more than a Window behind the clock, and hasn't been asked to pause.
}
