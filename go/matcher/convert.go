package matcher

// #include "lib/matcher.h"
// #undef matcher_Text // The header defines this as itself, which confuses cgo.
import "C"

import (
	"fmt"
	"strings"
	"time"
	"unsafe"
)

var feeds = [...]Feed{C.matcher_Feed_ledger: Ledger, C.matcher_Feed_processor: Processor}

var outcomes = [...]Outcome{
	C.matcher_Outcome_matched:        Matched,
	C.matcher_Outcome_short:          Short,
	C.matcher_Outcome_over:           Over,
	C.matcher_Outcome_wrong_terminal: WrongTerminal,
	C.matcher_Outcome_ambiguous:      Ambiguous,
	C.matcher_Outcome_unconfirmed:    Unconfirmed,
	C.matcher_Outcome_orphan:         Orphan,
	C.matcher_Outcome_undecided:      Undecided,
}

var problems = [...]Problem{
	C.matcher_Problem_malformed:     Malformed,
	C.matcher_Problem_too_long:      TooLong,
	C.matcher_Problem_cut_short:     CutShort,
	C.matcher_Problem_in_the_future: InTheFuture,
	C.matcher_Problem_conflict:      Conflict,
	C.matcher_Problem_late:          Late,
}

// The library would stop on a bad feed or time, and lose its records, so those are checked here.

func cFeed(feed Feed) (C.matcher_Feed, error) {
	for number, known := range feeds {
		if feed == known {
			return C.matcher_Feed(number), nil
		}
	}
	return 0, fmt.Errorf("matcher: there's no feed called %q", feed)
}

func cMoment(t time.Time) (C.matcher_Moment, error) {
	if t.Year() < 0 || t.Year() > 9999 {
		return 0, fmt.Errorf("matcher: %v is outside the years 0 to 9999", t)
	}
	return C.matcher_Moment(t.UnixMicro()), nil
}

// It would refuse a bad setting too, but couldn't say which.

func checkNotNegative[T int | time.Duration](name string, value T) error {
	if value < 0 {
		return fmt.Errorf("matcher: %s is negative", name)
	}
	return nil
}

func checkSize(name string, value int) error {
	if int64(value) > 1<<56 {
		return fmt.Errorf("matcher: %s is more than 2^56", name)
	}
	return checkNotNegative(name, value)
}

func cDuration(d time.Duration) C.matcher_Duration { return C.matcher_Duration(d.Microseconds()) }

func goDuration(d C.matcher_Duration) time.Duration { return time.Duration(d) * time.Microsecond }

func goTime(m C.matcher_Moment) time.Time { return time.UnixMicro(int64(m)).UTC() }

func goText(text C.matcher_Text) string {
	return strings.Clone(unsafe.String((*byte)(unsafe.Pointer(text.data)), text.size))
}

// A missing label holds stray bytes, so it mustn't be copied to Go's memory.
func goLabel(label *C.matcher_TextOrNone) string {
	if !label.is_some {
		return ""
	}
	return goText(label.value)
}

func goList[From, To any](data *From, size C.size_t, convert func(*From) To) []To {
	if size == 0 {
		return nil
	}
	items, list := unsafe.Slice(data, size), make([]To, size)
	for i := range items {
		list[i] = convert(&items[i])
	}
	return list
}

func goRecord(record *C.matcher_Record) Record {
	return Record{
		ID:        goText(record.id),
		Reference: goLabel(&record.reference),
		Terminal:  goLabel(&record.terminal),
		Reverses:  goLabel(&record.reverses),
		Amount:    int64(record.amount),
		Fee:       int64(record.fee),
		Time:      goTime(record.time),
	}
}

func goVerdict(verdict *C.matcher_Verdict) Verdict {
	result := Verdict{
		Outcome:       outcomes[verdict.outcome],
		Confirmations: goList(verdict.confirmations.data, verdict.confirmations.size, goRecord),
		Rival:         goLabel(&verdict.rival),
	}
	if verdict.payment.is_some {
		payment := goRecord(&verdict.payment.value)
		result.Payment = &payment
	}
	return result
}

func goFollowUp(followUp *C.matcher_FollowUp) FollowUp {
	return FollowUp{
		Outcome:       outcomes[followUp.outcome],
		Was:           outcomes[followUp.was],
		Payment:       goRecord(&followUp.payment),
		Cause:         goRecord(&followUp.cause),
		Confirmations: goList(followUp.confirmations.data, followUp.confirmations.size, goRecord),
	}
}

func goPaymentStatus(status *C.matcher_PaymentStatus) PaymentStatus {
	return PaymentStatus{
		Payment:       goRecord(&status.payment),
		Outcome:       outcomes[status.outcome],
		Confirmations: goList(status.confirmations.data, status.confirmations.size, goRecord),
		Provisional:   bool(status.is_provisional),
	}
}

func goNotice(notice *C.matcher_Notice) Notice {
	return Notice{
		Problem: problems[notice.problem],
		Feed:    feeds[notice.feed],
		Detail:  goText(notice.detail),
		Line:    string(unsafe.Slice((*byte)(notice.line.data), notice.line.size)),
	}
}

func goReport(report *C.matcher_Report) Report {
	result := Report{
		Verdicts:  goList(report.verdicts.data, report.verdicts.size, goVerdict),
		FollowUps: goList(report.follow_ups.data, report.follow_ups.size, goFollowUp),
		Notices:   goList(report.notices.data, report.notices.size, goNotice),
	}
	if report.pause.is_some {
		result.Pause = feeds[report.pause.value]
	}
	return result
}

func goStatus(status *C.matcher_FeedStatus) FeedStatus {
	result := FeedStatus{Waiting: int(status.waiting), Behind: bool(status.is_behind)}
	if status.latest.is_some {
		result.Latest = goTime(status.latest.value)
	}
	return result
}
