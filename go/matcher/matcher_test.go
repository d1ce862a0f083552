package matcher

import (
	"errors"
	"fmt"
	"math"
	"reflect"
	"strings"
	"sync"
	"testing"
	"time"
)

var start = time.Date(2027, 1, 6, 9, 0, 0, 0, time.UTC)

func at(seconds int) time.Time { return start.Add(time.Duration(seconds) * time.Second) }

func line(id, reference, terminal string, amount, fee, seconds int) string {
	return fmt.Sprintf(`{"id":%q,"reference":%q,"terminal":%q,"amount":%d,"fee":%d,"time":%q}`+"\n",
		id, reference, terminal, amount, fee, at(seconds).Format(time.RFC3339))
}

func reversal(id, reverses string, seconds int) string {
	return fmt.Sprintf(`{"id":%q,"reverses":%q,"time":%q}`+"\n", id, reverses, at(seconds).Format(time.RFC3339))
}

func must[T any](value T, err error) T {
	if err != nil {
		panic(err)
	}
	return value
}

func open(t *testing.T, settings Settings) *Matcher {
	settings.Now = func() time.Time { return at(100_000) }
	m := must(New(settings))
	t.Cleanup(m.Close)
	return m
}

func push(m *Matcher, feed Feed, lines ...string) Report {
	return must(m.Push(feed, []byte(strings.Join(lines, ""))))
}

// settle moves both feeds on to a time, and returns the verdicts that follow.
func settle(m *Matcher, seconds int) []Verdict {
	first := must(m.Heartbeat(Ledger, at(seconds))).Verdicts
	return append(first, must(m.Heartbeat(Processor, at(seconds))).Verdicts...)
}

func expect[T any](t *testing.T, got, want T) {
	t.Helper()
	if !reflect.DeepEqual(got, want) {
		t.Errorf("got %+v, want %+v", got, want)
	}
}

func TestASplitSettlementComesBackWhole(t *testing.T) {
	m := open(t, DefaultSettings())
	push(m, Ledger, line("p", "Ọ̀yọ́", "T", 1000, 0, 0))
	push(m, Processor, line("c", "Ọ̀yọ́", "T", 590, 10, 1), line("d", "Ọ̀yọ́", "", 400, 0, 2))
	expect(t, settle(m, 1000), []Verdict{{
		Outcome:       Matched,
		Payment:       &Record{"p", "Ọ̀yọ́", "T", "", 1000, 0, at(0)},
		Confirmations: []Record{{"c", "Ọ̀yọ́", "T", "", 590, 10, at(1)}, {"d", "Ọ̀yọ́", "", "", 400, 0, at(2)}},
	}})
}

func TestEachOutcome(t *testing.T) {
	m := open(t, DefaultSettings())
	for i, reference := range []string{"A", "B", "C", "D", "E", "E"} {
		push(m, Ledger, line(fmt.Sprint("p", i), reference, "T", 1000, 0, i))
	}
	push(m, Processor, line("b", "B", "T", 999, 0, 9), line("c", "C", "T", 1000, 1, 9),
		line("d", "D", "U", 1000, 0, 9), line("e", "E", "T", 1000, 0, 9), line("f", "F", "T", 1, 0, 9))

	var got []string
	for _, verdict := range settle(m, 1000) {
		got = append(got, strings.TrimSpace(string(verdict.Outcome)+" "+verdict.Rival))
	}
	expect(t, got, []string{
		"unconfirmed", "short", "over", "wrong_terminal", "ambiguous p5", "ambiguous p4", "orphan",
	})
}

func TestAReversalIsListedAsAConfirmationIs(t *testing.T) {
	m := open(t, DefaultSettings())
	push(m, Processor, reversal("r", "unknown", 5))
	expect(t, settle(m, 1000), []Verdict{{
		Outcome:       Orphan,
		Confirmations: []Record{{ID: "r", Reverses: "unknown", Time: at(5)}},
	}})
}

func TestFollowUpsComeBackWhole(t *testing.T) {
	m := open(t, DefaultSettings())
	push(m, Processor, line("c", "A", "T", 990, 10, 1200), reversal("r", "c", 1300))
	push(m, Ledger, line("p", "A", "T", 1000, 0, 0))
	must(m.Heartbeat(Ledger, at(2000)))

	payment, late := Record{"p", "A", "T", "", 1000, 0, at(0)}, Record{"c", "A", "T", "", 990, 10, at(1200)}
	expect(t, must(m.Heartbeat(Processor, at(2000))), Report{FollowUps: []FollowUp{
		{Was: Unconfirmed, Outcome: Matched, Payment: payment, Cause: late, Confirmations: []Record{late}},
		{Was: Matched, Outcome: Unconfirmed, Payment: payment, Cause: Record{ID: "r", Reverses: "c", Time: at(1300)}},
	}})
}

func TestEachProblem(t *testing.T) {
	m := open(t, DefaultSettings())
	settle(m, 1000)
	report := push(m, Processor, "\xff\x00\n", strings.Repeat("x", 70_000)+"\n",
		line("a", "", "", 1, 0, 200_000), line("b", "", "", 1, 0, 999), line("b", "", "", 2, 0, 999),
		line("c", "", "", 1, 0, 0))

	var got []Problem
	for _, notice := range report.Notices {
		expect(t, notice.Feed, Processor)
		got = append(got, notice.Problem)
	}
	expect(t, got, []Problem{Malformed, TooLong, InTheFuture, Conflict, Late})
	expect(t, report.Notices[0].Line, "\xff\x00")
}

func TestTheFasterFeedIsAskedToPause(t *testing.T) {
	settings := DefaultSettings()
	settings.PauseAt = 2
	m := open(t, settings)
	expect(t, push(m, Processor, line("c", "A", "", 1, 0, 0)).Pause, "")
	expect(t, push(m, Processor, line("d", "B", "", 1, 0, 9)).Pause, Processor)
	expect(t, must(m.Status(Processor)), FeedStatus{Latest: at(9), Waiting: 2})
	expect(t, must(m.Status(Ledger)), FeedStatus{Behind: true})
	expect(t, push(m, Ledger, line("p", "A", "", 1, 0, 0)).Pause, "")
}

func TestHeartbeatsOnlyAffectsJustItsOwnFeed(t *testing.T) {
	ledgerOnly, processorOnly := DefaultSettings(), DefaultSettings()
	ledgerOnly.LedgerHeartbeatsOnly = true
	processorOnly.ProcessorHeartbeatsOnly = true
	for only, settings := range map[Feed]Settings{"": DefaultSettings(), Ledger: ledgerOnly, Processor: processorOnly} {
		m := open(t, settings)
		for _, feed := range feeds {
			must(m.Heartbeat(feed, at(0)))
			push(m, feed, line("a", "A", "", 1, 0, 3600))
			want := at(3600)
			if feed == only {
				want = at(0)
			}
			expect(t, must(m.Status(feed)).Latest, want)
		}
	}
}

func TestReconnectingAndFinishing(t *testing.T) {
	m := open(t, DefaultSettings())
	payment := line("p", "A", "", 1000, 0, 0)
	push(m, Ledger, payment[:9])
	notices := must(m.Reconnected(Ledger)).Notices
	expect(t, notices, []Notice{{CutShort, Ledger, "the feed broke off before its newline", payment[:9]}})

	push(m, Ledger, payment)
	expect(t, must(m.Finish()), Report{
		Verdicts: []Verdict{{Outcome: Undecided, Payment: &Record{"p", "A", "", "", 1000, 0, at(0)}}},
	})
	if _, err := m.Finish(); !errors.Is(err, ErrClosed) {
		t.Errorf("after Finish, got %v", err)
	}
}

// This goes through the fields, so it covers a setting that's added later.
func TestEachNumberInTheSettingsIsAcceptedOrNamed(t *testing.T) {
	for _, field := range reflect.VisibleFields(reflect.TypeOf(Settings{})) {
		if !reflect.Zero(field.Type).CanInt() {
			continue
		}
		for _, value := range []int64{math.MinInt64, -1e9, -1, 0, 1, 1 << 56, 1<<56 + 1, math.MaxInt64} {
			settings := DefaultSettings()
			reflect.ValueOf(&settings).Elem().FieldByIndex(field.Index).SetInt(value)
			want := "<nil>"
			if value < 0 {
				want = "matcher: " + field.Name + " is negative"
			} else if value > 1<<56 && field.Type != reflect.TypeOf(time.Second) {
				want = "matcher: " + field.Name + " is more than 2^56"
			}

			m, err := New(settings)
			if fmt.Sprint(err) != want || (m == nil) != (err != nil) {
				t.Errorf("with %s at %d, got %v, want %s", field.Name, value, err, want)
			}
			if m != nil {
				m.Close()
			}
		}
	}
}

func TestMistakesAreErrors(t *testing.T) {
	m := open(t, DefaultSettings())
	if _, err := m.Push("bank", nil); err == nil {
		t.Error("an unknown feed was accepted")
	}
	if _, err := m.Heartbeat(Ledger, start.AddDate(50_000, 0, 0)); err == nil {
		t.Error("an impossible time was accepted")
	}
	expect(t, must(m.Push(Ledger, nil)), Report{})

	m.Close()
	if _, err := m.Push(Ledger, nil); !errors.Is(err, ErrClosed) {
		t.Errorf("after Close, got %v", err)
	}
}

// Each feed has two goroutines that both send all of it, as a feed that repeats itself would.
func TestGoroutinesShareAMatcher(t *testing.T) {
	const count = 3000
	m := open(t, DefaultSettings())
	verdicts := make(chan Verdict, 4*count)
	var group sync.WaitGroup
	for _, feed := range []Feed{Ledger, Processor, Ledger, Processor} {
		group.Add(1)
		go func() {
			defer group.Done()
			for i := range count {
				id := fmt.Sprint(i)
				for _, verdict := range push(m, feed, line(id, id, "T", 1000, 0, i)).Verdicts {
					verdicts <- verdict
				}
			}
		}()
	}
	group.Wait()
	for _, verdict := range settle(m, count+1000) {
		verdicts <- verdict
	}
	close(verdicts)

	seen := map[string]bool{}
	for verdict := range verdicts {
		if verdict.Outcome != Matched || seen[verdict.Payment.ID] {
			t.Fatalf("unexpected verdict %+v", verdict)
		}
		seen[verdict.Payment.ID] = true
	}
	expect(t, len(seen), count)
}
