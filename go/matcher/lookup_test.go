package matcher

import (
	"errors"
	"fmt"
	"strings"
	"sync"
	"testing"
	"time"
)

// lookup returns nil if the payment isn't found.
func lookup(m *Matcher, id string) *PaymentStatus {
	status, found, err := m.Lookup(id)
	if err != nil {
		panic(err)
	}
	if !found {
		return nil
	}
	return &status
}

func TestALookupComesBackWhole(t *testing.T) {
	m := open(t, DefaultSettings())
	push(m, Ledger, line("Ọ̀yọ́", "A", "T", 1000, 0, 0))
	want := &PaymentStatus{Payment: Record{"Ọ̀yọ́", "A", "T", "", 1000, 0, at(0)}, Outcome: Undecided, Provisional: true}
	expect(t, lookup(m, "Ọ̀yọ́"), want)

	push(m, Processor, line("c", "A", "", 400, 0, 2), line("d", "A", "T", 590, 10, -1))
	want.Outcome = Matched
	want.Confirmations = []Record{{"d", "A", "T", "", 590, 10, at(-1)}, {"c", "A", "", "", 400, 0, at(2)}}
	expect(t, lookup(m, "Ọ̀yọ́"), want)

	settle(m, 1000)
	want.Provisional = false
	expect(t, lookup(m, "Ọ̀yọ́"), want)
}

func TestAnyOtherIDIsNotFoundAndDoesNoHarm(t *testing.T) {
	m := open(t, DefaultSettings())
	push(m, Ledger, line("p1", "A", "", 1000, 0, 0), line("\ufffd", "B", "", 1000, 0, 0))
	push(m, Processor, line("c1", "A", "", 1000, 0, 5))
	for _, id := range []string{
		"p9", "P1", "c1", "", "p1\x00", strings.Repeat("p1", 1<<20),
		"\xff", "p1\xc3", "\xc0\xb1", "\xed\xa0\xbd", "\xf4\x90\x80\x80", // These aren't UTF-8.
	} {
		expect(t, lookup(m, id), nil)
	}
	expect(t, lookup(m, "p1").Outcome, Matched)
	expect(t, lookup(m, "\ufffd").Outcome, Undecided)
}

func TestALookupFailsAfterFinishOrClose(t *testing.T) {
	for _, end := range []func(*Matcher){func(m *Matcher) { must(m.Finish()) }, (*Matcher).Close} {
		m := open(t, DefaultSettings())
		push(m, Ledger, line("p1", "A", "", 1000, 0, 0))
		end(m)
		_, want := m.Status(Ledger)
		for _, id := range []string{"p1", "p9", "", "\xff"} {
			if _, found, err := m.Lookup(id); found || err != want || !errors.Is(err, ErrClosed) {
				t.Errorf("for %q, got %v and %v", id, found, err)
			}
		}
	}
}

// Each payment is matched and then reversed, while several goroutines keep asking about them all.
func TestLookupsFromSeveralGoroutinesChangeNothing(t *testing.T) {
	const count, delay = 1000, 500
	stages := map[string]int{"undecided true 0": 1, "matched true 1": 2, "matched false 1": 3,
		"unconfirmed true 0": 4, "unconfirmed false 0": 5}
	asked, unasked := open(t, DefaultSettings()), open(t, DefaultSettings())
	stage := func(i int) int {
		status := lookup(asked, fmt.Sprint("p", i))
		if status == nil {
			return 0
		}
		number, known := stages[fmt.Sprint(status.Outcome, " ", status.Provisional, len(status.Confirmations))]
		if !known {
			t.Errorf("unexpected answer %+v", status)
		}
		return number
	}

	var group sync.WaitGroup
	done := make(chan bool)
	for range 4 {
		group.Add(1)
		go func() {
			defer group.Done()
			var reached [count]int
			for i := 0; ; i = (i + 1) % count {
				select {
				case <-done:
					return
				default:
				}
				now := stage(i)
				if now < reached[i] {
					t.Errorf("p%d went back from stage %d to %d", i, reached[i], now)
				}
				reached[i] = now
			}
		}()
	}

	send := func(feed Feed, text string) {
		report := push(asked, feed, text)
		expect(t, report, push(unasked, feed, text))
		expect(t, must(asked.Status(feed)), must(unasked.Status(feed)))
	}
	for i := range count + delay {
		if id := fmt.Sprint(i); i < count {
			send(Ledger, line("p"+id, id, "T", 1000, 0, i))
			send(Processor, line("c"+id, id, "T", 1000, 0, i))
		}
		if id := fmt.Sprint(i - delay); i >= delay {
			send(Processor, reversal("r"+id, "c"+id, i))
		}
	}
	expect(t, settle(asked, 3*count), settle(unasked, 3*count))
	close(done)
	group.Wait()

	for i := range count {
		expect(t, stage(i), 5)
	}
	expect(t, must(asked.Finish()), must(unasked.Finish()))
}

// At 50 payments a second, this is as many as are ever remembered. To go through them all for each
// lookup would take hundreds of times as long as pushing them did.
func TestALookupIsQuickHoweverManyAreRemembered(t *testing.T) {
	const count = 50 * 76 * 60
	m := open(t, DefaultSettings())
	var ledger, processor []string
	for i := range count {
		id := fmt.Sprint(i)
		ledger = append(ledger, line("p"+id, id, "T", 1000+i, 0, i/50))
		processor = append(processor, line("c"+id, id, "T", 1000+i, 0, i/50))
	}

	began := time.Now()
	push(m, Ledger, ledger...)
	decided := len(push(m, Processor, processor...).Verdicts)
	limit := time.Now().Add(20 * time.Since(began))
	for i := range count {
		if status := lookup(m, fmt.Sprint("p", i)); status.Outcome != Matched || status.Provisional != (i >= decided) {
			t.Fatalf("unexpected answer %+v", status)
		}
		if time.Now().After(limit) {
			t.Fatalf("only %d lookups were done in time", i)
		}
	}
}

// A fault gives 50 minutes of confirmations one reference, and they're all still waiting. A lookup
// mustn't go through them, whether they're tied to one payment or to two.
func TestALookupIsQuickWithAStuckReference(t *testing.T) {
	const count = 50 * 60 * 50
	for _, payments := range [][]int{{0}, {0, 1}} {
		m := open(t, DefaultSettings())
		for _, i := range payments {
			push(m, Ledger, line(fmt.Sprint("p", i), "A", "", 1000, 0, i))
		}
		var processor []string
		for i := range count {
			processor = append(processor, line(fmt.Sprint("c", i), "A", "", 1000, 0, 400+i/50))
		}

		began := time.Now()
		push(m, Processor, processor...)
		limit := time.Now().Add(20 * time.Since(began))
		for i := range 2000 {
			status := lookup(m, fmt.Sprint("p", i%len(payments)))
			expect(t, len(status.Confirmations), map[int]int{1: 100, 2: 0}[len(payments)])
			if time.Now().After(limit) {
				t.Fatalf("only %d lookups were done in time", i)
			}
		}
	}
}
