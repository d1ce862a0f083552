package main

import (
	"bufio"
	"bytes"
	"encoding/json"
	"errors"
	"fmt"
	"io"
	"os"
	"slices"
	"strings"
	"syscall"
	"testing"
	"testing/iotest"
	"time"

	"paymatch/matcher"
)

func demoFeed(t *testing.T, name string) io.Reader {
	contents, err := os.ReadFile("../../../demo/" + name + ".jsonl")
	if err != nil {
		t.Fatal(err)
	}
	return iotest.OneByteReader(bytes.NewReader(bytes.TrimSpace(contents)))
}

func TestTheDemo(t *testing.T) {
	var output bytes.Buffer
	err := run(matcher.DefaultSettings(), demoFeed(t, "ledger"), demoFeed(t, "processor"), nil, &output)
	if err != nil {
		t.Fatal(err)
	}

	var got []string
	for decoder := json.NewDecoder(&output); decoder.More(); {
		var verdict matcher.Verdict
		if err := decoder.Decode(&verdict); err != nil {
			t.Fatal(err)
		}
		summary := string(verdict.Outcome)
		if verdict.Payment != nil {
			summary += " " + verdict.Payment.ID
		}
		for _, confirmation := range verdict.Confirmations {
			summary += " " + confirmation.ID
		}
		got = append(got, summary)
	}

	slices.Sort(got)
	want := []string{
		"ambiguous p6 c5", "ambiguous p7", "matched p1 c1", "matched p2 c2 c6", "matched p3 c3",
		"orphan c7", "short p5 c4", "unconfirmed p4", "undecided p8",
	}
	if !slices.Equal(got, want) {
		t.Errorf("got %q, want %q", got, want)
	}
}

func TestFollowUpsArePrintedAfterVerdicts(t *testing.T) {
	const (
		p1        = `{"id":"p1","reference":"R1","amount":5000,"time":"2025-03-03T09:00:00Z"}`
		c1        = `{"id":"c1","reference":"R1","amount":5000,"time":"2025-03-03T09:00:05Z"}`
		c2        = `{"id":"c2","reference":"R1","amount":5000,"time":"2025-03-03T09:00:10Z"}`
		r1        = `{"id":"r1","reverses":"c1","time":"2025-03-03T09:15:00Z"}`
		cause     = `{"id":"r1","reverses":"c1","amount":0,"time":"2025-03-03T09:15:00Z"}`
		heartbeat = `{"heartbeat":"2025-03-03T11:30:00Z"}`
	)
	lines := func(lines ...string) string { return strings.Join(lines, "\n") + "\n" }
	for confirmations, want := range map[string]string{
		lines(c1, c2, r1, heartbeat): lines(
			`{"outcome":"ambiguous","payment":`+p1+`,"confirmations":[`+c1+`,`+c2+`]}`,
			`{"follow_up":{"outcome":"matched","was":"ambiguous","payment":`+p1+`,"cause":`+cause+`,"confirmations":[`+c2+`]}}`),
		lines(c1, r1, heartbeat): lines(
			`{"outcome":"matched","payment":`+p1+`,"confirmations":[`+c1+`]}`,
			`{"follow_up":{"outcome":"unconfirmed","was":"matched","payment":`+p1+`,"cause":`+cause+`}}`),
	} {
		ledger, processor := t.TempDir()+"/ledger", t.TempDir()+"/processor"
		var output bytes.Buffer
		err := errors.Join(
			os.WriteFile(ledger, []byte(lines(p1, heartbeat)), 0o600),
			os.WriteFile(processor, []byte(confirmations), 0o600),
			matchFiles(matcher.DefaultSettings(), ledger, processor, nil, &output))
		if err != nil || output.String() != want {
			t.Errorf("got %s, want %s, with the error %v", &output, want, err)
		}
	}
}

// oneLineEach gives one record in each read, a second apart, and counts the reads.
type oneLineEach struct {
	count, total int
	reads        chan<- struct{}
}

func (r *oneLineEach) Read(buffer []byte) (int, error) {
	if r.count == r.total {
		return 0, io.EOF
	}
	r.count++
	r.reads <- struct{}{}
	return copy(buffer, fmt.Sprintf(`{"id":"%d","reference":"%[1]d","amount":5,"time":%q}`+"\n",
		r.count, time.Unix(int64(r.count), 0).UTC().Format(time.RFC3339))), nil
}

func TestAStalledProcessorPausesTheLedgerAndIsReported(t *testing.T) {
	const total = 2000
	settings := matcher.DefaultSettings()
	settings.PauseAt = 50
	reads, checks := make(chan struct{}, 2*total), make(chan time.Time)
	processor, processorInput := io.Pipe()
	outputReader, output := io.Pipe()
	go func() {
		ledger := &oneLineEach{total: total, reads: reads}
		output.CloseWithError(run(settings, ledger, processor, checks, output))
	}()

	// The reader is one chunk ahead of the matcher.
	for range settings.PauseAt + 1 {
		<-reads
	}
	lines := bufio.NewScanner(outputReader)
	for range 20 {
		checks <- time.Now()
		if lines.Scan(); !strings.HasPrefix(lines.Text(), `{"behind":"processor"`) {
			t.Fatalf("during the stall, got %s", lines.Text())
		}
	}
	if len(reads) > 0 {
		t.Errorf("the ledger was read %d more times while it was paused", len(reads))
	}

	go func() {
		_, err := io.Copy(processorInput, &oneLineEach{total: total, reads: reads})
		processorInput.CloseWithError(err)
	}()
	matched := 0
	for lines.Scan() {
		if strings.HasPrefix(lines.Text(), `{"outcome":"matched"`) {
			matched++
		} else if !strings.HasPrefix(lines.Text(), `{"outcome":"undecided"`) {
			t.Fatalf("after the stall, got %s", lines.Text())
		}
	}

	// The feeds end before they've moved past the last 451 seconds' payments.
	if lines.Err() != nil || matched != total-451 {
		t.Errorf("%d were matched, with the error %v", matched, lines.Err())
	}
}

func TestAFailedReadIsAnError(t *testing.T) {
	broken := errors.New("connection reset")
	err := run(matcher.DefaultSettings(), demoFeed(t, "ledger"), iotest.ErrReader(broken), nil, io.Discard)
	if !errors.Is(err, broken) {
		t.Errorf("got %v", err)
	}
}

func TestAFailedReadHandsBackWhatWasWaiting(t *testing.T) {
	broken := errors.New("connection reset")
	payment := `{"id":"p","amount":5,"time":"2025-03-03T09:00:00Z"}`
	ledger := io.MultiReader(strings.NewReader(payment+"\n"), iotest.ErrReader(broken))
	var output bytes.Buffer
	err := run(matcher.DefaultSettings(), ledger, strings.NewReader(""), nil, &output)
	if want := `{"outcome":"undecided","payment":` + payment + "}\n"; !errors.Is(err, broken) || output.String() != want {
		t.Errorf("got %q, with the error %v", output.String(), err)
	}
}

func TestHoweverAFeedEndsEachLineThatCameIsReportedOnce(t *testing.T) {
	feed := []byte(`{"id":"a","amount":5,"time":"2025-03-03T09:00:00Z"}
{"id":"b","amount":5,"time":"2025-03-03T09:00:01Z"}
`)
	for _, ending := range []error{io.EOF, errors.New("connection reset")} {
		for cut := range len(feed) + 1 {
			// A reader may give its error by itself, or along with its last bytes.
			for _, wrap := range []func(io.Reader) io.Reader{iotest.HalfReader, iotest.DataErrReader} {
				for which := range 2 {
					readers := []io.Reader{strings.NewReader(""), strings.NewReader("")}
					readers[which] = wrap(io.MultiReader(bytes.NewReader(feed[:cut]), iotest.ErrReader(ending)))
					var output bytes.Buffer
					err := run(matcher.DefaultSettings(), readers[0], readers[1], nil, &output)

					// Nothing is paired, so each line has a verdict or a notice to itself.
					came, reported := len(bytes.Fields(feed[:cut])), strings.Count(output.String(), "\n")
					if reported != came || (err == nil) != (ending == io.EOF) {
						t.Fatalf("%q and then %v gave %q, with the error %v", feed[:cut], ending, &output, err)
					}
				}
			}
		}
	}
}

func namedPipes(t *testing.T) map[matcher.Feed]string {
	folder := t.TempDir()
	paths := map[matcher.Feed]string{matcher.Ledger: folder + "/ledger", matcher.Processor: folder + "/processor"}
	for _, path := range paths {
		if err := syscall.Mkfifo(path, 0o600); err != nil {
			t.Fatal(err)
		}
	}
	return paths
}

// within fails the test if the work hangs.
func within(t *testing.T, work func() error) {
	t.Helper()
	done := make(chan error, 1)
	go func() { done <- work() }()
	select {
	case err := <-done:
		if err != nil {
			t.Fatal(err)
		}
	case <-time.After(20 * time.Second):
		t.Fatal("it hung")
	}
}

func TestTheProcessorMayConnectFirst(t *testing.T) {
	paths := namedPipes(t)
	go func() {
		os.WriteFile(paths[matcher.Processor], nil, 0)
		os.WriteFile(paths[matcher.Ledger], nil, 0)
	}()
	within(t, func() error {
		return matchFiles(matcher.DefaultSettings(), paths[matcher.Ledger], paths[matcher.Processor], nil, io.Discard)
	})
}

func TestAFeedThatHasNotConnectedIsReported(t *testing.T) {
	ledger, processor := matcher.Ledger, matcher.Processor
	for _, order := range [][]matcher.Feed{{ledger, processor}, {processor, ledger}} {
		paths, checks := namedPipes(t), make(chan time.Time)
		var output bytes.Buffer
		go func() {
			for _, feed := range order {
				checks <- time.Now()
				os.WriteFile(paths[feed], nil, 0)
			}
		}()
		within(t, func() error {
			return matchFiles(matcher.DefaultSettings(), paths[ledger], paths[processor], checks, &output)
		})

		// Neither feed ever sends a line, so both are behind at both checks.
		for _, feed := range order {
			if strings.Count(output.String(), fmt.Sprintf(`{"behind":%q`, feed)) != 2 {
				t.Errorf("when they connected in the order %v, got %s", order, &output)
			}
		}
	}
}

func TestTheFlagsComeBeforeThePaths(t *testing.T) {
	for args, want := range map[string]string{
		"a b":                            "false false [a b]",
		"-a b":                           "false false [-a b]",
		"-ledger-heartbeats-only a b":    "true false [a b]",
		"-processor-heartbeats-only a b": "false true [a b]",
		"-processor-heartbeats-only -ledger-heartbeats-only a b": "true true [a b]",
		"-ledger-heartbeats-only":                                "true false []",
		"a b -ledger-heartbeats-only":                            "false false [a b -ledger-heartbeats-only]",
	} {
		settings, paths := parseArgs(strings.Fields(args))
		if got := fmt.Sprint(settings.LedgerHeartbeatsOnly, settings.ProcessorHeartbeatsOnly, paths); got != want {
			t.Errorf("%s gave %s, want %s", args, got, want)
		}
	}
}

func TestAMissingFileIsAnError(t *testing.T) {
	err := matchFiles(matcher.DefaultSettings(), "../../../demo/ledger.jsonl", t.TempDir()+"/missing", nil, io.Discard)
	if !errors.Is(err, os.ErrNotExist) {
		t.Errorf("got %v", err)
	}
}
