// Matchfeeds reads a ledger and a processor's feed from two files or named pipes, and prints each
// verdict, follow-up and notice as a line of JSON. It shows how a service drives the matcher.
package main

import (
	"bufio"
	"encoding/json"
	"errors"
	"fmt"
	"io"
	"os"
	"time"

	"paymatch/matcher"
)

func main() {
	settings, paths := parseArgs(os.Args[1:])
	if len(paths) != 2 {
		fmt.Fprintln(os.Stderr, "usage: matchfeeds [-ledger-heartbeats-only] [-processor-heartbeats-only] LEDGER PROCESSOR")
		os.Exit(2)
	}
	if err := matchFiles(settings, paths[0], paths[1], time.Tick(time.Minute), os.Stdout); err != nil {
		fmt.Fprintln(os.Stderr, "matchfeeds:", err)
		os.Exit(1)
	}
}

// parseArgs takes the flags off the front. The rest are paths, even if they begin with a dash.
func parseArgs(args []string) (matcher.Settings, []string) {
	settings := matcher.DefaultSettings()
	for i, arg := range args {
		switch arg {
		case "-ledger-heartbeats-only":
			settings.LedgerHeartbeatsOnly = true
		case "-processor-heartbeats-only":
			settings.ProcessorHeartbeatsOnly = true
		default:
			return settings, args[i:]
		}
	}
	return settings, nil
}

func matchFiles(settings matcher.Settings, ledgerPath, processorPath string, checks <-chan time.Time, output io.Writer) error {
	ledger, processor := openLater(ledgerPath), openLater(processorPath)
	defer ledger.Close()
	defer processor.Close()
	return run(settings, ledger, processor, checks, output)
}

// openLater returns at once, since opening a named pipe waits for its writer. Until that comes, it's
// a stalled feed like any other. A file that can't be opened fails when it's read.
func openLater(path string) io.ReadCloser {
	reader, writer := io.Pipe()
	go func() {
		file, err := os.Open(path)
		if err == nil {
			defer file.Close()
			_, err = io.Copy(writer, file)
		}
		writer.CloseWithError(err)
	}()
	return reader
}

// run matches until both feeds end or one fails, and then prints what's still waiting. On each tick
// of checks, it reports any feed that's behind.
func run(settings matcher.Settings, ledger, processor io.Reader, checks <-chan time.Time, output io.Writer) error {
	m, err := matcher.New(settings)
	if err != nil {
		return err
	}
	defer m.Close()

	done := make(chan struct{})
	defer close(done)
	open := map[matcher.Feed]<-chan chunk{
		matcher.Ledger:    read(matcher.Ledger, ledger, done),
		matcher.Processor: read(matcher.Processor, processor, done),
	}

	// A nil channel is never ready, which is all that a pause takes. Once one feed has ended it
	// can't catch up, so the other is read to its end.
	var paused matcher.Feed
	unlessPaused := func(feed matcher.Feed) <-chan chunk {
		if feed == paused && len(open) == 2 {
			return nil
		}
		return open[feed]
	}

	var readErr error
	for len(open) > 0 && readErr == nil {
		var next chunk
		select {
		case next = <-unlessPaused(matcher.Ledger):
		case next = <-unlessPaused(matcher.Processor):
		case <-checks:
			if err := printStalls(m, output); err != nil {
				return err
			}
			continue
		}

		if next.err == io.EOF {
			delete(open, next.feed)
			next.bytes = append(next.bytes, '\n') // A file's last line needn't have one.
		} else if next.err != nil {
			readErr = fmt.Errorf("reading the %s: %w", next.feed, next.err)
		}

		report, err := m.Push(next.feed, next.bytes)
		if err != nil {
			return err
		}
		paused = report.Pause
		if err := printReport(report, output); err != nil {
			return err
		}
	}

	report, err := m.Finish()
	if err == nil {
		err = printReport(report, output)
	}
	return errors.Join(readErr, err)
}

type chunk struct {
	feed  matcher.Feed
	bytes []byte
	err   error
}

// read sends a feed's chunks, and reads no further until each has been received.
func read(feed matcher.Feed, reader io.Reader, done <-chan struct{}) <-chan chunk {
	chunks := make(chan chunk)
	go func() {
		for {
			buffer := make([]byte, 32<<10)
			size, err := reader.Read(buffer)
			select {
			case chunks <- chunk{feed, buffer[:size], err}:
			case <-done:
				return
			}
			if err != nil {
				return
			}
		}
	}()
	return chunks
}

func printReport(report matcher.Report, output io.Writer) error {
	buffered := bufio.NewWriter(output)
	encoder := json.NewEncoder(buffered)
	for _, notice := range report.Notices {
		if err := encoder.Encode(notice); err != nil {
			return err
		}
	}
	for _, verdict := range report.Verdicts {
		if err := encoder.Encode(verdict); err != nil {
			return err
		}
	}
	for _, followUp := range report.FollowUps {
		if err := encoder.Encode(map[string]matcher.FollowUp{"follow_up": followUp}); err != nil {
			return err
		}
	}
	return buffered.Flush()
}

func printStalls(m *matcher.Matcher, output io.Writer) error {
	for _, feed := range []matcher.Feed{matcher.Ledger, matcher.Processor} {
		status, err := m.Status(feed)
		if err != nil {
			return err
		}
		if status.Behind {
			alarm := map[string]any{"behind": feed, "latest": status.Latest}
			if err := json.NewEncoder(output).Encode(alarm); err != nil {
				return err
			}
		}
	}
	return nil
}
