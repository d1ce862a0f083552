// Package matcher pairs payments with a processor's confirmations as both stream in.
//
// It's a thin layer over the library in lib/, which makes every decision.
package matcher

// #cgo LDFLAGS: ${SRCDIR}/lib/libmatcher.a
// #include <stdlib.h>
// #include "lib/matcher.h"
// #undef matcher_Str // The header defines this as itself, which confuses cgo.
import "C"

import (
	_ "embed"
	"errors"
	"fmt"
	"runtime"
	"sync"
	"time"
	"unicode/utf8"
	"unsafe"
)

// Go's build cache doesn't look at an archive in LDFLAGS. Embedding it makes a new one count.
//
//go:embed lib/libmatcher.a
var _ string

// ErrClosed is returned by a Matcher that has been finished or closed.
var ErrClosed = errors.New("matcher: closed")

// Settings are best started from DefaultSettings. None may be negative.
type Settings struct {
	// A payment's deadline is this long after its time.
	Window time.Duration

	// Tolerance is how far apart the two sides may date the same event, and how long before its
	// confirmation a reversal may be dated.
	Tolerance time.Duration

	// Lateness is how far out of order a feed may be.
	Lateness time.Duration

	// Memory is how long after its deadline a payment is followed up, and keeps a late confirmation
	// from settling another. It's also how much longer than matching needs a record is remembered,
	// so that its repeats are dropped quietly, and Lookup finds a payment.
	Memory time.Duration

	PauseAt      int // A feed that's far ahead is paused with this many records waiting.
	MaxLineBytes int // A longer line is skipped, with a notice.

	// With one of these on, only a heartbeat moves that feed, so a misdated record can't. The feed
	// then needs heartbeats even while it's busy.
	LedgerHeartbeatsOnly    bool
	ProcessorHeartbeatsOnly bool

	// Now is only used to refuse lines from the future, and for Status. If it's nil, time.Now is used.
	Now func() time.Time
}

// DefaultSettings returns the library's defaults, which README.md lists.
func DefaultSettings() Settings {
	defaults := C.matcher_default_settings()
	return Settings{
		Window:       goDuration(defaults.window),
		Tolerance:    goDuration(defaults.tolerance),
		Lateness:     goDuration(defaults.lateness),
		Memory:       goDuration(defaults.memory),
		PauseAt:      int(defaults.pause_at),
		MaxLineBytes: int(defaults.max_line_bytes),

		LedgerHeartbeatsOnly:    bool(defaults.ledger_heartbeats_only),
		ProcessorHeartbeatsOnly: bool(defaults.processor_heartbeats_only),
	}
}

// A Matcher may be used by several goroutines at once. Close it to free its memory.
type Matcher struct {
	now func() time.Time

	mutex  sync.Mutex
	heap   *C.matcher_Heap // The library keeps pointers to this, so it's in C's memory.
	handle *C.matcher_Matcher
	err    error // Once this is set, the heap and the handle are gone.
}

// New returns a Matcher that holds no records.
func New(settings Settings) (*Matcher, error) {
	if err := errors.Join(
		checkNotNegative("Window", settings.Window),
		checkNotNegative("Tolerance", settings.Tolerance),
		checkNotNegative("Lateness", settings.Lateness),
		checkNotNegative("Memory", settings.Memory),
		checkSize("PauseAt", settings.PauseAt),
		checkSize("MaxLineBytes", settings.MaxLineBytes),
	); err != nil {
		return nil, err
	}

	m := &Matcher{
		now:    settings.Now,
		heap:   (*C.matcher_Heap)(C.calloc(1, C.sizeof_matcher_Heap)),
		handle: (*C.matcher_Matcher)(C.calloc(1, C.sizeof_matcher_Matcher)),
	}
	if m.now == nil {
		m.now = time.Now
	}

	converted := C.matcher_Settings{
		window:         cDuration(settings.Window),
		tolerance:      cDuration(settings.Tolerance),
		lateness:       cDuration(settings.Lateness),
		memory:         cDuration(settings.Memory),
		pause_at:       C.int64_t(settings.PauseAt),
		max_line_bytes: C.int64_t(settings.MaxLineBytes),

		ledger_heartbeats_only:    C.bool(settings.LedgerHeartbeatsOnly),
		processor_heartbeats_only: C.bool(settings.ProcessorHeartbeatsOnly),
	}
	err := m.call(func() C.matcher_TryStatus {
		return C.matcher_try_Matcher_new(m.heap, &converted, m.handle)
	})
	if err != nil {
		return nil, err
	}
	return m, nil
}

// Push takes the next bytes of a feed, which may be cut anywhere, and returns what's now due. It
// doesn't keep the chunk. A bad line is a Notice in the Report, and not an error.
func (m *Matcher) Push(feed Feed, chunk []byte) (Report, error) {
	which, feedErr := cFeed(feed)
	now, nowErr := cMoment(m.now())
	if err := errors.Join(feedErr, nowErr); err != nil {
		return Report{}, err
	}

	bytes := C.matcher_Bytes{data: (*C.uint8_t)(unsafe.SliceData(chunk)), size: C.size_t(len(chunk))}
	return m.report(func(result *C.matcher_Report) C.matcher_TryStatus {
		return C.matcher_try_Matcher_push(m.heap, m.handle, which, bytes, now, result)
	})
}

// Heartbeat says that a feed has got as far as the given time. Only call it when everything
// up to then has been pushed: to call it for a stalled feed is to ask for false alarms.
func (m *Matcher) Heartbeat(feed Feed, at time.Time) (Report, error) {
	which, feedErr := cFeed(feed)
	moment, atErr := cMoment(at)
	now, nowErr := cMoment(m.now())
	if err := errors.Join(feedErr, atErr, nowErr); err != nil {
		return Report{}, err
	}

	return m.report(func(result *C.matcher_Report) C.matcher_TryStatus {
		return C.matcher_try_Matcher_heartbeat(m.heap, m.handle, which, moment, now, result)
	})
}

// Reconnected says that a feed has a new connection. Call it before pushing from that, so that a
// line which the old one broke off doesn't spoil the next.
func (m *Matcher) Reconnected(feed Feed) (Report, error) {
	which, err := cFeed(feed)
	if err != nil {
		return Report{}, err
	}

	return m.report(func(result *C.matcher_Report) C.matcher_TryStatus {
		return C.matcher_try_Matcher_reconnected(m.heap, m.handle, which, result)
	})
}

// Status says how far a feed has got. A stalled feed holds back the verdicts, so call this from a
// timer, and raise an alarm if the feed is Behind.
func (m *Matcher) Status(feed Feed) (FeedStatus, error) {
	which, feedErr := cFeed(feed)
	now, nowErr := cMoment(m.now())
	if err := errors.Join(feedErr, nowErr); err != nil {
		return FeedStatus{}, err
	}

	var status C.matcher_FeedStatus
	err := m.call(func() C.matcher_TryStatus {
		return C.matcher_try_Matcher_status(m.heap, m.handle, which, now, &status)
	})
	return goStatus(&status), err
}

// Lookup says where the payment with exactly this ID stands, and changes nothing. If no such payment
// is waiting or remembered, found is false, and that isn't an error.
func (m *Matcher) Lookup(id string) (status PaymentStatus, found bool, err error) {
	err = m.call(func() C.matcher_TryStatus {
		// No payment has such an ID, and the library would stop on it, and lose its records.
		if !utf8.ValidString(id) {
			return C.matcher_RETURNED
		}

		// What's none in the result holds stray bytes, which Go would take for pointers in its own memory.
		result := (*C.matcher_PaymentStatusOrNone)(C.malloc(C.sizeof_matcher_PaymentStatusOrNone))
		defer C.free(unsafe.Pointer(result))

		text := C.matcher_Str{data: (*C.char)(unsafe.Pointer(unsafe.StringData(id))), size: C.size_t(len(id))}
		if ended := C.matcher_try_Matcher_lookup(m.heap, m.handle, text, result); ended != C.matcher_RETURNED {
			return ended
		}
		if result.is_some {
			status, found = goPaymentStatus(&result.value), true
		}
		return C.matcher_try_drop_PaymentStatusOrNone(m.heap, result)
	})
	return status, found, err
}

// Finish returns every record that's still waiting as Undecided, and closes the Matcher.
func (m *Matcher) Finish() (Report, error) {
	var report Report
	err := m.call(func() C.matcher_TryStatus {
		var result C.matcher_Report
		status := C.matcher_try_Matcher_finish(m.heap, C.matcher_MatcherTaken{value: m.handle}, &result)
		if status == C.matcher_RETURNED {
			report = goReport(&result)
			m.free(ErrClosed) // The handle is used up, so this can't wait until the lock is released.
		}
		return status
	})
	return report, err
}

// Close frees the Matcher, with any records that are still waiting. It may be called twice.
func (m *Matcher) Close() {
	m.mutex.Lock()
	defer m.mutex.Unlock()
	m.free(ErrClosed)
}

// report makes a call that gives a report, and moves that to Go's memory.
func (m *Matcher) report(export func(*C.matcher_Report) C.matcher_TryStatus) (Report, error) {
	var report Report
	err := m.call(func() C.matcher_TryStatus {
		var result C.matcher_Report
		if status := export(&result); status != C.matcher_RETURNED {
			return status
		}
		report = goReport(&result)
		return C.matcher_try_drop_Report(m.heap, &result)
	})
	return report, err
}

// call runs one call at a time. If the library stops, as it does when memory runs out, it loses its
// state, and every later call returns the same error.
func (m *Matcher) call(export func() C.matcher_TryStatus) error {
	m.mutex.Lock()
	defer m.mutex.Unlock()
	if m.err != nil {
		return m.err
	}

	// The reason for a stop is kept by the thread.
	runtime.LockOSThread()
	defer runtime.UnlockOSThread()
	if export() != C.matcher_RETURNED {
		m.free(fmt.Errorf("matcher: %s", C.GoString(C.matcher_stopped())))
		return m.err
	}
	return nil
}

func (m *Matcher) free(reason error) {
	if m.err != nil {
		return
	}
	C.matcher_free_heap(m.heap)
	C.free(unsafe.Pointer(m.heap))
	C.free(unsafe.Pointer(m.handle))
	m.heap, m.handle, m.err = nil, nil, reason
}
