package invoicing

// #cgo LDFLAGS: ${SRCDIR}/native/libinvoicing.a
// #include <stdlib.h>
// #include "native/invoicing.h"
import "C"

import (
	"embed"
	"runtime"
	"unsafe"

	"invoicing/internal/fault"
)

// Embedding what Stet built makes go mod vendor copy it, and Go's build cache notice when it changes.
//
//go:embed native
var _ embed.FS

// Build returns the invoice for a month that has ended. The same request always gets the same
// invoice. An error is an *Error.
func Build(request Request) (*Invoice, error) {
	c := beginCall()
	defer c.end()

	argument := c.request(request)
	if c.fault != nil {
		return nil, invalid(c.fault)
	}
	result := &allocate[C.invoicing_InvoiceOrProblem](c, 1)[0]
	if C.invoicing_try_build(c.heap, &argument, result) != C.invoicing_RETURNED {
		return nil, aborted()
	}
	if result.kind != C.invoicing_InvoiceOrProblem_ok {
		return nil, c.refusal((*C.invoicing_Problem)(unsafe.Pointer(&result.anon0)))
	}
	return invoiceFromC((*C.invoicing_Invoice)(unsafe.Pointer(&result.anon0))), nil
}

// Period returns the month's days, which are those that its changes and usage have to fall on.
func (m BillingMonth) Period() (Period, error) {
	c := beginCall()
	defer c.end()

	month := c.month(m)
	if c.fault != nil {
		return Period{}, invalid(c.fault)
	}
	result := &allocate[C.invoicing_PeriodOrProblem](c, 1)[0]
	if C.invoicing_try_period_of(c.heap, &month, result) != C.invoicing_RETURNED {
		return Period{}, aborted()
	}
	if result.kind != C.invoicing_PeriodOrProblem_ok {
		return Period{}, c.refusal((*C.invoicing_Problem)(unsafe.Pointer(&result.anon0)))
	}
	return periodFromC(*(*C.invoicing_Period)(unsafe.Pointer(&result.anon0))), nil
}

// A call owns the C memory of one call into the library: its arguments, and the heap that holds its
// result. Calls share nothing, so any number can run at once.
type call struct {
	heap   *C.invoicing_Heap
	blocks []unsafe.Pointer
	texts  map[string]C.invoicing_Text // Each name is copied once, however many records have it.
	fault  *fault.Fault                // The first argument that was out of range.
}

func beginCall() *call {
	// The reason why a call stopped is kept for each thread.
	runtime.LockOSThread()
	c := &call{texts: map[string]C.invoicing_Text{}}
	c.heap = &allocate[C.invoicing_Heap](c, 1)[0]
	return c
}

func (c *call) end() {
	C.invoicing_free_heap(c.heap)
	for _, block := range c.blocks {
		C.free(block)
	}
	runtime.UnlockOSThread()
}

// allocate returns zeroed C memory, which lasts until the call ends.
func allocate[T any](c *call, count int) []T {
	if count == 0 {
		return nil
	}
	var item T
	block := C.calloc(C.size_t(count), C.size_t(unsafe.Sizeof(item)))
	if block == nil {
		panic("invoicing: out of memory")
	}
	c.blocks = append(c.blocks, block)
	return unsafe.Slice((*T)(block), count)
}

func invalid(f *fault.Fault) error { return &Error{ErrInvalid, f.Error()} }

func aborted() error { return &Error{ErrAborted, C.GoString(C.invoicing_stopped())} }

var problemCodes = map[C.uint8_t]Code{
	C.invoicing_Problem_end_of_calendar:       ErrEndOfCalendar,
	C.invoicing_Problem_too_large:             ErrTooLarge,
	C.invoicing_Problem_unknown_plan:          ErrUnknownPlan,
	C.invoicing_Problem_repeated_plan:         ErrRepeatedPlan,
	C.invoicing_Problem_repeated_meter:        ErrRepeatedMeter,
	C.invoicing_Problem_bad_tiers:             ErrBadTiers,
	C.invoicing_Problem_repeated_price_change: ErrRepeatedPriceChange,
	C.invoicing_Problem_change_outside_month:  ErrChangeOutsideMonth,
	C.invoicing_Problem_usage_outside_month:   ErrUsageOutsideMonth,
	C.invoicing_Problem_unknown_meter:         ErrUnknownMeter,
	C.invoicing_Problem_backward_outage:       ErrBackwardOutage,
	C.invoicing_Problem_wrong_month:           ErrWrongMonth,
	C.invoicing_Problem_wrong_terms:           ErrWrongTerms,
	C.invoicing_Problem_bad_renewal:           ErrBadRenewal,
}

func (c *call) refusal(problem *C.invoicing_Problem) error {
	var message C.invoicing_Text
	if C.invoicing_try_explain(c.heap, problem, &message) != C.invoicing_RETURNED {
		return aborted()
	}
	return &Error{problemCodes[problem.kind], textFromC(message)}
}
