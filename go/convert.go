package invoicing

// #include "native/invoicing.h"
import "C"

import (
	"fmt"
	"strings"
	"unsafe"
)

// This file copies values to and from the library's C types, and has no billing rules. The library
// checks each value's range too, but it can't say which value was wrong.

func (c *call) reject(format string, args ...any) {
	if c.invalid == nil {
		c.invalid = &Error{ErrInvalid, fmt.Sprintf(format, args...)}
	}
}

func (c *call) between(field string, value, low, high int64) C.int64_t {
	if value < low || value > high {
		c.reject("%s is %d, and must be from %d to %d", field, value, low, high)
	}
	return C.int64_t(value)
}

func (c *call) month(m BillingMonth) C.invoicing_BillingMonth {
	return C.invoicing_BillingMonth{
		year:        c.between("year", int64(m.Year), 0, 9999),
		month:       c.between("month", int64(m.Month), 1, 12),
		billing_day: c.between("billing_day", int64(m.BillingDay), 1, 31),
	}
}

func textFromC(text C.invoicing_Text) string {
	return strings.Clone(unsafe.String((*byte)(unsafe.Pointer(text.data)), text.size))
}

func periodFromC(p C.invoicing_Period) Period { return Period{Date(p.first), Date(p.last)} }
