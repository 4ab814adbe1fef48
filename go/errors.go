package invoicing

// Code is a reason for refusing a request. Test for one with errors.Is.
type Code string

func (c Code) Error() string { return string(c) }

const (
	// ErrInvalid is a value that's out of range, such as a negative price or an outage with no first
	// day, or text that isn't UTF-8.
	ErrInvalid Code = "invalid request"
	// ErrAborted means that the library ran out of memory, or has a bug.
	ErrAborted Code = "aborted"

	ErrEndOfCalendar       Code = "end of calendar"
	ErrTooLarge            Code = "too large"
	ErrUnknownPlan         Code = "unknown plan"
	ErrRepeatedPlan        Code = "repeated plan"
	ErrRepeatedMeter       Code = "repeated meter"
	ErrBadTiers            Code = "bad tiers"
	ErrRepeatedPriceChange Code = "repeated price change"
	ErrChangeOutsideMonth  Code = "change outside month"
	ErrUsageOutsideMonth   Code = "usage outside month"
	ErrUnknownMeter        Code = "unknown meter"
	ErrBackwardOutage      Code = "backward outage"
	ErrWrongMonth          Code = "wrong month"
	ErrWrongTerms          Code = "wrong terms"
	ErrBadRenewal          Code = "bad renewal"
)

// Error says why a call was refused.
type Error struct {
	Code    Code
	Message string
}

func (e *Error) Error() string { return string(e.Code) + ": " + e.Message }

func (e *Error) Unwrap() error { return e.Code }
