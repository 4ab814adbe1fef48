package invoicing

import "time"

// Date is a calendar day, counted from 1970-01-01. Its text form is YYYY-MM-DD.
type Date int64

const secondsPerDay = 24 * 60 * 60

// DateOf returns the day on which t falls in t's own location, so convert t to the time zone that
// you bill in first.
func DateOf(t time.Time) Date {
	year, month, day := t.Date()
	return Date(time.Date(year, month, day, 0, 0, 0, 0, time.UTC).Unix() / secondsPerDay)
}

// ParseDate reads a date such as 2027-01-31.
func ParseDate(text string) (Date, error) {
	t, err := time.Parse(time.DateOnly, text)
	if err != nil {
		return 0, err
	}
	return DateOf(t), nil
}

func (d Date) String() string {
	return time.Unix(int64(d)*secondsPerDay, 0).UTC().Format(time.DateOnly)
}

func (d Date) MarshalText() ([]byte, error) { return []byte(d.String()), nil }

func (d *Date) UnmarshalText(text []byte) (err error) {
	*d, err = ParseDate(string(text))
	return err
}

// Period is the days from First to Last, including both.
type Period struct {
	First Date `json:"first"`
	Last  Date `json:"last"`
}

// BillingMonth is the billing month that starts in Year and Month. It starts on BillingDay, which
// is from 1 to 31, or on the last day of a month that's too short.
type BillingMonth struct {
	Year       int        `json:"year"`
	Month      time.Month `json:"month"`
	BillingDay int        `json:"billing_day"`
}
