package invoicing

import (
	"errors"
	"testing"
	"time"
)

func date(text string) Date {
	day, err := ParseDate(text)
	if err != nil {
		panic(err)
	}
	return day
}

func TestShortMonthStartsOnItsLastDay(t *testing.T) {
	got, err := BillingMonth{2027, time.February, 31}.Period()
	if want := (Period{date("2027-02-28"), date("2027-03-30")}); err != nil || got != want {
		t.Errorf("got %v, %v; want %v", got, err, want)
	}
}

func TestBadMonthsAreRefused(t *testing.T) {
	for month, want := range map[BillingMonth]Code{
		{}:            ErrInvalid,
		{2027, 13, 1}: ErrInvalid,
		{2027, 1, 32}: ErrInvalid,
		{9999, 12, 1}: ErrEndOfCalendar,
	} {
		if _, err := month.Period(); !errors.Is(err, want) {
			t.Errorf("%v: got %v; want %v", month, err, want)
		}
	}
}

func TestDateOfUsesTheTimesOwnZone(t *testing.T) {
	evening := time.Date(2027, 1, 31, 23, 0, 0, 0, time.FixedZone("west", -8*60*60))
	if got := DateOf(evening).String(); got != "2027-01-31" {
		t.Errorf("got %v", got)
	}
	if got := DateOf(evening.UTC()).String(); got != "2027-02-01" {
		t.Errorf("in UTC, got %v", got)
	}
}

func TestImpossibleDateIsRefused(t *testing.T) {
	if day, err := ParseDate("2027-02-29"); err == nil {
		t.Errorf("got %v", day)
	}
}
