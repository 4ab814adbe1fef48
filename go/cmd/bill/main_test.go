package main

import (
	_ "embed"
	"fmt"
	"strings"
	"testing"
)

//go:embed testdata/issued_renewed.json
var issuedRenewed string

//go:embed testdata/issued_paused.json
var issuedPaused string

func TestPrintsTheInvoice(t *testing.T) {
	if got, err := run(january, false); err != nil || got != januaryInvoice {
		t.Errorf("got %v\n%s", err, got)
	}
}

// Team's allowance is 54,839 calls, so this leaves none of it for the excess on basic.
func TestPrintsEachTier(t *testing.T) {
	got, err := run(strings.Replace(january, "42000", "54839", 1), false)
	want := "" +
		"2027-01-01 to 2027-01-10  included  basic  3226 calls                         0.00\n" +
		"2027-01-01 to 2027-01-10  usage     basic  5000 calls at 2.00 per 1000       10.00\n" +
		"2027-01-01 to 2027-01-10  usage     basic  2274 calls at 1.50 per 1000        3.41\n" +
		"2027-01-11 to 2027-01-31  included  team   54839 calls                        0.00\n"
	if err != nil || !strings.Contains(got, want) {
		t.Errorf("got %v\n%s", err, got)
	}
}

func TestJSONIsNextMonthsPreviousInvoice(t *testing.T) {
	previous, err := run(january, true)
	if err != nil {
		t.Fatal(err)
	}
	got, err := run(fmt.Sprintf(`{
		"plans": [{"name": "basic", "base_fee": 2000, "user_fee": 500}],
		"month": {"year": 2027, "month": 2, "billing_day": 1},
		"terms": {"plan": "basic", "users": 5},
		"changes": [{"day": "2027-02-27", "action": "pause"}],
		"previous": %s}`, previous), false)
	want := "" +
		"2027-02-28 to 2027-02-28  credit  basic  5 users, 1/28 of 45.00       -1.60\n" +
		"2027-02-28 to 2027-02-28  paused  basic  1 day                         0.00\n" +
		"total                                                                 -1.60\n"
	if err != nil || got != want {
		t.Errorf("got %v\n%s", err, got)
	}
}

// These invoices were issued when the day of a pause was free, and runs didn't share allowances.
func TestInvoicesFromEarlierRulesAreAccepted(t *testing.T) {
	for _, test := range []struct {
		previous string
		paused   bool
		total    string
	}{{issuedRenewed, false, `"total":4500,`}, {issuedPaused, true, `"total":9000,`}} {
		got, err := run(fmt.Sprintf(`{
			"plans": [{"name": "basic", "base_fee": 2000, "user_fee": 500}],
			"month": {"year": 2027, "month": 2, "billing_day": 1},
			"terms": {"plan": "basic", "users": 5, "paused": %t},
			"changes": [{"day": "2027-02-01", "action": "resume"}],
			"previous": %s}`, test.paused, test.previous), true)
		if err != nil || !strings.Contains(got, test.total) {
			t.Errorf("got %v; want %s\n%s", err, test.total, got)
		}
	}
}

const returning = `{
	"plans": [{"name": "team", "base_fee": 6000, "user_fee": 800}, {"name": "free", "base_fee": 0, "user_fee": 0}],
	"month": {"year": 2027, "month": 1, "billing_day": 1},
	"terms": {"plan": "team", "users": 5, "paused": true, "discount": {"name": "back", "amount": 3000, "months": 1}},
	"changes": [
		{"day": "2027-01-10", "action": "resume"},
		{"day": "2027-01-11", "action": "set_discount", "discount": {"name": "welcome", "percent": 50, "months": 2}}
	]}`

func TestPrintsEachLinesDiscount(t *testing.T) {
	want := "" +
		"2027-01-01 to 2027-01-09  paused   team  9 days                                            0.00\n" +
		"2027-01-10 to 2027-01-31  fee      team  5 users, 22/31 of 70.00 (100.00 less back)       49.67\n" +
		"2027-02-01 to 2027-02-28  renewal  team  5 users, in advance (100.00 less welcome)        50.00\n" +
		"total                                                                                     99.67\n"
	if got, err := run(returning, false); err != nil || got != want {
		t.Errorf("got %v\n%s", err, got)
	}
}

func TestJSONShowsDiscountsOnlyWhereThereAreAny(t *testing.T) {
	got, err := run(strings.Replace(returning, `"plan": "team"`, `"plan": "free"`, 1), true)
	for _, want := range []string{
		`"amount":0,"discount":"back","list_fee":0}`,
		`"paused":false,"discount":{"name":"welcome","months":2,"percent":50}}`,
	} {
		if err != nil || !strings.Contains(got, want) {
			t.Errorf("got %v; want %s\n%s", err, want, got)
		}
	}
	if got, err := run(january, true); err != nil || strings.Contains(got, "discount") || strings.Contains(got, "list_fee") {
		t.Errorf("with no discount: got %v\n%s", err, got)
	}
}

func TestPrintsAnOutageAsItDoesAFee(t *testing.T) {
	got, err := run(withOutage(`{"first": "2027-01-09", "last": "2027-01-11"}`), false)
	want := "" +
		"2027-01-26 to 2027-01-31  fee       team   5 users, 6/31 of 100.00       19.35\n" +
		"2027-01-09 to 2027-01-10  outage    basic  2 users, 2/31 of 30.00        -1.93\n" +
		"2027-01-11 to 2027-01-11  outage    team   2 users, 1/31 of 76.00        -2.45\n" +
		"2027-01-01 to 2027-01-10  included  basic  10500 calls                    0.00\n"
	if err != nil || !strings.Contains(got, want) || !strings.HasSuffix(got, " 72.03\n") {
		t.Errorf("got %v\n%s", err, got)
	}
}

func TestAnInvoiceWithAnOutageIsNextMonthsPrevious(t *testing.T) {
	outage := `{"first": "2027-01-31", "last": "2027-02-02"}`
	previous, err := run(withOutage(outage), true)
	if err != nil || !strings.Contains(previous, `"kind":"outage"`) {
		t.Fatalf("got %v\n%s", err, previous)
	}
	got, err := run(fmt.Sprintf(`{
		"plans": [{"name": "basic", "base_fee": 2000, "user_fee": 500}],
		"month": {"year": 2027, "month": 2, "billing_day": 1},
		"terms": {"plan": "basic", "users": 5},
		"outages": [%s],
		"previous": %s}`, outage, previous), false)
	want := "" +
		"2027-02-01 to 2027-02-02  outage   basic  5 users, 2/28 of 45.00       -3.21\n" +
		"2027-03-01 to 2027-03-31  renewal  basic  5 users, in advance          45.00\n" +
		"total                                                                  41.79\n"
	if err != nil || got != want {
		t.Errorf("got %v\n%s", err, got)
	}
}

func TestBadRequestsPrintNothing(t *testing.T) {
	for want, request := range map[string]string{
		"EOF":                     "",
		"there's more after it":   january + january,
		`unknown field "prevous"`: strings.Replace(january, "previous", "prevous", 1),
		"day out of range":        strings.Replace(january, "2027-01-18", "2027-01-32", 1),
		"outages[0] ends before":  withOutage(`{"first": "2027-03-12", "last": "2027-03-10"}`),
		"usage[2] is dated":       strings.Replace(january, "2027-01-18", "2027-02-01", 1),
	} {
		if got, err := run(request, false); got != "" || err == nil || !strings.Contains(err.Error(), want) {
			t.Errorf("got %q, %v; want an error with %q", got, err, want)
		}
	}
}
