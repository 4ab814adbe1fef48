package main

import (
	_ "embed"
	"strings"
	"testing"
)

//go:embed testdata/january.json
var january string

//go:embed testdata/january.txt
var januaryInvoice string

func withOutage(outage string) string {
	return strings.Replace(january, `"previous":`, `"outages": [`+outage+`], "previous":`, 1)
}

// A customer with five users on team, whose January was charged in advance.
const teamOfFive = `{
	"plans": [{"name": "team", "base_fee": 6000, "user_fee": 800, "meters": [
		{"name": "calls", "included": 100000, "tiers": [{"above": 0, "rate": {"price": 100, "per": 1000}}]}]}],
	"month": {"year": 2027, "month": 1, "billing_day": 1},
	"terms": {"plan": "team", "users": 5},
	"previous": {
		"lines": [{"kind": "renewal", "period": {"first": "2027-01-01", "last": "2027-01-31"},
			"plan": "team", "users": 5, "quantity": 31, "rate": {"price": 10000, "per": 31}, "amount": 10000}],
		"total": 10000,
		"next_month": {"year": 2027, "month": 1, "billing_day": 1},
		"next_terms": {"plan": "team", "users": 5}}}`

func teamWith(member string) string { return "{" + member + "," + teamOfFive[1:] }

func teamWithout(text string) string { return strings.Replace(teamOfFive, text, "", 1) }

func run(request string, asJSON bool) (string, error) {
	var out strings.Builder
	err := bill(strings.NewReader(request), &out, asJSON)
	return out.String(), err
}

// expectRefused checks that a request prints nothing, and fails with exactly this message.
func expectRefused(t *testing.T, request, message string) {
	t.Helper()
	if got, err := run(request, false); got != "" || err == nil || err.Error() != message {
		t.Errorf("got %v; want %s\n%s\nfor %s", err, message, got, request)
	}
}

// expectUnread is for a request that's refused before it reaches the library.
func expectUnread(t *testing.T, request, reason string) {
	t.Helper()
	expectRefused(t, request, "reading the request: "+reason)
}
