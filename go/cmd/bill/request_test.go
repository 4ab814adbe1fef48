package main

import (
	"strings"
	"testing"
)

// A customer with five users on team, whose January was charged in advance.
const teamOfFive = `{
	"plans": [{"name": "team", "base_fee": 6000, "user_fee": 800, "meters": [
		{"name": "calls", "included": 100000, "tiers": [{"above": 0, "rate": {"price": 100, "per": 1000}}]}]}],
	"month": {"year": 2027, "month": 1, "billing_day": 1},
	"terms": {"plan": "team", "users": 5},
	"previous": {
		"lines": [{"kind": "renewal", "period": {"first": "2027-01-01", "last": "2027-01-31"},
			"plan": "team", "users": 5, "quantity": 31, "rate": {"price": 10000, "per": 31}, "amount": 10000}],
		"total": 10000,
		"next_month": {"year": 2027, "month": 1, "billing_day": 1},
		"next_terms": {"plan": "team", "users": 5}}}`

func teamWith(member string) string { return "{" + member + "," + teamOfFive[1:] }

func teamWithout(text string) string { return strings.Replace(teamOfFive, text, "", 1) }

func expectUnread(t *testing.T, request, reason string) {
	t.Helper()
	if got, err := run(request, false); got != "" || err == nil || err.Error() != "reading the request: "+reason {
		t.Errorf("got %v; want %s\n%s", err, reason, got)
	}
}

func TestAMissingNumberIsRefusedByName(t *testing.T) {
	for _, test := range []struct{ request, reason string }{
		{teamWith(`"price_changes": [{"day": "2027-02-01", "plan": {"name": "team", "base_fee": 9000}}]`),
			"price_changes[0].plan has no user_fee"},
		{teamWith(`"price_changes": [{"day": "2027-02-01"}]`), "price_changes[0].plan has no base_fee"},
		{teamWith(`"changes": [{"day": "2027-01-02", "action": "set_users"}]`), "changes[0] has no users"},
		{teamWith(`"changes": [{"day": "2027-01-02", "action": "set_users", "users": null}]`), "changes[0] has no users"},
		{teamWith(`"Changeſ": [{"day": "2027-01-02", "ACTION": "set\u005fusers"}]`), "changes[0] has no users"},
		{teamWith(`"usage": [{"day": "2027-01-02", "meter": "calls"}]`), "usage[0] has no quantity"},
		{strings.Replace(teamOfFive, `"plans": [`, `"plans": [null, `, 1), "plans[0] has no base_fee"},
		{teamWithout(`"included": 100000, `), "plans[0].meters[0] has no included"},
		{teamWithout(`, "rate": {"price": 100, "per": 1000}`), "plans[0].meters[0].tiers[0] has no rate.price"},
		{teamWithout(`"terms": {"plan": "team", "users": 5},`), "terms has no users"},
		{teamWithout(`, "amount": 10000`), "previous.lines[0] has no amount"},
	} {
		expectUnread(t, test.request, test.reason)
	}
}

func TestAZeroThatsWrittenOutIsAccepted(t *testing.T) {
	for _, key := range []string{"users", "USERS"} {
		got, err := run(teamWith(`"changes": [{"day": "2027-01-02", "action": "set_users", "`+key+`": 0}]`), true)
		if err != nil || !strings.Contains(got, `"total":6000,`) {
			t.Errorf("%s: got %v\n%s", key, err, got)
		}
	}
}
