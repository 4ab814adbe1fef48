package main

import (
	"encoding/json"
	"fmt"
	"maps"
	"strings"
	"testing"

	"invoicing"
)

func TestAMissingNumberIsRefusedByName(t *testing.T) {
	for _, test := range []struct{ request, reason string }{
		{teamWith(`"price_changes": [{"day": "2027-02-01", "plan": {"name": "team", "base_fee": 9000}}]`),
			"price_changes[0].plan has no user_fee"},
		{teamWith(`"price_changes": [{"day": "2027-02-01"}]`), "price_changes[0].plan has no base_fee"},
		{teamWith(`"changes": [{"day": "2027-01-02", "action": "set_users"}]`), "changes[0] has no users"},
		{teamWith(`"changes": [{"day": "2027-01-02", "action": "set_users", "users": null}]`), "changes[0] has no users"},
		{teamWith(`"Changeſ": [{"day": "2027-01-02", "ACTION": "set\u005fusers"}]`), "changes[0] has no users"},
		{teamWith(`"usage": [{"day": "2027-01-02", "meter": "calls"}]`), "usage[0] has no quantity"},
		{strings.Replace(teamOfFive, `"plans": [`, `"plans": [null, `, 1), "plans[0] has no base_fee"},
		{teamWithout(`"included": 100000, `), "plans[0].meters[0] has no included"},
		{teamWithout(`, "rate": {"price": 100, "per": 1000}`), "plans[0].meters[0].tiers[0] has no rate.price"},
		{teamWithout(`"terms": {"plan": "team", "users": 5},`), "terms has no users"},
		{teamWithout(`, "amount": 10000`), "previous.lines[0] has no amount"},
	} {
		expectUnread(t, test.request, test.reason)
	}
}

func TestTheFirstMissingValueIsNamed(t *testing.T) {
	// Each null is filled in once it has been named. Two keys are in capitals, to tell them from others.
	request := `{
		"previous": {"lines": [{"kind": "fee"}, {"kind": "renewal", "amount": null}]},
		"outages": [{"last": null, "first": null}],
		"usage": [{"quantity": null}],
		"changes": [{"action": "pause"}, {"action": "set_users", "USERS": null}],
		"terms": {"users": null},
		"month": {"year": null},
		"price_changes": [{"plan": {"user_fee": 0, "BASE_FEE": null}, "day": null}],
		"plans": [{"meters": [{"tiers": [{"rate": {"price": null}, "above": null}], "included": null}],
			"user_fee": null, "base_fee": null}]}`
	const day = `"2027-01-01"`
	for _, step := range []struct{ reason, key, value string }{
		{"plans[0] has no base_fee", "base_fee", "0"},
		{"plans[0] has no user_fee", "user_fee", "0"},
		{"plans[0].meters[0] has no included", "included", "0"},
		{"plans[0].meters[0].tiers[0] has no above", "above", "0"},
		{"plans[0].meters[0].tiers[0] has no rate.price", "price", "0"},
		{"price_changes[0] has no day", "day", day},
		{"price_changes[0].plan has no base_fee", "BASE_FEE", "0"},
		{"month has no year", "year", "0"},
		{"terms has no users", "users", "0"},
		{"changes[1] has no users", "USERS", "0"},
		{"usage[0] has no quantity", "quantity", "0"},
		{"outages[0] has no first day", "first", day},
		{"outages[0] has no last day", "last", day},
		{"previous.lines[1] has no amount", "amount", "0"},
	} {
		expectUnread(t, request, step.reason)
		request = strings.Replace(request, `"`+step.key+`": null`, `"`+step.key+`": `+step.value, 1)
	}
}

func TestAZeroThatsWrittenOutIsAccepted(t *testing.T) {
	for _, key := range []string{"users", "USERS"} {
		got, err := run(teamWith(`"changes": [{"day": "2027-01-02", "action": "set_users", "`+key+`": 0}]`), true)
		if err != nil || !strings.Contains(got, `"total":6000,`) {
			t.Errorf("%s: got %v\n%s", key, err, got)
		}
	}
}

func TestAPriceChangeNeedsItsDay(t *testing.T) {
	with := func(day string) string {
		change := `"price_changes": [{` + day + `"plan": {"name": "team", "base_fee": 9000, "user_fee": 0, "meters": [
			{"name": "calls", "included": 100000, "tiers": [{"above": 0, "rate": {"price": 0, "per": 1}}]}]}}], `
		return strings.Replace(january, `"month":`, change+`"month":`, 1)
	}
	if got, err := run(with(`"day": "2027-01-02", `), false); err != nil || got != januaryInvoice {
		t.Errorf("a later day: got %v\n%s", err, got)
	}
	if got, err := run(with(`"day": "1970-01-02", `), false); err != nil || !strings.Contains(got, "4/31 of 90.00") {
		t.Errorf("day 1: got %v\n%s", err, got)
	}
	const invalid = "invalid request: price_changes[0].day is missing, or is 1970-01-01"
	expectRefused(t, with(`"day": "1970-01-01", `), invalid)
	for _, day := range []string{"", `"day": null, `} {
		expectUnread(t, with(day), "price_changes[0] has no day")
	}
}

func TestAnOutageNeedsBothItsDays(t *testing.T) {
	const dayZero = `{"first": "1970-01-01", "last": "1970-01-01"}`
	const invalid = "invalid request: outages[0].first is missing, or is 1970-01-01"
	expectRefused(t, withOutage(dayZero), invalid)
	const dayOne = `{"first": "1970-01-02", "last": "1970-01-02"}`
	if got, err := run(withOutage(dayOne), false); err != nil || got != januaryInvoice {
		t.Errorf("day 1: got %v\n%s", err, got)
	}
	for outage, missing := range map[string]string{
		`{"last": "2027-01-12"}`:                "first",
		`{"first": null, "last": "2027-01-12"}`: "first",
		`{"first": "2027-01-10"}`:               "last",
		`{"first": "1969-12-31", "last": null}`: "last",
		`{}`:                                    "first",
		`null`:                                  "first",
	} {
		expectUnread(t, withOutage(dayOne+", "+outage), "outages[1] has no "+missing+" day")
	}
}

func toJSON(t *testing.T, value any) string {
	t.Helper()
	text, err := json.Marshal(value)
	if err != nil {
		t.Fatal(err)
	}
	return string(text) + "\n"
}

func mustBuild(t *testing.T, request invoicing.Request) *invoicing.Invoice {
	t.Helper()
	invoice, err := invoicing.Build(request)
	if err != nil {
		t.Fatal(err)
	}
	return invoice
}

// fullRequest has every list and every action. Each number that may be 0 is a multiple of n.
func fullRequest(t *testing.T, n int64) invoicing.Request {
	price := invoicing.Cents(1000 * n)
	plan := invoicing.Plan{Name: "team", BaseFee: price, UserFee: price, Meters: []invoicing.Meter{
		{Name: "calls", Included: n, Tiers: []invoicing.Tier{{Rate: invoicing.Rate{Price: price, Per: 1}}}},
	}}
	request := invoicing.Request{
		Plans: []invoicing.Plan{plan, {Name: "free"}},
		Month: invoicing.BillingMonth{Year: 2026, Month: 12, BillingDay: 1},
		Terms: invoicing.Terms{Plan: "team", Users: n, Discount: &invoicing.Discount{Name: "a", Months: 3, Percent: 10}},
	}
	request.Previous = mustBuild(t, request)
	request.Month, request.Terms = request.Previous.NextMonth, request.Previous.NextTerms

	day := request.Previous.Lines[1].Period.First
	request.PriceChanges = []invoicing.PriceChange{{Day: day, Plan: plan}}
	request.Usage = []invoicing.Usage{{Day: day, Meter: "calls", Quantity: 2 * n}}
	request.Outages = []invoicing.Outage{{First: day, Last: day}}
	request.Changes = []invoicing.Change{
		{Day: day, Action: invoicing.SetUsers, Users: 2 * n},
		{Day: day, Action: invoicing.SwitchPlan, Plan: "free"},
		{Day: day, Action: invoicing.Pause},
		{Day: day, Action: invoicing.Resume},
		{Day: day, Action: invoicing.Cancel},
		{Day: day, Action: invoicing.Uncancel},
		{Day: day, Action: invoicing.EndDiscount},
		{Day: day, Action: invoicing.SetDiscount, Discount: &invoicing.Discount{Name: "b", Months: 1, Amount: 5}},
	}
	return request
}

func TestARequestThatGoWritesOutGetsTheSameInvoice(t *testing.T) {
	for n := range int64(2) {
		request := fullRequest(t, n)
		if got, err := run(toJSON(t, request), true); err != nil || got != toJSON(t, mustBuild(t, request)) {
			t.Errorf("with %d: got %v\n%s", n, err, got)
		}
	}
}

// eachNumber visits every number in decoded JSON, with the object that holds it.
func eachNumber(value any, path string, visit func(path string, object map[string]any, key string)) {
	switch value := value.(type) {
	case []any:
		for i, item := range value {
			eachNumber(item, fmt.Sprintf("%s[%d]", path, i), visit)
		}
	case map[string]any:
		for key, member := range maps.Clone(value) {
			if _, ok := member.(float64); ok {
				visit(path+"."+key, value, key)
			}
			eachNumber(member, path+"."+key, visit)
		}
	}
}

func TestNoMissingNumberIsBilledAsAnother(t *testing.T) {
	full := fullRequest(t, 5)
	invoice := toJSON(t, mustBuild(t, full))
	var request any
	if err := json.Unmarshal([]byte(toJSON(t, full)), &request); err != nil {
		t.Fatal(err)
	}
	eachNumber(request, "request", func(path string, object map[string]any, key string) {
		given := object[key]
		object[key] = nil
		null := toJSON(t, request)
		delete(object, key)
		leftOut := toJSON(t, request)
		object[key] = given

		for _, text := range []string{null, leftOut} {
			got, err := run(text, true)
			var ok bool
			switch {
			case key == "users" && object["action"] != nil && object["action"] != "set_users":
				ok = got == invoice
			case strings.HasPrefix(path, "request.previous."): // Not all of it is read.
				ok = got == invoice || got == "" && err != nil
			default:
				ok = got == "" && err != nil && strings.Contains(err.Error(), key)
			}
			if !ok {
				t.Errorf("with no %s: got %v\n%s", path, err, got)
			}
		}
	})
}
