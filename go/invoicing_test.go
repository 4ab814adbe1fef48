package invoicing

import (
	"errors"
	"fmt"
	"math"
	"reflect"
	"sync"
	"testing"
	"time"
)

func jan(day int) Date { return date("2027-01-01") + Date(day-1) }

// renewed returns a January that opens on these terms, which December's invoice charged in advance.
func renewed(t *testing.T, terms Terms, plans ...Plan) Request {
	t.Helper()
	december := mustBuild(t, Request{Plans: plans, Month: BillingMonth{2026, time.December, 1}, Terms: terms})
	return Request{Plans: plans, Month: december.NextMonth, Terms: terms, Previous: december}
}

// basicPair paid 37.20 for January.
func basicPair(t *testing.T) Request {
	return renewed(t, Terms{Plan: "basic", Users: 2},
		Plan{"basic", 3100, 310, []Meter{{"calls", 3100, []Tier{{0, Rate{5, 1}}, {1000, Rate{20, 10}}}}}},
		Plan{"équipe", 6200, 620, []Meter{{"calls", 31000, []Tier{{0, Rate{1, 1}}}}}})
}

// teamOfFive paid 100.00 for January.
func teamOfFive(t *testing.T) Request {
	return renewed(t, Terms{Plan: "team", Users: 5},
		Plan{"team", 6000, 800, []Meter{{"calls", 100_000, []Tier{{0, Rate{100, 1000}}}}}})
}

func mustBuild(t *testing.T, request Request) *Invoice {
	t.Helper()
	invoice, err := Build(request)
	if err != nil {
		t.Fatal(err)
	}
	return invoice
}

func TestEveryKindOfLine(t *testing.T) {
	request := basicPair(t)
	request.Changes = []Change{
		{Day: jan(11), Action: SwitchPlan, Plan: "équipe"},
		{Day: jan(11), Action: SetUsers, Users: 3},
		{Day: jan(20), Action: Pause},
		{Day: jan(26), Action: Resume},
		{Day: jan(28), Action: SwitchPlan, Plan: "basic"},
	}
	request.Usage = []Usage{{jan(10), "calls", 2600}, {jan(11), "calls", 15500}}
	request.Outages = []Outage{{jan(19), jan(22)}}

	want := &Invoice{
		Lines: []Line{
			{KindCredit, Period{jan(11), jan(31)}, "basic", 2, "", 21, Rate{3720, 31}, -2520, "", nil},
			{KindFee, Period{jan(11), jan(20)}, "équipe", 3, "", 10, Rate{8060, 31}, 2600, "", nil},
			{KindPaused, Period{jan(21), jan(25)}, "équipe", 3, "", 5, Rate{0, 1}, 0, "", nil},
			{KindFee, Period{jan(26), jan(31)}, "équipe", 3, "", 6, Rate{8060, 31}, 1560, "", nil},
			{KindOutage, Period{jan(19), jan(20)}, "équipe", 3, "", 2, Rate{8060, 31}, -520, "", nil},
			{KindIncluded, Period{jan(1), jan(10)}, "basic", 0, "calls", 1500, Rate{0, 1}, 0, "", nil},
			{KindUsage, Period{jan(1), jan(10)}, "basic", 0, "calls", 1000, Rate{5, 1}, 5000, "", nil},
			{KindUsage, Period{jan(1), jan(10)}, "basic", 0, "calls", 100, Rate{20, 10}, 200, "", nil},
			{KindIncluded, Period{jan(11), jan(31)}, "équipe", 0, "calls", 15500, Rate{0, 1}, 0, "", nil},
			{KindRenewal, Period{date("2027-02-01"), date("2027-02-28")}, "basic", 3, "", 28, Rate{4030, 28}, 4030, "", nil},
		},
		Total:     10350,
		NextMonth: BillingMonth{2027, time.February, 1},
		NextTerms: Terms{Plan: "basic", Users: 3},
	}
	if got := mustBuild(t, request); !reflect.DeepEqual(got, want) {
		t.Errorf("got  %v\nwant %v", got, want)
	}
}

// The proofs stop at the C boundary, so this sends each number past 32 bits, both ways.
func TestLargeNumbersAreAcceptedAndKept(t *testing.T) {
	const n = 1 << 33
	tiers := []Tier{{0, Rate{3 * n, n}}, {n, Rate{2, 1}}}
	request := renewed(t, Terms{Plan: "seats", Users: n},
		Plan{"seats", 0, 31, []Meter{{"bytes", n, tiers}}}, Plan{"site", 31 * n, 0, nil}, Plan{"dear", 0, n, nil})
	request.Changes = []Change{
		{Day: jan(31), Action: SetUsers, Users: 2 * n},
		{Day: jan(31), Action: SwitchPlan, Plan: "site"},
	}
	request.Usage = []Usage{{jan(1), "bytes", 3 * n}}

	month, lastDay := Period{jan(1), jan(31)}, Period{jan(31), jan(31)}
	want := &Invoice{
		Lines: []Line{
			{KindCredit, lastDay, "seats", n, "", 1, Rate{31 * n, 31}, -n, "", nil},
			{KindFee, lastDay, "seats", 2 * n, "", 1, Rate{62 * n, 31}, 2 * n, "", nil},
			{KindIncluded, month, "seats", 0, "bytes", n, Rate{0, 1}, 0, "", nil},
			{KindUsage, month, "seats", 0, "bytes", n, Rate{3 * n, n}, 3 * n, "", nil},
			{KindUsage, month, "seats", 0, "bytes", n, Rate{2, 1}, 2 * n, "", nil},
			{KindRenewal, Period{date("2027-02-01"), date("2027-02-28")}, "site", 2 * n, "", 28, Rate{31 * n, 28}, 31 * n, "", nil},
		},
		Total:     37 * n,
		NextMonth: BillingMonth{2027, time.February, 1},
		NextTerms: Terms{Plan: "site", Users: 2 * n},
	}
	if got := mustBuild(t, request); !reflect.DeepEqual(got, want) {
		t.Errorf("got  %v\nwant %v", got, want)
	}

	dear := mustBuild(t, Request{Plans: request.Plans, Month: request.Month, Terms: Terms{Plan: "dear", Users: 1}})
	if dear.Total != 2*n {
		t.Errorf("a large fee for each user: got %v", dear)
	}
}

func TestCancelledCustomerOwesNothingMore(t *testing.T) {
	request := basicPair(t)
	request.Changes = []Change{{Day: jan(5), Action: Cancel}}
	last := mustBuild(t, request)
	if len(last.Lines) != 0 || !last.NextTerms.Paused {
		t.Fatalf("got %v", last)
	}
	after := mustBuild(t, Request{Plans: request.Plans, Month: last.NextMonth, Terms: last.NextTerms, Previous: last})
	if after.Total != 0 {
		t.Errorf("the month after: got %v", after)
	}
}

func TestUncancelRenewsTheCustomer(t *testing.T) {
	request := basicPair(t)
	request.Changes = []Change{{Day: jan(5), Action: Cancel}, {Day: jan(6), Action: "uncancel"}}
	if got := mustBuild(t, request); got.Total != 3720 || got.NextTerms.Paused {
		t.Errorf("got %v", got)
	}

	request.Changes = append(request.Changes, Change{Day: jan(5), Action: Pause})
	if got := mustBuild(t, request); !got.NextTerms.Paused {
		t.Errorf("while paused: got %v", got)
	}
}

func TestAPriceChangeStartsWithTheNextMonth(t *testing.T) {
	request := basicPair(t)
	request.PriceChanges = []PriceChange{
		{lastDate, Plan{Name: "basic"}},
		{jan(2), Plan{"basic", 4000, 100, []Meter{{"calls", 10, []Tier{{0, Rate{7, 1}}}}}}},
	}
	request.Usage = []Usage{{jan(20), "calls", 3100}}
	previous := mustBuild(t, request)
	if previous.Total != 4200 {
		t.Errorf("January: got %v", previous)
	}

	request.Month, request.Previous = previous.NextMonth, previous
	request.Usage = []Usage{{date("2027-02-01"), "calls", 3100}}
	if got := mustBuild(t, request); got.Total != 4200+3090*7 {
		t.Errorf("February: got %v", got)
	}
}

func TestADiscountIsGivenKeptAndEnded(t *testing.T) {
	const n = 1 << 33
	for _, test := range []struct {
		given Discount
		rate  Cents
	}{{Discount{"fidélité", n, 25, 0}, 3 * n}, {Discount{"fidélité", n, 0, 3 * n}, n}} {
		request := basicPair(t)
		request.Plans[0] = Plan{Name: "basic", BaseFee: 4 * n}
		request.Changes = []Change{{Day: jan(15), Action: SetDiscount, Discount: &test.given}}
		previous := mustBuild(t, request)
		february, listFee := Period{jan(32), jan(59)}, Cents(4*n)
		want := []Line{{KindRenewal, february, "basic", 2, "", 28, Rate{test.rate, 28}, test.rate, "fidélité", &listFee}}
		if !reflect.DeepEqual(previous.Lines, want) || *previous.NextTerms.Discount != test.given {
			t.Errorf("given: got %v", previous)
		}

		request = Request{Plans: request.Plans, Month: previous.NextMonth, Terms: previous.NextTerms, Previous: previous}
		left := test.given
		left.Months--
		if got := mustBuild(t, request); got.Total != test.rate || *got.NextTerms.Discount != left {
			t.Errorf("kept: got %v", got)
		}

		request.Changes = []Change{{Day: jan(32), Action: EndDiscount}}
		if got := mustBuild(t, request); got.Total != listFee || got.NextTerms.Discount != nil {
			t.Errorf("ended: got %v", got)
		}
	}
}

func TestBadDiscountsAreRefusedWhereverTheyAre(t *testing.T) {
	for discount, message := range map[Discount]string{
		{"", 6, 33, 0}:        ".name is empty",
		{"\xff", 6, 33, 0}:    ".name isn't UTF-8",
		{"stay", 0, 33, 0}:    ".months is 0, and must be at least 1",
		{"stay", 6, 101, 0}:   ".percent is 101, and must be from 1 to 100",
		{"stay", 6, -1, 0}:    ".percent is -1, and must be from 1 to 100",
		{"stay", 6, 0, -1}:    ".amount is -1, and must be at least 1",
		{"stay", 6, 33, 3000}: " must have either a percent or an amount",
		{"stay", 6, 0, 0}:     " must have either a percent or an amount",
	} {
		for place, spoil := range map[string]func(r *Request){
			"terms":                   func(r *Request) { r.Terms.Discount, r.Previous = &discount, nil },
			"changes[0]":              func(r *Request) { r.Changes = []Change{{jan(20), SetDiscount, "", 0, &discount}} },
			"previous invoice: terms": func(r *Request) { r.Previous.NextTerms.Discount = &discount },
		} {
			request := basicPair(t)
			spoil(&request)
			want := "invalid request: " + place + ".discount" + message
			if invoice, err := Build(request); invoice != nil || err == nil || err.Error() != want {
				t.Errorf("got %v, %v; want %s", invoice, err, want)
			}
		}
	}
}

func TestRefusals(t *testing.T) {
	for _, test := range []struct {
		code    Code
		message string
		spoil   func(r *Request)
	}{
		{ErrEndOfCalendar, "the calendar ends with the year 9999",
			func(r *Request) { r.Month, r.Previous = BillingMonth{9999, 11, 1}, nil }},
		{ErrTooLarge, "an amount or a quantity doesn't fit in 64 bits",
			func(r *Request) { r.Usage = []Usage{{jan(1), "calls", math.MaxInt64}} }},
		{ErrUnknownPlan, "there's no plan 'basic'", func(r *Request) { r.Plans = nil }},
		{ErrUnknownPlan, "there's no plan ''",
			func(r *Request) { r.Changes = []Change{{Day: jan(1), Action: SwitchPlan}} }},
		{ErrRepeatedPlan, "plan 'basic' is listed twice", func(r *Request) { r.Plans[1].Name = "basic" }},
		{ErrRepeatedMeter, "plan 'basic' lists meter 'calls' twice",
			func(r *Request) { r.Plans[0].Meters = append(r.Plans[0].Meters, r.Plans[1].Meters...) }},
		{ErrBadTiers, "the tiers of 'calls' in plan 'basic' must start at 0 and rise",
			func(r *Request) { r.Plans[0].Meters[0].Tiers = nil }},
		{ErrUnknownPlan, "there's no plan 'gold'",
			func(r *Request) { r.PriceChanges = []PriceChange{{lastDate, Plan{Name: "gold"}}} }},
		{ErrRepeatedPriceChange, "price_changes[1] has the plan and day of an earlier one",
			func(r *Request) { r.PriceChanges = []PriceChange{{lastDate, r.Plans[0]}, {lastDate, r.Plans[0]}} }},
		{ErrChangeOutsideMonth, "changes[0] is dated outside the month",
			func(r *Request) { r.Changes = []Change{{Day: lastDate, Action: Pause}} }},
		{ErrUsageOutsideMonth, "usage[0] is dated outside the month",
			func(r *Request) { r.Usage = []Usage{{firstDate, "calls", 1}} }},
		{ErrUnknownMeter, "plan 'basic' has no price for meter 'mail'",
			func(r *Request) { r.Usage = []Usage{{jan(1), "mail", 1}} }},
		{ErrBackwardOutage, "outages[1] ends before it starts",
			func(r *Request) { r.Outages = []Outage{{firstDate, lastDate}, {lastDate, lastDate - 1}} }},
		{ErrWrongMonth, "the previous invoice isn't for the month before this one",
			func(r *Request) { r.Month.Month++ }},
		{ErrWrongTerms, "the month doesn't start with the terms that the previous invoice left",
			func(r *Request) { r.Terms.Users++ }},
		{ErrWrongTerms, "the month doesn't start with the terms that the previous invoice left",
			func(r *Request) { r.Terms.Discount = &Discount{"stay", 6, 33, 0} }},
		{ErrBadRenewal, "the previous invoice's lines for this month don't match its next terms",
			func(r *Request) { r.Previous.Lines = nil }},

		{ErrInvalid, "plans[0].meters[0].tiers[1].rate.per is 0, and must be at least 1",
			func(r *Request) { r.Plans[0].Meters[0].Tiers[1].Rate.Per = 0 }},
		{ErrInvalid, "plans[1].base_fee is -1, and must be at least 0", func(r *Request) { r.Plans[1].BaseFee = -1 }},
		{ErrInvalid, "price_changes[0].plan.user_fee is -1, and must be at least 0",
			func(r *Request) { r.PriceChanges = []PriceChange{{lastDate, Plan{Name: "basic", UserFee: -1}}} }},
		{ErrInvalid, "price_changes[0].day is 2932897, and must be from -719528 to 2932896",
			func(r *Request) { r.PriceChanges = []PriceChange{{lastDate + 1, r.Plans[0]}} }},
		{ErrInvalid, "terms.plan isn't UTF-8", func(r *Request) { r.Terms.Plan = "\xff" }},
		{ErrInvalid, "usage[1].quantity is -5, and must be at least 0",
			func(r *Request) { r.Usage = []Usage{{jan(1), "calls", 9}, {jan(1), "calls", -5}} }},
		{ErrInvalid, "usage[0].day is 2932897, and must be from -719528 to 2932896",
			func(r *Request) { r.Usage = []Usage{{lastDate + 1, "calls", 9}} }},
		{ErrInvalid, "outages[0].last is 2932897, and must be from -719528 to 2932896",
			func(r *Request) { r.Outages = []Outage{{jan(1), lastDate + 1}} }},
		{ErrInvalid, `changes[0].action "" is unknown`, func(r *Request) { r.Changes = []Change{{Day: jan(1)}} }},
		{ErrInvalid, "changes[0].users is only for set_users",
			func(r *Request) { r.Changes = []Change{{jan(1), SwitchPlan, "basic", 4, nil}} }},
		{ErrInvalid, "changes[0].plan is only for switch_plan",
			func(r *Request) { r.Changes = []Change{{jan(1), Resume, "basic", 0, nil}} }},
		{ErrInvalid, "changes[0].discount is only for set_discount",
			func(r *Request) { r.Changes = []Change{{jan(1), EndDiscount, "", 0, &Discount{"stay", 6, 33, 0}}} }},
		{ErrInvalid, "changes[0].discount is missing",
			func(r *Request) { r.Changes = []Change{{Day: jan(1), Action: SetDiscount}} }},
		{ErrInvalid, `previous invoice: lines[1].kind "tax" is unknown`,
			func(r *Request) { r.Previous.Lines[1].Kind = "tax" }},
		{ErrInvalid, "previous invoice: lines[0].period ends before it starts",
			func(r *Request) { r.Previous.Lines[0].Period.Last = 0 }},
	} {
		request := basicPair(t)
		test.spoil(&request)
		invoice, err := Build(request)
		if invoice != nil || !errors.Is(err, test.code) || err.Error() != fmt.Sprintf("%s: %s", test.code, test.message) {
			t.Errorf("got %v, %v; want %s: %s", invoice, err, test.code, test.message)
		}
	}
}

func TestAnOutageNeedsBothItsDays(t *testing.T) {
	request := teamOfFive(t)
	for _, outage := range []Outage{{Last: jan(12)}, {First: jan(10)}, {First: -1}, {}} {
		request.Outages = []Outage{outage}
		if invoice, err := Build(request); !errors.Is(err, ErrInvalid) {
			t.Errorf("%v: got %v, %v", outage, invoice, err)
		}
	}
	request.Outages = []Outage{{date("1969-12-31"), date("1970-01-02")}}
	if got := mustBuild(t, request); got.Total != 10000 {
		t.Errorf("across 1970-01-01: got %v", got)
	}
}

func TestAPriceChangeNeedsItsDay(t *testing.T) {
	request := teamOfFive(t)
	dearer := request.Plans[0]
	dearer.BaseFee = 9000
	for _, change := range []PriceChange{{Plan: dearer}, {date("1970-01-01"), dearer}} {
		request.PriceChanges = []PriceChange{change}
		if invoice, err := Build(request); !errors.Is(err, ErrInvalid) {
			t.Errorf("got %v, %v", invoice, err)
		}
	}
	for _, day := range []string{"1969-12-31", "1970-01-02"} {
		request.PriceChanges = []PriceChange{{date(day), dearer}}
		if got := mustBuild(t, request); got.Total != 13000 {
			t.Errorf("%s: got %v", day, got)
		}
	}
}

// eachDate visits every Date in a value, including those in fields that are added later.
func eachDate(value reflect.Value, path string, visit func(path string, day *Date)) {
	if day, ok := value.Addr().Interface().(*Date); ok {
		visit(path, day)
	}
	switch value.Kind() {
	case reflect.Struct:
		for i := range value.NumField() {
			eachDate(value.Field(i), path+"."+value.Type().Field(i).Name, visit)
		}
	case reflect.Slice:
		for i := range value.Len() {
			eachDate(value.Index(i), fmt.Sprintf("%s[%d]", path, i), visit)
		}
	case reflect.Pointer:
		if !value.IsNil() {
			eachDate(value.Elem(), path, visit)
		}
	}
}

func TestNoMissingDayIsBilled(t *testing.T) {
	request := teamOfFive(t)
	request.PriceChanges = []PriceChange{{jan(15), request.Plans[0]}}
	request.Changes = []Change{{Day: jan(20), Action: Pause}}
	request.Usage = []Usage{{jan(5), "calls", 1}}
	request.Outages = []Outage{{jan(10), jan(12)}}
	request.Previous.Lines = request.Previous.Lines[1:] // Nothing is billed by December's own fee.
	mustBuild(t, request)

	eachDate(reflect.ValueOf(&request).Elem(), "request", func(path string, day *Date) {
		given := *day
		*day = 0
		if invoice, err := Build(request); err == nil || errors.Is(err, ErrAborted) {
			t.Errorf("with no %s: got %v, %v", path, invoice, err)
		}
		*day = given
	})
}

func TestGoroutinesGetTheirOwnAnswers(t *testing.T) {
	shared := basicPair(t)
	var group sync.WaitGroup
	for worker := range int64(16) {
		group.Add(1)
		go func() {
			defer group.Done()
			good, bad := shared, shared
			good.Usage = []Usage{{jan(1), "calls", 3100 + worker}}
			bad.Usage = []Usage{{jan(1), fmt.Sprint(worker), 1}}
			refusal := fmt.Sprintf("unknown meter: plan 'basic' has no price for meter '%d'", worker)
			for range 500 {
				if invoice, err := Build(good); err != nil || invoice.Total != Cents(3720+5*worker) {
					t.Errorf("worker %d: got %v, %v", worker, invoice, err)
					return
				}
				if _, err := Build(bad); err == nil || err.Error() != refusal {
					t.Errorf("worker %d: got %v", worker, err)
					return
				}
			}
		}()
	}
	group.Wait()
}

func TestAMillionRecords(t *testing.T) {
	request := basicPair(t)
	for i := range 1_000_000 {
		request.Usage = append(request.Usage, Usage{jan(1 + i%31), "calls", 1})
	}
	for i := range 100_000 {
		request.Changes = append(request.Changes, Change{Day: jan(1 + i%31), Action: SwitchPlan, Plan: "basic"})
	}
	if got, want := mustBuild(t, request).Total, Cents(3720+1000*5+(1_000_000-4100)*2); got != want {
		t.Errorf("got %v; want %v", got, want)
	}
}

func TestManyPriceChangesToManyPlans(t *testing.T) {
	request := basicPair(t)
	for i := range 100_000 {
		plan := Plan{Name: fmt.Sprint(i)}
		request.Plans = append(request.Plans, plan)
		request.PriceChanges = append(request.PriceChanges, PriceChange{jan(1), plan})
		if day := jan(i - 50_000); day != 0 {
			request.PriceChanges = append(request.PriceChanges, PriceChange{day, Plan{Name: "basic", BaseFee: Cents(i)}})
		}
	}
	if got, want := mustBuild(t, request).Total, Cents(50_032); got != want {
		t.Errorf("got %v; want %v", got, want)
	}
}

// Only the last 31 of these are in January, so every day searches them all.
func TestAMillionOutages(t *testing.T) {
	request := basicPair(t)
	for i := range 1_000_000 {
		request.Outages = append(request.Outages, Outage{jan(1_000_000 - i), jan(1_000_000 - i)})
	}
	if got := mustBuild(t, request); len(got.Lines) != 32 || got.Total != 0 {
		t.Errorf("got %v", got)
	}
}

func TestCentsPrintWithTwoPlaces(t *testing.T) {
	got := fmt.Sprint([]Cents{0, 5, -5, 1230, math.MinInt64})
	if want := "[0.00 0.05 -0.05 12.30 -92233720368547758.08]"; got != want {
		t.Errorf("got %v; want %v", got, want)
	}
}
