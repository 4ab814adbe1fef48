package main

import (
	"cmp"
	"encoding/json"

	"invoicing"
	"invoicing/internal/fault"
)

// given says whether a key is there, and isn't null.
type given bool

func (g *given) UnmarshalJSON(text []byte) error {
	*g = string(text) != "null"
	return nil
}

// need returns a fault if a value wasn't given.
func need(value given, name string) *fault.Fault {
	if value {
		return nil
	}
	return &fault.Fault{Problem: "has no " + name}
}

// firstIn returns the first fault in a list's items.
func firstIn[T interface{ check() *fault.Fault }](list string, items []T) *fault.Fault {
	for i, item := range items {
		if found := item.check(); found != nil {
			return found.InItem(list, i)
		}
	}
	return nil
}

// givenRequest has the keys that a request mustn't leave out. It needn't have a number that can't be
// 0, such as a rate's "per", because Build refuses that by name. Build would refuse a missing day
// too, but couldn't tell it from 1970-01-01. See givenDate in ../../convert.go.
type givenRequest struct {
	Plans        []givenPlan
	PriceChanges []givenPriceChange `json:"price_changes"`
	Month        struct{ Year given }
	Terms        struct{ Users given }
	Changes      []givenChange
	Usage        []givenUsage
	Outages      []givenOutage
	Previous     struct{ Lines []givenLine }
}

// refuseMissingValues finds what the decoder took for 0 when it read the request from this text.
// cmp.Or returns the first fault that it's given, so each check's order settles which is named.
func refuseMissingValues(request invoicing.Request, text []byte) error {
	var keys givenRequest
	if err := json.Unmarshal(text, &keys); err != nil {
		return err
	}
	keys.excuseUnusedValues(request)
	if found := cmp.Or(
		firstIn("plans", keys.Plans),
		firstIn("price_changes", keys.PriceChanges),
		need(keys.Month.Year, "year").In("month"),
		need(keys.Terms.Users, "users").In("terms"),
		firstIn("changes", keys.Changes),
		firstIn("usage", keys.Usage),
		firstIn("outages", keys.Outages),
		firstIn("lines", keys.Previous.Lines).In("previous"),
	); found != nil {
		return found
	}
	return nil
}

// excuseUnusedValues counts as given the values that aren't read: the users of any change but
// set_users, and the amount of any line but a renewal.
func (keys *givenRequest) excuseUnusedValues(request invoicing.Request) {
	for i := range keys.Changes {
		if request.Changes[i].Action != invoicing.SetUsers {
			keys.Changes[i].Users = true
		}
	}
	for i := range keys.Previous.Lines {
		if request.Previous.Lines[i].Kind != invoicing.KindRenewal {
			keys.Previous.Lines[i].Amount = true
		}
	}
}

type givenPlan struct {
	BaseFee given `json:"base_fee"`
	UserFee given `json:"user_fee"`
	Meters  []givenMeter
}

func (p givenPlan) check() *fault.Fault {
	return cmp.Or(need(p.BaseFee, "base_fee"), need(p.UserFee, "user_fee"), firstIn("meters", p.Meters))
}

type givenMeter struct {
	Included given
	Tiers    []givenTier
}

func (m givenMeter) check() *fault.Fault {
	return cmp.Or(need(m.Included, "included"), firstIn("tiers", m.Tiers))
}

type givenTier struct {
	Above given
	Rate  struct{ Price given }
}

func (t givenTier) check() *fault.Fault {
	return cmp.Or(need(t.Above, "above"), need(t.Rate.Price, "rate.price"))
}

type givenPriceChange struct {
	Day  given
	Plan givenPlan
}

func (c givenPriceChange) check() *fault.Fault {
	return cmp.Or(need(c.Day, "day"), c.Plan.check().In("plan"))
}

type givenChange struct{ Users given }

func (c givenChange) check() *fault.Fault { return need(c.Users, "users") }

type givenUsage struct{ Quantity given }

func (u givenUsage) check() *fault.Fault { return need(u.Quantity, "quantity") }

type givenOutage struct{ First, Last given }

func (o givenOutage) check() *fault.Fault {
	return cmp.Or(need(o.First, "first day"), need(o.Last, "last day"))
}

type givenLine struct{ Amount given }

func (l givenLine) check() *fault.Fault { return need(l.Amount, "amount") }
