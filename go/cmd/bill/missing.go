package main

import (
	"encoding/json"
	"errors"
	"fmt"

	"invoicing"
)

// given says whether a key is there, and isn't null.
type given bool

func (g *given) UnmarshalJSON(text []byte) error {
	*g = string(text) != "null"
	return nil
}

// givenRequest has the keys that a request mustn't leave out. It needn't have a number that can't be
// 0, such as a rate's "per", because Build refuses that by name.
type givenRequest struct {
	Plans        []givenPlan
	PriceChanges []struct {
		Day  given
		Plan givenPlan
	} `json:"price_changes"`
	Month    struct{ Year given }
	Terms    struct{ Users given }
	Changes  []struct{ Users given }
	Usage    []struct{ Quantity given }
	Outages  []struct{ First, Last given }
	Previous struct{ Lines []struct{ Amount given } }
}

type givenPlan struct {
	BaseFee given `json:"base_fee"`
	UserFee given `json:"user_fee"`
	Meters  []struct {
		Included given
		Tiers    []struct {
			Above given
			Rate  struct{ Price given }
		}
	}
}

// refuseMissingValues finds what the decoder took for 0 when it read the request from this text.
func refuseMissingValues(request invoicing.Request, text []byte) error {
	var keys givenRequest
	if err := json.Unmarshal(text, &keys); err != nil {
		return err
	}
	for i, plan := range keys.Plans {
		if err := plan.refuseMissingValues(fmt.Sprintf("plans[%d]", i)); err != nil {
			return err
		}
	}
	for i, change := range keys.PriceChanges {
		if !change.Day {
			return fmt.Errorf("price_changes[%d] has no day", i)
		}
		if err := change.Plan.refuseMissingValues(fmt.Sprintf("price_changes[%d].plan", i)); err != nil {
			return err
		}
	}
	if !keys.Month.Year {
		return errors.New("month has no year")
	}
	if !keys.Terms.Users {
		return errors.New("terms has no users")
	}
	for i, change := range keys.Changes {
		if !change.Users && request.Changes[i].Action == invoicing.SetUsers {
			return fmt.Errorf("changes[%d] has no users", i)
		}
	}
	for i, record := range keys.Usage {
		if !record.Quantity {
			return fmt.Errorf("usage[%d] has no quantity", i)
		}
	}
	for i, outage := range keys.Outages {
		if !outage.First {
			return fmt.Errorf("outages[%d] has no first day", i)
		}
		if !outage.Last {
			return fmt.Errorf("outages[%d] has no last day", i)
		}
	}
	for i, line := range keys.Previous.Lines {
		if !line.Amount && request.Previous.Lines[i].Kind == invoicing.KindRenewal {
			return fmt.Errorf("previous.lines[%d] has no amount", i)
		}
	}
	return nil
}

func (plan givenPlan) refuseMissingValues(path string) error {
	if !plan.BaseFee {
		return fmt.Errorf("%s has no base_fee", path)
	}
	if !plan.UserFee {
		return fmt.Errorf("%s has no user_fee", path)
	}
	for i, meter := range plan.Meters {
		if !meter.Included {
			return fmt.Errorf("%s.meters[%d] has no included", path, i)
		}
		for j, tier := range meter.Tiers {
			if !tier.Above {
				return fmt.Errorf("%s.meters[%d].tiers[%d] has no above", path, i, j)
			}
			if !tier.Rate.Price {
				return fmt.Errorf("%s.meters[%d].tiers[%d] has no rate.price", path, i, j)
			}
		}
	}
	return nil
}
