// Package invoicing turns one customer's month of plan changes, added users and metered usage into
// dated invoice lines. It keeps nothing between calls, and any number of goroutines may call it.
package invoicing

import "fmt"

// Cents is an amount of money, in hundredths.
type Cents int64

func (c Cents) String() string {
	if c < 0 {
		return fmt.Sprintf("-%d.%02d", -(c / 100), -(c % 100))
	}
	return fmt.Sprintf("%d.%02d", c/100, c%100)
}

// Rate is a price for Per of something, such as 40 cents for 1,000 calls. Per is at least 1.
type Rate struct {
	Price Cents `json:"price"`
	Per   int64 `json:"per"`
}

// Tier prices the units beyond the allowance that come after the first Above of them, until the
// next tier takes over. A meter's first tier has an Above of 0, and the others rise.
type Tier struct {
	Above int64 `json:"above"`
	Rate  Rate  `json:"rate"`
}

// Meter is something that's counted, of which a whole month includes Included units. Meters of one
// Name share what's left unused of their allowances, among the plans that a customer has in a month.
type Meter struct {
	Name     string `json:"name"`
	Included int64  `json:"included"`
	Tiers    []Tier `json:"tiers"`
}

// Plan costs BaseFee for a whole month, plus UserFee for each user.
type Plan struct {
	Name    string  `json:"name"`
	BaseFee Cents   `json:"base_fee"`
	UserFee Cents   `json:"user_fee"`
	Meters  []Meter `json:"meters"`
}

// PriceChange replaces the whole of the listed plan with Plan's name, in every billing month that
// starts on or after Day. Where several apply, the latest Day wins.
type PriceChange struct {
	Day  Date `json:"day"` // Not 1970-01-01, which is the zero Date.
	Plan Plan `json:"plan"`
}

// Discount comes off the whole monthly fee, on any plan, and never off usage. It has either a Percent
// or an Amount. A month with any unpaused day uses up one of its Months.
type Discount struct {
	Name    string `json:"name"`              // Not empty.
	Months  int64  `json:"months"`            // How many are left, counting the one that its Terms are for.
	Percent int64  `json:"percent,omitempty"` // From 1 to 100.
	Amount  Cents  `json:"amount,omitempty"`  // Above 0.
}

// Terms are what a day is billed under.
type Terms struct {
	Plan     string    `json:"plan"`
	Users    int64     `json:"users"`
	Paused   bool      `json:"paused"`
	Discount *Discount `json:"discount,omitempty"`
}

// Action is a kind of Change. In a month that starts paused, the first Resume counts as the renewal,
// so each change of plan, users or discount takes effect at once until the end of that day.
//
// A new plan is priced, and starts, without the users that are removed by the end of its day.
type Action string

const (
	SwitchPlan Action = "switch_plan" // At once, unless the plan is cheaper, and then at the renewal.
	SetUsers   Action = "set_users"   // More users at once, and fewer at the renewal.
	Pause      Action = "pause"       // From the next day. Its own day is still billed.
	Resume     Action = "resume"      // Ends a Pause at once, if any. It never withdraws a Cancel.
	Cancel     Action = "cancel"      // Stops the renewal. From then on it's a Pause.
	Uncancel   Action = "uncancel"    // Withdraws this month's Cancel, if any. It never ends a Pause.

	SetDiscount Action = "set_discount" // At the renewal. It replaces whatever is left of the old one.
	EndDiscount Action = "end_discount" // At the renewal, if there's a discount.
)

// Change is something that the customer asked for. Those of one day apply in the order given.
type Change struct {
	Day      Date      `json:"day"`
	Action   Action    `json:"action"`
	Plan     string    `json:"plan,omitempty"`     // Only for SwitchPlan.
	Users    int64     `json:"users"`              // Only for SetUsers: the new total, which may be 0.
	Discount *Discount `json:"discount,omitempty"` // Only for SetDiscount.
}

// Usage is units that were used on one day. Several records for a day and a meter add up.
type Usage struct {
	Day      Date   `json:"day"`
	Meter    string `json:"meter"`
	Quantity int64  `json:"quantity"`
}

// Outage is the days from First to Last, including both, when the service was down. Those that are
// paused, or outside the month being settled, are ignored. Outages that share a day count as one.
type Outage struct {
	First Date `json:"first"` // Not 1970-01-01, which is the zero Date.
	Last  Date `json:"last"`  // Nor is this, and it's not before First.
}

// Request is one customer's month. After their first, Month and Terms have to be the NextMonth and
// NextTerms of Previous.
type Request struct {
	Plans        []Plan        `json:"plans"`
	PriceChanges []PriceChange `json:"price_changes"` // In any order, and of any date.
	Month        BillingMonth  `json:"month"`
	Terms        Terms         `json:"terms"` // What the month started with, before any of its changes.
	Changes      []Change      `json:"changes"`
	Usage        []Usage       `json:"usage"`
	Outages      []Outage      `json:"outages"`  // In any order, and of any date.
	Previous     *Invoice      `json:"previous"` // Nil means that nothing was charged in advance.
}

// Kind says what a Line is for.
type Kind string

const (
	KindCredit   Kind = "credit"   // Days that were paid for in advance, on terms that then changed.
	KindFee      Kind = "fee"      // Days that weren't paid for in advance on their terms.
	KindPaused   Kind = "paused"   // Days that have no fee.
	KindOutage   Kind = "outage"   // Days when the service was down, whose fee is given back.
	KindIncluded Kind = "included" // Usage that the month's allowances cover.
	KindUsage    Kind = "usage"    // Usage beyond them, in one tier.
	KindRenewal  Kind = "renewal"  // The whole of the next month, in advance.
)

// Line has an Amount that's Quantity at Rate, rounded down to a cent, and negated for a credit or an
// outage. KindIncluded and KindUsage count a Meter's units. The others have Users, and count days.
type Line struct {
	Kind     Kind   `json:"kind"`
	Period   Period `json:"period"`
	Plan     string `json:"plan"`
	Users    int64  `json:"users,omitempty"`
	Meter    string `json:"meter,omitempty"`
	Quantity int64  `json:"quantity"`
	Rate     Rate   `json:"rate"`
	Amount   Cents  `json:"amount"`

	// A KindFee or KindRenewal with a discount has its name, and the monthly fee before it. What's
	// left of that fee is the Rate's Price.
	Discount string `json:"discount,omitempty"`
	ListFee  *Cents `json:"list_fee,omitempty"`
}

// Invoice settles a month that has ended, and charges the next month's fee in advance. Keep it for
// the next Request. Its Total is negative if the customer is owed money.
type Invoice struct {
	Lines     []Line       `json:"lines"`
	Total     Cents        `json:"total"`
	NextMonth BillingMonth `json:"next_month"`
	NextTerms Terms        `json:"next_terms"`
}
