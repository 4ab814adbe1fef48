package invoicing

// #include "native/invoicing.h"
import "C"

import (
	"fmt"
	"slices"
	"strings"
	"time"
	"unicode/utf8"
	"unsafe"

	"invoicing/internal/fault"
)

// This file copies values to and from the library's C types, and has no billing rules. The library
// checks each value's range too, but it can't say which value was wrong.

// reject notes what's wrong with a field, unless an earlier one was wrong too.
func (c *call) reject(field, format string, args ...any) {
	if c.fault == nil {
		c.fault = &fault.Fault{Field: field, Problem: fmt.Sprintf(format, args...)}
	}
}

// nested converts a field that has fields of its own. If one is rejected, this field's name goes before it.
func nested[From, To any](c *call, field string, value From, convert func(From) To) (out To) {
	if c.fault == nil {
		out = convert(value)
		c.fault = c.fault.In(field)
	}
	return out
}

// list does the same for each of a field's items, and puts them in C memory.
func list[From, To any](c *call, field string, items []From, convert func(From) To) (*To, C.size_t) {
	converted := allocate[To](c, len(items))
	for i := 0; i < len(items) && c.fault == nil; i++ {
		converted[i] = convert(items[i])
		if c.fault != nil {
			c.fault = c.fault.InItem(field, i)
		}
	}
	return unsafe.SliceData(converted), C.size_t(len(items))
}

func (c *call) between(field string, value, low, high int64) C.int64_t {
	if value < low || value > high {
		c.reject(field, "is %d, and must be from %d to %d", value, low, high)
	}
	return C.int64_t(value)
}

func (c *call) atLeast(field string, value, low int64) C.int64_t {
	if value < low {
		c.reject(field, "is %d, and must be at least %d", value, low)
	}
	return C.int64_t(value)
}

// The library's calendar runs from the year 0 to 9999.
const firstDate, lastDate = -719_528, 2_932_896

func (c *call) date(field string, day Date) C.int64_t {
	return c.between(field, int64(day), firstDate, lastDate)
}

// givenDate is for a day that needn't be in the month, so that nothing else would show it's missing.
//
// Three places look for such a day, since each sees something different:
//   - The bill command sees that the JSON has no such key, and says so (cmd/bill/missing.go).
//   - This sees only the zero Date, but it covers every Go caller, and names the field.
//   - GivenDay, in calendar.stet, covers any other host of the library, but can't name the field.
func (c *call) givenDate(field string, day Date) C.int64_t {
	if day == 0 {
		c.reject(field, "is missing, or is 1970-01-01")
	}
	return c.date(field, day)
}

func (c *call) text(field, value string) C.invoicing_Text {
	text, known := c.texts[value]
	if !known {
		if !utf8.ValidString(value) {
			c.reject(field, "isn't UTF-8")
		}
		bytes := allocate[byte](c, len(value))
		copy(bytes, value)
		text.data = (*C.char)(unsafe.Pointer(unsafe.SliceData(bytes)))
		text.size = C.size_t(len(value))
		c.texts[value] = text
	}
	return text
}

func (c *call) request(r Request) (out C.invoicing_Request) {
	out.plans.data, out.plans.size = list(c, "plans", r.Plans, c.plan)
	out.price_changes.data, out.price_changes.size = list(c, "price_changes", r.PriceChanges, c.priceChange)
	out.month = c.month(r.Month)
	out.terms = nested(c, "terms", r.Terms, c.terms)
	out.changes.data, out.changes.size = list(c, "changes", r.Changes, c.change)
	out.usage.data, out.usage.size = list(c, "usage", r.Usage, c.usage)
	out.outages.data, out.outages.size = list(c, "outages", r.Outages, c.outage)
	if r.Previous != nil {
		out.previous.is_some = true
		out.previous.value = nested(c, "previous invoice:", r.Previous, c.invoice)
	}
	return out
}

func (c *call) plan(p Plan) (out C.invoicing_Plan) {
	out.name = c.text("name", p.Name)
	out.base_fee = c.atLeast("base_fee", int64(p.BaseFee), 0)
	out.user_fee = c.atLeast("user_fee", int64(p.UserFee), 0)
	out.meters.data, out.meters.size = list(c, "meters", p.Meters, c.meter)
	return out
}

func (c *call) priceChange(change PriceChange) (out C.invoicing_PriceChange) {
	out.day = c.givenDate("day", change.Day)
	out.plan = nested(c, "plan", change.Plan, c.plan)
	return out
}

func (c *call) meter(m Meter) (out C.invoicing_Meter) {
	out.name = c.text("name", m.Name)
	out.included = c.atLeast("included", m.Included, 0)
	out.tiers.data, out.tiers.size = list(c, "tiers", m.Tiers, c.tier)
	return out
}

func (c *call) tier(t Tier) C.invoicing_Tier {
	return C.invoicing_Tier{above: c.atLeast("above", t.Above, 0), rate: nested(c, "rate", t.Rate, c.rate)}
}

func (c *call) rate(r Rate) C.invoicing_Rate {
	return C.invoicing_Rate{
		price: c.atLeast("price", int64(r.Price), 0),
		per:   c.atLeast("per", r.Per, 1),
	}
}

func (c *call) discount(d Discount) (out C.invoicing_Discount) {
	if d.Name == "" {
		c.reject("name", "is empty")
	}
	out.name = c.text("name", d.Name)
	out.months = c.atLeast("months", d.Months, 1)
	payload := (*C.int64_t)(unsafe.Pointer(&out.reduction.anon0))
	switch {
	case (d.Percent == 0) == (d.Amount == 0):
		c.reject("", "must have either a percent or an amount")
	case d.Percent != 0:
		out.reduction.kind = C.invoicing_Reduction_percent
		*payload = c.between("percent", d.Percent, 1, 100)
	default:
		out.reduction.kind = C.invoicing_Reduction_amount
		*payload = c.atLeast("amount", int64(d.Amount), 1)
	}
	return out
}

func (c *call) terms(t Terms) (out C.invoicing_Terms) {
	out.plan = c.text("plan", t.Plan)
	out.users = c.atLeast("users", t.Users, 0)
	out.is_paused = C.bool(t.Paused)
	if t.Discount != nil {
		out.discount.is_some = true
		out.discount.value = nested(c, "discount", *t.Discount, c.discount)
	}
	return out
}

func (c *call) change(change Change) (out C.invoicing_Change) {
	// Ignoring one of these would lose a change that the caller meant to make.
	if change.Plan != "" && change.Action != SwitchPlan {
		c.reject("plan", "is only for %s", SwitchPlan)
	}
	if change.Users != 0 && change.Action != SetUsers {
		c.reject("users", "is only for %s", SetUsers)
	}
	if change.Discount != nil && change.Action != SetDiscount {
		c.reject("discount", "is only for %s", SetDiscount)
	}

	out.day = c.date("day", change.Day)
	payload := unsafe.Pointer(&out.action.anon0)
	switch change.Action {
	case SwitchPlan:
		out.action.kind = C.invoicing_Action_switch_plan
		*(*C.invoicing_Text)(payload) = c.text("plan", change.Plan)
	case SetUsers:
		out.action.kind = C.invoicing_Action_set_users
		*(*C.int64_t)(payload) = c.atLeast("users", change.Users, 0)
	case Pause:
		out.action.kind = C.invoicing_Action_pause
	case Resume:
		out.action.kind = C.invoicing_Action_resume
	case Cancel:
		out.action.kind = C.invoicing_Action_cancel
	case Uncancel:
		out.action.kind = C.invoicing_Action_uncancel
	case SetDiscount:
		if change.Discount == nil {
			c.reject("discount", "is missing")
			break
		}
		out.action.kind = C.invoicing_Action_set_discount
		*(*C.invoicing_Discount)(payload) = nested(c, "discount", *change.Discount, c.discount)
	case EndDiscount:
		out.action.kind = C.invoicing_Action_end_discount
	default:
		c.reject("action", "%q is unknown", change.Action)
	}
	return out
}

func (c *call) usage(u Usage) C.invoicing_Usage {
	return C.invoicing_Usage{
		day:      c.date("day", u.Day),
		meter:    c.text("meter", u.Meter),
		quantity: c.atLeast("quantity", u.Quantity, 0),
	}
}

func (c *call) outage(o Outage) C.invoicing_Outage {
	return C.invoicing_Outage{first: c.givenDate("first", o.First), last: c.givenDate("last", o.Last)}
}

func (c *call) invoice(invoice *Invoice) (out C.invoicing_Invoice) {
	out.lines.data, out.lines.size = list(c, "lines", invoice.Lines, c.line)
	out.total = C.int64_t(invoice.Total)
	out.next_month = c.month(invoice.NextMonth)
	out.next_terms = nested(c, "terms", invoice.NextTerms, c.terms)
	return out
}

var kinds = []Kind{
	C.invoicing_Kind_credit:   KindCredit,
	C.invoicing_Kind_fee:      KindFee,
	C.invoicing_Kind_paused:   KindPaused,
	C.invoicing_Kind_outage:   KindOutage,
	C.invoicing_Kind_included: KindIncluded,
	C.invoicing_Kind_usage:    KindUsage,
	C.invoicing_Kind_renewal:  KindRenewal,
}

func (c *call) line(l Line) C.invoicing_Line {
	kind := slices.Index(kinds, l.Kind)
	if kind < 0 {
		c.reject("kind", "%q is unknown", l.Kind)
	}
	if l.Period.Last < l.Period.First {
		c.reject("period", "ends before it starts")
	}
	var listFee C.invoicing_Decimal2OrNone
	if l.ListFee != nil {
		listFee.is_some = true
		listFee.value = c.atLeast("list_fee", int64(*l.ListFee), 0)
	}
	return C.invoicing_Line{
		kind:     C.invoicing_Kind(kind),
		period:   nested(c, "period", l.Period, c.period),
		plan:     c.text("plan", l.Plan),
		users:    c.atLeast("users", l.Users, 0),
		meter:    c.text("meter", l.Meter),
		quantity: c.atLeast("quantity", l.Quantity, 0),
		rate:     nested(c, "rate", l.Rate, c.rate),
		amount:   C.int64_t(l.Amount),
		discount: c.text("discount", l.Discount),
		list_fee: listFee,
	}
}

func (c *call) period(p Period) C.invoicing_Period {
	return C.invoicing_Period{first: c.date("first", p.First), last: c.date("last", p.Last)}
}

func (c *call) month(m BillingMonth) C.invoicing_BillingMonth {
	return C.invoicing_BillingMonth{
		year:        c.between("year", int64(m.Year), 0, 9999),
		month:       c.between("month", int64(m.Month), 1, 12),
		billing_day: c.between("billing_day", int64(m.BillingDay), 1, 31),
	}
}

func textFromC(text C.invoicing_Text) string {
	return strings.Clone(unsafe.String((*byte)(unsafe.Pointer(text.data)), text.size))
}

func periodFromC(p C.invoicing_Period) Period { return Period{Date(p.first), Date(p.last)} }

func discountFromC(d C.invoicing_DiscountOrNone) *Discount {
	if !d.is_some {
		return nil
	}
	discount := &Discount{Name: textFromC(d.value.name), Months: int64(d.value.months)}
	payload := *(*C.int64_t)(unsafe.Pointer(&d.value.reduction.anon0))
	if d.value.reduction.kind == C.invoicing_Reduction_percent {
		discount.Percent = int64(payload)
	} else {
		discount.Amount = Cents(payload)
	}
	return discount
}

func invoiceFromC(invoice *C.invoicing_Invoice) *Invoice {
	lines := make([]Line, invoice.lines.size)
	for i, l := range unsafe.Slice(invoice.lines.data, invoice.lines.size) {
		lines[i] = Line{
			Kind:     kinds[l.kind],
			Period:   periodFromC(l.period),
			Plan:     textFromC(l.plan),
			Users:    int64(l.users),
			Meter:    textFromC(l.meter),
			Quantity: int64(l.quantity),
			Rate:     Rate{Cents(l.rate.price), int64(l.rate.per)},
			Amount:   Cents(l.amount),
			Discount: textFromC(l.discount),
		}
		if l.list_fee.is_some {
			listFee := Cents(l.list_fee.value)
			lines[i].ListFee = &listFee
		}
	}
	month, terms := invoice.next_month, invoice.next_terms
	return &Invoice{
		Lines:     lines,
		Total:     Cents(invoice.total),
		NextMonth: BillingMonth{int(month.year), time.Month(month.month), int(month.billing_day)},
		NextTerms: Terms{textFromC(terms.plan), int64(terms.users), bool(terms.is_paused), discountFromC(terms.discount)},
	}
}
