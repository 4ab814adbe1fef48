package invoicing_test

import (
	"fmt"
	"log"
	"time"

	"invoicing"
)

func ExampleBuild() {
	plans := []invoicing.Plan{{Name: "basic", BaseFee: 3100}, {Name: "team", BaseFee: 6200}}
	december, err := invoicing.Build(invoicing.Request{
		Plans: plans,
		Month: invoicing.BillingMonth{Year: 2026, Month: time.December, BillingDay: 1},
		Terms: invoicing.Terms{Plan: "basic", Users: 1},
	})
	if err != nil {
		log.Fatal(err)
	}

	day := invoicing.DateOf(time.Date(2027, time.January, 11, 9, 30, 0, 0, time.UTC))
	january, err := invoicing.Build(invoicing.Request{
		Plans:    plans,
		Month:    december.NextMonth,
		Terms:    december.NextTerms,
		Changes:  []invoicing.Change{{Day: day, Action: invoicing.SwitchPlan, Plan: "team"}},
		Previous: december,
	})
	if err != nil {
		log.Fatal(err)
	}
	for _, line := range january.Lines {
		fmt.Println(line.Kind, line.Plan, line.Period.First, line.Period.Last, line.Amount)
	}
	// Output:
	// credit basic 2027-01-11 2027-01-31 -21.00
	// fee team 2027-01-11 2027-01-31 42.00
	// renewal team 2027-02-01 2027-02-28 62.00
}
