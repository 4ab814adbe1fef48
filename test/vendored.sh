#!/bin/sh
# Sets up a caller's own module as README.md says, vendors it, and has it bill a customer.
set -eu

work=$(mktemp -d)
trap 'rm -rf "$work"' EXIT
mkdir "$work/go" "$work/job"
cp -R go/*.* go/internal "$work/go"
stet build --lib c invoicing.stet -o "$work/go/native"

cd "$work/job"
cat > main.go <<'END'
package main

import (
	"fmt"
	"log"

	"invoicing"
)

func main() {
	request := invoicing.Request{
		Plans: []invoicing.Plan{{Name: "team", BaseFee: 6000, UserFee: 800}, {Name: "flat", BaseFee: 15000}},
		Month: invoicing.BillingMonth{Year: 2026, Month: 12, BillingDay: 1},
		Terms: invoicing.Terms{Plan: "flat", Users: 100},
	}
	request.Previous = must(invoicing.Build(request))
	request.Month = request.Previous.NextMonth
	request.Changes = []invoicing.Change{
		{Day: must(invoicing.ParseDate("2027-01-02")), Action: invoicing.SetUsers, Users: 5},
		{Day: must(invoicing.ParseDate("2027-01-03")), Action: invoicing.SwitchPlan, Plan: "team"},
	}
	for _, line := range must(invoicing.Build(request)).Lines {
		fmt.Println(line.Kind, line.Plan, line.Users, line.Amount)
	}
}

func must[T any](value T, err error) T {
	if err != nil {
		log.Fatal(err)
	}
	return value
}
END
go mod init job
go mod edit -require invoicing@v0.0.0 -replace invoicing="$work/go"
go mod vendor

# All that Stet built is vendored, and the job needs nothing from where it came.
diff -r "$work/go/native" vendor/invoicing/native
rm -r "$work/go"
go build
./job > invoice.txt
echo "renewal team 5 100.00" | diff - invoice.txt
