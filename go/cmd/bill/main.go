// Bill reads one customer's month as JSON from standard input, and prints their invoice.
package main

import (
	"encoding/json"
	"flag"
	"fmt"
	"io"
	"os"
	"text/tabwriter"

	"invoicing"
)

func main() {
	asJSON := flag.Bool("json", false, "print the invoice as JSON, to pass as next month's \"previous\"")
	flag.Parse()
	if flag.NArg() > 0 {
		fmt.Fprintln(os.Stderr, "usage: bill [-json] < request.json")
		os.Exit(2)
	}
	if err := bill(os.Stdin, os.Stdout, *asJSON); err != nil {
		fmt.Fprintln(os.Stderr, "bill:", err)
		os.Exit(1)
	}
}

func bill(in io.Reader, out io.Writer, asJSON bool) error {
	request, err := readRequest(in)
	if err != nil {
		return fmt.Errorf("reading the request: %w", err)
	}

	invoice, err := invoicing.Build(request)
	if err != nil {
		return err
	}
	if asJSON {
		return json.NewEncoder(out).Encode(invoice)
	}

	table := tabwriter.NewWriter(out, 0, 0, 2, ' ', 0)
	for _, line := range invoice.Lines {
		fmt.Fprintf(table, "%s to %s\t%s\t%s\t%s\t%10s\n",
			line.Period.First, line.Period.Last, line.Kind, line.Plan, describe(line)+discount(line), line.Amount)
	}
	fmt.Fprintf(table, "total\t\t\t\t%10s\n", invoice.Total)
	return table.Flush()
}

func describe(line invoicing.Line) string {
	switch line.Kind {
	case invoicing.KindPaused:
		return count(line.Quantity, "day")
	case invoicing.KindIncluded:
		return fmt.Sprintf("%d %s", line.Quantity, line.Meter)
	case invoicing.KindUsage:
		return fmt.Sprintf("%d %s at %s per %d", line.Quantity, line.Meter, line.Rate.Price, line.Rate.Per)
	case invoicing.KindRenewal:
		return count(line.Users, "user") + ", in advance"
	default:
		return fmt.Sprintf("%s, %d/%d of %s", count(line.Users, "user"), line.Quantity, line.Rate.Per, line.Rate.Price)
	}
}

func discount(line invoicing.Line) string {
	if line.Discount == "" {
		return ""
	}
	return fmt.Sprintf(" (%s less %s)", *line.ListFee, line.Discount)
}

func count(n int64, noun string) string {
	if n == 1 {
		return "1 " + noun
	}
	return fmt.Sprintf("%d %ss", n, noun)
}
