package main

import (
	"encoding/json"
	"strings"
	"testing"

	"invoicing"
)

// switching lists another plan, and switches to one on the 2nd. Both names go into the JSON as they are.
func switching(listed, chosen string) string {
	request := teamWith(`"changes": [{"day": "2027-01-02", "action": "switch_plan", "plan": "` + chosen + `"}]`)
	return strings.Replace(request, `"plans": [`, `"plans": [{"name": "`+listed+`", "base_fee": 9000, "user_fee": 800}, `, 1)
}

func TestADamagedNameIsNotTakenForAnother(t *testing.T) {
	for want, request := range map[string]string{
		"isn't UTF-8":                    switching("pro\xa3", "pro\xa5"),
		`\ud800 stands for no character`: switching(`pro\ud801`, `pro\ud800`),
		"there's no plan 'pro¥'":         switching("pro£", "pro¥"),
	} {
		if got, err := run(request, false); got != "" || err == nil || !strings.Contains(err.Error(), want) {
			t.Errorf("got %v; want an error with %s\n%s", err, want, got)
		}
	}

	want := "" +
		"2027-01-02 to 2027-01-31  credit   team  5 users, 30/31 of 100.00      -96.77\n" +
		"2027-01-02 to 2027-01-31  fee      pro£  5 users, 30/31 of 130.00      125.80\n" +
		"2027-02-01 to 2027-02-28  renewal  pro£  5 users, in advance           130.00\n" +
		"total                                                                  159.03\n"
	if got, err := run(switching("pro£", "pro£"), false); err != nil || got != want {
		t.Errorf("got %v\n%s", err, got)
	}
}

func TestEveryNameIsKeptExactlyOrRefused(t *testing.T) {
	// What each piece of JSON stands for. A ! is damage, and so are < and > unless they make a pair.
	pieces := map[string]string{
		"": "", "£": "£", `\u00a3`: "£", "😀": "😀", "\ufffd": "\ufffd", `\ufffd`: "\ufffd",
		`\\`: `\`, `\"`: `"`, "ud800": "ud800", `\ud7ff`: "\ud7ff", `\ue000`: "\ue000",
		`\ud83d`: "<", `\uDE00`: ">", "\xa3": "!", "\xe0\x80": "!", "\xed\xa0\x80": "!",
	}
	for a := range pieces {
		for b := range pieces {
			for c := range pieces {
				written := a + b + c
				name := strings.ReplaceAll(pieces[a]+pieces[b]+pieces[c], "<>", "😀")
				got, err := run(switching(written, written), true)
				var invoice invoicing.Invoice
				if strings.ContainsAny(name, "!<>") {
					if got != "" || err == nil {
						t.Fatalf("%q was billed", written)
					}
				} else if json.Unmarshal([]byte(got), &invoice) != nil || invoice.NextTerms.Plan != name {
					t.Fatalf("%q: got %v\n%s", written, err, got)
				}
			}
		}
	}
}

func TestARequestThatsCutShortInAnEscapeIsRefused(t *testing.T) {
	const start = `{"terms": {"plan": "\ud83d\ude00`
	for end := range len(start) + 1 {
		if got, err := run(start[:end], false); got != "" || err == nil {
			t.Errorf("%s: got %v\n%s", start[:end], err, got)
		}
	}
}
