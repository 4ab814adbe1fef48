package main

import (
	"bytes"
	"encoding/json"
	"errors"
	"fmt"
	"io"
	"slices"
	"strings"

	"invoicing"
)

// readRequest refuses JSON that the decoder would ignore some of. Losing "previous", say, would
// charge the month twice.
func readRequest(in io.Reader) (request invoicing.Request, err error) {
	text, err := io.ReadAll(in)
	if err != nil {
		return request, err
	}
	decoder := json.NewDecoder(bytes.NewReader(text))
	decoder.DisallowUnknownFields()
	if err := decoder.Decode(&request); err != nil {
		return request, err
	}
	if _, err := decoder.Token(); err != io.EOF {
		return request, errors.New("there's more after it")
	}
	if err := refuseRepeatedKeys(json.NewDecoder(bytes.NewReader(text))); err != nil {
		return request, err
	}
	if err := refuseUndatedPrices(request, text); err != nil {
		return request, err
	}
	return request, refuseUndatedOutages(request, text)
}

// A day that's left out is decoded as 1970-01-01, so its price change would reprice every month.
func refuseUndatedPrices(request invoicing.Request, text []byte) error {
	if !slices.ContainsFunc(request.PriceChanges, func(change invoicing.PriceChange) bool { return change.Day == 0 }) {
		return nil
	}
	var given struct {
		PriceChanges []struct{ Day *invoicing.Date } `json:"price_changes"`
	}
	if err := json.Unmarshal(text, &given); err != nil {
		return err
	}
	for i, change := range given.PriceChanges {
		if change.Day == nil {
			return fmt.Errorf("price_changes[%d] has no day", i)
		}
	}
	return nil
}

// Likewise, an outage with no first day would give back every day up to its last.
func refuseUndatedOutages(request invoicing.Request, text []byte) error {
	if !slices.ContainsFunc(request.Outages, func(outage invoicing.Outage) bool { return outage.First == 0 || outage.Last == 0 }) {
		return nil
	}
	var given struct {
		Outages []struct{ First, Last *invoicing.Date } `json:"outages"`
	}
	if err := json.Unmarshal(text, &given); err != nil {
		return err
	}
	for i, outage := range given.Outages {
		if outage.First == nil {
			return fmt.Errorf("outages[%d] has no first day", i)
		}
		if outage.Last == nil {
			return fmt.Errorf("outages[%d] has no last day", i)
		}
	}
	return nil
}

// refuseRepeatedKeys reads one value. Like the decoder, it ignores the case of a key.
func refuseRepeatedKeys(decoder *json.Decoder) error {
	opening, err := decoder.Token()
	if err != nil || opening != json.Delim('{') && opening != json.Delim('[') {
		return err
	}
	var seen []string
	for decoder.More() {
		if opening == json.Delim('{') {
			token, err := decoder.Token()
			if err != nil {
				return err
			}
			key := token.(string)
			if slices.ContainsFunc(seen, func(other string) bool { return strings.EqualFold(other, key) }) {
				return fmt.Errorf("%q is given twice", key)
			}
			seen = append(seen, key)
		}
		if err := refuseRepeatedKeys(decoder); err != nil {
			return err
		}
	}
	_, err = decoder.Token() // The closing bracket.
	return err
}
