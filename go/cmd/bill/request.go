package main

import (
	"bytes"
	"encoding/json"
	"errors"
	"fmt"
	"io"
	"slices"
	"strings"

	"invoicing"
)

// readRequest refuses JSON that the decoder would ignore, alter or fill in some of. Losing
// "previous", say, would charge the month twice.
func readRequest(in io.Reader) (request invoicing.Request, err error) {
	text, err := io.ReadAll(in)
	if err != nil {
		return request, err
	}
	if err := refuseDamagedText(text); err != nil {
		return request, err
	}
	decoder := json.NewDecoder(bytes.NewReader(text))
	decoder.DisallowUnknownFields()
	if err := decoder.Decode(&request); err != nil {
		return request, err
	}
	if _, err := decoder.Token(); err != io.EOF {
		return request, errors.New("there's more after it")
	}
	if err := refuseRepeatedKeys(json.NewDecoder(bytes.NewReader(text))); err != nil {
		return request, err
	}
	return request, refuseMissingValues(request, text)
}

// refuseRepeatedKeys reads one value. Like the decoder, it ignores the case of a key.
func refuseRepeatedKeys(decoder *json.Decoder) error {
	opening, err := decoder.Token()
	if err != nil || opening != json.Delim('{') && opening != json.Delim('[') {
		return err
	}
	var seen []string
	for decoder.More() {
		if opening == json.Delim('{') {
			token, err := decoder.Token()
			if err != nil {
				return err
			}
			key := token.(string)
			if slices.ContainsFunc(seen, func(other string) bool { return strings.EqualFold(other, key) }) {
				return fmt.Errorf("%q is given twice", key)
			}
			seen = append(seen, key)
		}
		if err := refuseRepeatedKeys(decoder); err != nil {
			return err
		}
	}
	_, err = decoder.Token() // The closing bracket.
	return err
}
