package main

import (
	"bytes"
	"errors"
	"fmt"
	"strconv"
	"unicode/utf16"
	"unicode/utf8"
)

// refuseDamagedText finds what the decoder would replace with U+FFFD, which can make two names the same.
func refuseDamagedText(text []byte) error {
	if !utf8.Valid(text) {
		return errors.New("it isn't UTF-8")
	}
	for {
		at := bytes.IndexByte(text, '\\')
		if at < 0 {
			return nil
		}
		unit, rest := cutEscape(text[at:])
		if utf16.IsSurrogate(unit) {
			var second rune
			second, rest = cutEscape(rest)
			if utf16.DecodeRune(unit, second) == utf8.RuneError {
				return fmt.Errorf(`\u%04x stands for no character`, unit)
			}
		}
		text = rest
	}
}

// cutEscape takes an escape off the start of text. It returns the number of a \uXXXX, and otherwise 0.
func cutEscape(text []byte) (unit rune, rest []byte) {
	if len(text) >= 6 && bytes.HasPrefix(text, []byte(`\u`)) {
		if number, err := strconv.ParseUint(string(text[2:6]), 16, 16); err == nil {
			return rune(number), text[6:]
		}
	}
	return 0, text[min(2, len(text)):]
}
