package main

import (
	"fmt"
	"regexp"
	"strings"
	"testing"
)

func TestASecondUsageListDoesNotReplaceTheFirst(t *testing.T) {
	request := strings.Replace(january, `"previous":`, `"usage": [], "previous":`, 1)
	expectUnread(t, request, `"usage" is given twice`)
}

// The decoder ignores the case of a key, and takes a long s for an s.
func TestNoKeyMayBeRepeatedInAnySpelling(t *testing.T) {
	for _, at := range regexp.MustCompile(`"(\w+)":`).FindAllStringSubmatchIndex(january, -1) {
		key := january[at[2]:at[3]]
		escaped := fmt.Sprintf(`\u%04x%s`, key[0], key[1:])
		for _, spelling := range []string{key, strings.ToUpper(key), strings.ReplaceAll(key, "s", "ſ"), escaped} {
			request := january[:at[0]] + `"` + spelling + `": null, ` + january[at[0]:]
			expectUnread(t, request, fmt.Sprintf("%q is given twice", key))
		}
	}
}
