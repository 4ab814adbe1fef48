// Package fault names a bad field of a request, as in "plans[0].base_fee is -1". The check that finds
// a fault knows only its own field. Each value that holds that field then adds its name in front.
package fault

import (
	"fmt"
	"strings"
)

// Fault is what's wrong with one field. A nil *Fault means that nothing is, and In and InItem keep it nil.
type Fault struct {
	Field   string // Empty if the fault is in the whole of the value that's being checked.
	Problem string
}

func (f *Fault) Error() string { return f.Field + " " + f.Problem }

// In returns the fault as it's seen from outside this field. A name that ends with a colon is a
// heading, and is followed by a space where any other has a dot.
func (f *Fault) In(field string) *Fault {
	switch {
	case f == nil:
		return nil
	case f.Field == "":
		return &Fault{field, f.Problem}
	case strings.HasSuffix(field, ":"):
		return &Fault{field + " " + f.Field, f.Problem}
	default:
		return &Fault{field + "." + f.Field, f.Problem}
	}
}

// InItem is In for one item of a list.
func (f *Fault) InItem(list string, index int) *Fault {
	if f == nil {
		return nil
	}
	return f.In(fmt.Sprintf("%s[%d]", list, index))
}
