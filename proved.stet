// The laws: what must never happen to a customer, or to the company. Importing them here has them
// proved with the library.
//
// Each law is about what was asked for and the lines that `build` returns. It's written in the
// words of laws/words.stet, and takes from spec/ only the month's price list and the sums in
// totals.stet. So a slip that's made in both the code and its spec still breaks one.

import ./laws/changes
import ./laws/discounts
import ./laws/outages
import ./laws/pauses
import ./laws/prices
import ./laws/usage
