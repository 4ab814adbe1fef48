// Builds one customer's invoice for one billing month.

import ./calendar { BillingMonth, Period }
import ./problem { Problem }

// The days of a billing month, so that a caller knows which changes and usage to hand over.
export fn period_of(month: BillingMonth) -> Period fails Problem { month.period() }
