# Subscription invoice builder
A library, written in Stet and called from Go, that turns one customer's month of plan changes,
added users and metered usage into dated invoice lines.
