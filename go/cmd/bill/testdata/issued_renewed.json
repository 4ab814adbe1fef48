{
  "lines": [
    {"kind": "credit", "period": {"first": "2027-01-11", "last": "2027-01-31"}, "plan": "basic", "users": 2, "quantity": 21, "rate": {"price": 3000, "per": 31}, "amount": -2032},
    {"kind": "fee", "period": {"first": "2027-01-11", "last": "2027-01-14"}, "plan": "team", "users": 2, "quantity": 4, "rate": {"price": 7600, "per": 31}, "amount": 980},
    {"kind": "fee", "period": {"first": "2027-01-15", "last": "2027-01-20"}, "plan": "team", "users": 5, "quantity": 6, "rate": {"price": 10000, "per": 31}, "amount": 1935},
    {"kind": "paused", "period": {"first": "2027-01-21", "last": "2027-01-25"}, "plan": "team", "users": 5, "quantity": 5, "rate": {"price": 0, "per": 1}, "amount": 0},
    {"kind": "fee", "period": {"first": "2027-01-26", "last": "2027-01-31"}, "plan": "team", "users": 5, "quantity": 6, "rate": {"price": 10000, "per": 31}, "amount": 1935},
    {"kind": "included", "period": {"first": "2027-01-01", "last": "2027-01-10"}, "plan": "basic", "meter": "calls", "quantity": 3226, "rate": {"price": 0, "per": 1}, "amount": 0},
    {"kind": "usage", "period": {"first": "2027-01-01", "last": "2027-01-10"}, "plan": "basic", "meter": "calls", "quantity": 5000, "rate": {"price": 200, "per": 1000}, "amount": 1000},
    {"kind": "usage", "period": {"first": "2027-01-01", "last": "2027-01-10"}, "plan": "basic", "meter": "calls", "quantity": 2274, "rate": {"price": 150, "per": 1000}, "amount": 341},
    {"kind": "included", "period": {"first": "2027-01-11", "last": "2027-01-31"}, "plan": "team", "meter": "calls", "quantity": 42000, "rate": {"price": 0, "per": 1}, "amount": 0},
    {"kind": "renewal", "period": {"first": "2027-02-01", "last": "2027-02-28"}, "plan": "basic", "users": 5, "quantity": 28, "rate": {"price": 4500, "per": 28}, "amount": 4500}
  ],
  "total": 8659,
  "next_month": {"year": 2027, "month": 2, "billing_day": 1},
  "next_terms": {"plan": "basic", "users": 5, "paused": false}
}
