{
  "plans": [
    {"name": "basic", "base_fee": 2000, "user_fee": 500, "meters": [
      {"name": "calls", "included": 10000, "tiers": [
        {"above": 0, "rate": {"price": 200, "per": 1000}},
        {"above": 5000, "rate": {"price": 150, "per": 1000}}
      ]}
    ]},
    {"name": "team", "base_fee": 6000, "user_fee": 800, "meters": [
      {"name": "calls", "included": 100000, "tiers": [
        {"above": 0, "rate": {"price": 100, "per": 1000}}
      ]}
    ]}
  ],
  "month": {"year": 2027, "month": 1, "billing_day": 1},
  "terms": {"plan": "basic", "users": 2},
  "changes": [
    {"day": "2027-01-11", "action": "switch_plan", "plan": "team"},
    {"day": "2027-01-15", "action": "set_users", "users": 5},
    {"day": "2027-01-21", "action": "pause"},
    {"day": "2027-01-26", "action": "resume"},
    {"day": "2027-01-28", "action": "switch_plan", "plan": "basic"}
  ],
  "usage": [
    {"day": "2027-01-04", "meter": "calls", "quantity": 4000},
    {"day": "2027-01-09", "meter": "calls", "quantity": 6500},
    {"day": "2027-01-18", "meter": "calls", "quantity": 42000}
  ],
  "previous": {
    "lines": [
      {"kind": "renewal", "period": {"first": "2027-01-01", "last": "2027-01-31"},
       "plan": "basic", "users": 2, "quantity": 31, "rate": {"price": 3000, "per": 31}, "amount": 3000}
    ],
    "total": 3000,
    "next_month": {"year": 2027, "month": 1, "billing_day": 1},
    "next_terms": {"plan": "basic", "users": 2}
  }
}
