{
  "kinds": {"debts": ["card", "tax", "fine"], "belongings": ["home", "pension"], "income": ["wages", "pension"], "spending": ["rent"], "transactions": ["repayment"], "earlier_relief": ["order"]},
  "procedures": [
    {"name": "Over", "covers": [{"kinds": ["card"]}, {"kinds": ["tax"], "older_than": {"years": 3}}], "unprotected_belongings": "kept", "entry": {"max_debt": 11499.99}},
    {"name": "On the limit", "covers": [{"kinds": ["card"]}, {"kinds": ["tax"], "older_than": {"years": 3}}], "unprotected_belongings": "kept", "entry": {"max_debt": 11500}},
    {"name": "Short plan", "covers": [{"kinds": ["card"]}, {"kinds": ["tax"], "older_than": {"years": 3}}], "unprotected_belongings": "kept", "cost": {"months": 9, "priority": ["tax"]}},
    {"name": "All counted", "covers": [{"kinds": ["card"]}, {"kinds": ["tax"], "older_than": {"years": 3}}], "unprotected_belongings": "kept", "entry": {"max_debt": 11000, "debt_counted": "all"}}
  ]
}
