{
  "kinds": {"debts": ["card", "tax", "fine"], "belongings": ["home", "pension"], "income": ["wages", "pension"], "spending": ["rent"], "transactions": ["repayment"], "earlier_relief": ["order"]},
  "procedures": [
    {"name": "Low surplus", "covers": [{"kinds": ["card", "fine"]}, {"kinds": ["tax"], "older_than": {"years": 3}}], "unprotected_belongings": "kept", "entry": {"max_debt": 11000, "min_surplus": 900, "waits": [{"after": ["order"], "lasts": {"years": 6}}]}, "cost": {"months": 6, "priority": ["tax"]}},
    {"name": "Short plan", "covers": [{"kinds": ["card", "fine"]}, {"kinds": ["tax"], "older_than": {"years": 3}}], "unprotected_belongings": "kept", "entry": {"max_debt": 11000, "waits": [{"after": ["order"], "lasts": {"years": 6}}]}, "cost": {"months": 3, "priority": ["tax", "fine"]}},
    {"name": "No wait", "covers": [{"kinds": ["card", "fine"]}, {"kinds": ["tax"], "older_than": {"years": 3}}], "unprotected_belongings": "kept", "entry": {"max_debt": 11000, "min_surplus": 900}}
  ]
}
