{
  "kinds": {"debts": ["card", "tax", "fine"], "belongings": ["home", "pension"], "income": ["wages", "pension"], "spending": ["rent"], "transactions": ["repayment"], "earlier_relief": ["order"]},
  "procedures": [
    {"name": "Some room", "covers": [{"kinds": ["card"]}, {"kinds": ["tax"], "older_than": {"years": 3}}], "unprotected_belongings": "kept", "cost": {"fee": 680, "months": 12, "max_months": 14, "spread_fee": true}},
    {"name": "No room", "covers": [{"kinds": ["card"]}, {"kinds": ["tax"], "older_than": {"years": 3}}], "unprotected_belongings": "kept", "cost": {"fee": 680, "months": 12, "spread_fee": true}}
  ]
}
