{
  "kinds": {"debts": ["card", "tax", "fine"], "belongings": ["home", "pension"], "income": ["wages", "pension"], "spending": ["rent"], "transactions": ["repayment"], "earlier_relief": ["order"]},
  "procedures": [
    {"name": "Bankruptcy", "covers": [{"kinds": ["card"]}, {"kinds": ["tax"], "older_than": {"years": 3}}], "unprotected_belongings": "sold", "entry": {"min_debt": 5000}, "cost": {"fee": 680, "months": 12, "charge_percent": 15}},
    {"name": "A day earlier", "covers": [{"kinds": ["card"]}, {"kinds": ["tax"], "older_than": {"years": 3}}], "unprotected_belongings": "sold", "entry": {"waits": [{"after": ["order"], "lasts": {"years": 1}}]}, "cost": {"fee": 680, "months": 12, "charge_percent": 15}},
    {"name": "Order", "covers": [{"kinds": ["card"]}, {"kinds": ["tax"], "older_than": {"years": 3}}], "unprotected_belongings": "kept", "entry": {"min_debt": 5000}, "cost": {"fee": 90}}
  ]
}
