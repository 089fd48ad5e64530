{
  "kinds": {"debts": ["card", "tax", "fine"], "belongings": ["home", "pension"], "income": ["wages", "pension"], "spending": ["rent"], "transactions": ["repayment"], "earlier_relief": ["order"]},
  "procedures": [
    {"name": "Plan", "covers": [{"kinds": ["card"]}, {"kinds": ["tax"], "older_than": {"years": 3}}], "unprotected_belongings": "kept", "cost": {"fee": 50, "months": 6}},
    {"name": "Small plan", "covers": [{"kinds": ["card"]}, {"kinds": ["tax"], "older_than": {"years": 3}}], "unprotected_belongings": "kept", "entry": {"max_debt": 2100}}
  ]
}
