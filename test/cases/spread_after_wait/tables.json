{
  "kinds": {"debts": ["card", "loan", "tax"], "belongings": ["home", "savings"], "income": ["wages"], "spending": ["rent", "leisure"], "transactions": [], "earlier_relief": ["plan"]},
  "procedures": [
    {"name": "Plan", "covers": [{"kinds": ["card", "loan", "tax"]}], "unprotected_belongings": "paid_for", "allowances": [{"name": "Housing", "kinds": ["rent"], "allows": "actual"}], "cost": {"fee": 250, "months": 6, "max_months": 24, "charge_percent": 10, "spread_fee": true}, "entry": {"waits": [{"after": ["plan"], "lasts": {"years": 2}}]}},
    {"name": "Short plan", "covers": [{"kinds": ["card", "loan", "tax"]}], "unprotected_belongings": "paid_for", "allowances": [{"name": "Housing", "kinds": ["rent"], "allows": "actual"}], "cost": {"fee": 250, "months": 6, "max_months": 9, "spread_fee": true}}
  ]
}
