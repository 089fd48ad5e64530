{
  "kinds": {"debts": ["card", "loan", "tax"], "belongings": ["home", "savings"], "income": ["wages"], "spending": ["rent", "leisure"], "transactions": [], "earlier_relief": ["plan"]},
  "procedures": [
    {"name": "Plan", "covers": [{"kinds": ["card", "loan", "tax"]}], "unprotected_belongings": "paid_for", "allowances": [{"name": "Housing", "kinds": ["rent"], "allows": "actual"}], "cost": {"fee": 75.25, "months": 6, "max_months": 18, "charge_percent": 7.25, "spread_fee": true}},
    {"name": "Fee first", "covers": [{"kinds": ["card", "loan", "tax"]}], "unprotected_belongings": "paid_for", "allowances": [{"name": "Housing", "kinds": ["rent"], "allows": "actual"}], "cost": {"fee": 75.25, "months": 6, "max_months": 18, "charge_percent": 7.25}}
  ]
}
