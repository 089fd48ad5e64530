{
  "kinds": {"debts": ["card", "loan", "tax"], "belongings": ["home", "savings"], "income": ["wages"], "spending": ["rent", "leisure"], "transactions": [], "earlier_relief": ["plan"]},
  "procedures": [
    {"name": "Plan", "covers": [{"kinds": ["card", "loan", "tax"]}], "unprotected_belongings": "paid_for", "allowances": [{"name": "Housing", "kinds": ["rent"], "allows": "actual"}], "cost": {"fee": 310, "months": 24, "max_months": 60, "charge_percent": 7.25, "priority": ["tax"], "spread_fee": true}},
    {"name": "Fee first", "covers": [{"kinds": ["card", "loan", "tax"]}], "unprotected_belongings": "paid_for", "allowances": [{"name": "Housing", "kinds": ["rent"], "allows": "actual"}], "cost": {"fee": 310, "months": 24, "max_months": 60, "charge_percent": 7.25, "priority": ["tax"], "spread_fee": false}}
  ]
}
