{
  "kinds": {"debts": ["card", "loan", "tax"], "belongings": ["home", "savings"], "income": ["wages"], "spending": ["rent", "leisure"], "transactions": [], "earlier_relief": ["plan"]},
  "procedures": [
    {"name": "Bankruptcy", "covers": [{"kinds": ["card", "loan", "tax"]}], "unprotected_belongings": "sold", "allowances": [{"name": "Housing", "kinds": ["rent"], "allows": "actual"}], "cost": {"fee": 680, "months": 12, "max_months": 36, "charge_percent": 15, "spread_fee": true}},
    {"name": "Plan", "covers": [{"kinds": ["card", "loan", "tax"]}], "unprotected_belongings": "kept", "allowances": [{"name": "Housing", "kinds": ["rent"], "allows": "actual"}], "cost": {"fee": 50, "months": 36, "max_months": 60, "charge_percent": 15, "spread_fee": true}},
    {"name": "Free plan", "covers": [{"kinds": ["card", "loan", "tax"]}], "unprotected_belongings": "kept", "allowances": [{"name": "Housing", "kinds": ["rent"], "allows": "actual"}], "cost": {"months": 12, "max_months": 24, "spread_fee": true}}
  ]
}
