{
  "kinds": {"debts": ["card", "loan", "tax"], "belongings": ["home", "savings"], "income": ["wages"], "spending": ["rent", "leisure"], "transactions": [], "earlier_relief": ["plan"]},
  "procedures": [
    {"name": "Order", "covers": [{"kinds": ["card", "loan", "tax"]}], "unprotected_belongings": "kept", "allowances": [{"name": "Housing", "kinds": ["rent"], "allows": "actual"}], "cost": {"fee": 90, "max_months": 6, "spread_fee": true}},
    {"name": "Bankruptcy", "covers": [{"kinds": ["card", "loan", "tax"]}], "unprotected_belongings": "sold", "allowances": [{"name": "Housing", "kinds": ["rent"], "allows": "actual"}], "cost": {"fee": 680, "months": 12, "max_months": 36, "charge_percent": 15, "spread_fee": true}}
  ]
}
