{
  "kinds": {"debts": ["card", "loan", "tax"], "belongings": ["home", "savings"], "income": ["wages"], "spending": ["rent", "leisure"], "transactions": [], "earlier_relief": ["plan"]},
  "procedures": [
    {"name": "Order", "covers": [{"kinds": ["card", "loan", "tax"]}], "unprotected_belongings": "kept", "allowances": [{"name": "Housing", "kinds": ["rent"], "allows": "actual"}], "cost": {"fee": 90, "max_months": 6, "spread_fee": true}},
    {"name": "Cheap order", "covers": [{"kinds": ["card", "loan", "tax"]}], "unprotected_belongings": "kept", "allowances": [{"name": "Housing", "kinds": ["rent"], "allows": "actual"}], "cost": {"fee": 25.5, "max_months": 6, "spread_fee": true}}
  ]
}
