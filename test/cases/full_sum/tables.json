{
  "kinds": {"debts": ["card", "loan", "tax", "fine"], "belongings": ["home", "savings"], "income": ["wages"], "spending": ["rent", "leisure"], "transactions": [], "earlier_relief": ["plan"]},
  "procedures": [
    {"name": "Sale", "covers": [{"kinds": ["card", "loan", "tax"]}], "unprotected_belongings": "sold", "allowances": [{"name": "Housing", "kinds": ["rent"], "allows": "actual"}], "cost": {"months": 36, "charge_percent": 10}},
    {"name": "Small sale", "covers": [{"kinds": ["card", "loan", "tax"]}], "unprotected_belongings": "sold", "allowances": [{"name": "Housing", "kinds": ["rent"], "allows": "actual"}], "exemptions": [{"name": "Savings", "kinds": ["savings"], "cap": 35100}], "cost": {"months": 36, "charge_percent": 10}},
    {"name": "Plan", "covers": [{"kinds": ["card", "loan", "tax"]}], "unprotected_belongings": "paid_for", "allowances": [{"name": "Housing", "kinds": ["rent"], "allows": "actual"}], "cost": {"months": 12, "max_months": 24, "charge_percent": 7.25}}
  ]
}
