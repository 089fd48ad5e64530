{
  "kinds": {"debts": ["card", "loan", "tax", "fine"], "belongings": ["home", "savings"], "income": ["wages"], "spending": ["rent", "leisure"], "transactions": [], "earlier_relief": ["plan"]},
  "procedures": [
    {"name": "Just enough", "covers": [{"kinds": ["card", "loan", "tax"]}], "unprotected_belongings": "paid_for", "allowances": [{"name": "Housing", "kinds": ["rent"], "allows": "actual"}], "exemptions": [{"name": "Home", "kinds": ["home"], "cap": 10000}], "cost": {"months": 36, "max_months": 60, "charge_percent": 10, "priority": ["tax"]}},
    {"name": "House too dear", "covers": [{"kinds": ["card", "loan", "tax"]}], "unprotected_belongings": "paid_for", "allowances": [{"name": "Housing", "kinds": ["rent"], "allows": "actual"}], "exemptions": [{"name": "Home", "kinds": ["home"], "cap": 9999.99}], "cost": {"months": 36, "max_months": 60}},
    {"name": "Tax too dear", "covers": [{"kinds": ["card", "loan", "tax"]}], "unprotected_belongings": "kept", "allowances": [{"name": "Housing", "kinds": ["rent"], "allows": "actual"}], "cost": {"months": 59, "charge_percent": 10, "priority": ["tax"]}}
  ]
}
