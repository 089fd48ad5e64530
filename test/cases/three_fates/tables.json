{
  "kinds": {"debts": ["card", "loan", "tax", "fine"], "belongings": ["home", "savings"], "income": ["wages"], "spending": ["rent", "leisure"], "transactions": [], "earlier_relief": ["plan"]},
  "procedures": [
    {"name": "Bankruptcy", "covers": [{"kinds": ["card", "loan", "tax"]}], "unprotected_belongings": "sold", "allowances": [{"name": "Housing", "kinds": ["rent"], "allows": "actual"}], "exemptions": [{"name": "Home", "kinds": ["home"], "cap": 25000}], "cost": {"fee": 680, "months": 12, "charge_percent": 10, "priority": ["tax"]}},
    {"name": "Repayment plan", "covers": [{"kinds": ["card", "loan", "tax"]}], "unprotected_belongings": "paid_for", "allowances": [{"name": "Housing", "kinds": ["rent"], "allows": "actual"}], "exemptions": [{"name": "Home", "kinds": ["home"], "cap": 10000}], "cost": {"fee": 300, "months": 36, "max_months": 60, "charge_percent": 10, "priority": ["tax"]}},
    {"name": "Arrangement", "covers": [{"kinds": ["card", "loan", "tax"]}], "unprotected_belongings": "kept", "allowances": [{"name": "Housing", "kinds": ["rent"], "allows": "actual"}]}
  ]
}
