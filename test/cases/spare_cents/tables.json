{
  "kinds": {"debts": ["card", "loan", "tax", "fine"], "belongings": ["home", "savings"], "income": ["wages"], "spending": ["rent", "leisure"], "transactions": [], "earlier_relief": ["plan"]},
  "procedures": [
    {"name": "Equal shares", "covers": [{"kinds": ["card", "loan", "tax"]}], "unprotected_belongings": "sold", "allowances": [{"name": "Housing", "kinds": ["rent"], "allows": "actual"}], "cost": {"months": 36}},
    {"name": "Cards first", "covers": [{"kinds": ["card", "loan", "tax"]}], "unprotected_belongings": "sold", "allowances": [{"name": "Housing", "kinds": ["rent"], "allows": "actual"}], "cost": {"priority": ["card"]}},
    {"name": "Order", "covers": [{"kinds": ["card", "loan", "tax"]}], "unprotected_belongings": "kept", "allowances": [{"name": "Housing", "kinds": ["rent"], "allows": "actual"}], "cost": {"fee": 90, "months": 12}}
  ]
}
