{
  "kinds": {"debts": ["card", "loan", "tax"], "belongings": ["home", "vehicle", "goods"], "income": ["wages", "benefit"], "spending": ["rent", "food", "travel", "leisure"], "transactions": ["repayment", "transfer"], "earlier_relief": ["order", "bankruptcy"]},
  "procedures": [
    {"name": "Benefit ignored", "covers": [{"kinds": ["card", "loan"]}], "unprotected_belongings": "sold", "ignored_income": ["benefit"], "allowances": [{"name": "Housing", "kinds": ["rent"], "allows": "actual"}, {"name": "Food", "kinds": ["food"], "allows": {"up_to": {"per_adult": 200, "per_child": 120}}}, {"name": "Travel", "kinds": ["travel"], "allows": {"standard": {"base": 150}}}], "entry": {"max_income": {"base": 1000, "per_adult": 500, "per_child": 200}, "max_surplus": 630}},
    {"name": "Benefit counted", "covers": [{"kinds": ["card", "loan"]}], "unprotected_belongings": "sold", "allowances": [{"name": "Housing", "kinds": ["rent"], "allows": "actual"}, {"name": "Food", "kinds": ["food"], "allows": {"up_to": {"per_adult": 200, "per_child": 120}}}, {"name": "Travel", "kinds": ["travel"], "allows": {"standard": {"base": 150}}}], "entry": {"max_income": {"base": 1000, "per_adult": 500, "per_child": 200}, "max_surplus": 630}}
  ]
}
