{
  "kinds": {"debts": ["card", "loan", "tax"], "belongings": ["home", "vehicle", "goods"], "income": ["wages", "benefit"], "spending": ["rent", "food", "travel", "leisure"], "transactions": ["repayment", "transfer"], "earlier_relief": ["order", "bankruptcy"]},
  "procedures": [
    {"name": "Tax relief", "covers": [{"kinds": ["tax"], "older_than": {"years": 3}}], "unprotected_belongings": "sold", "entry": {"max_debt": 5000}}
  ]
}
