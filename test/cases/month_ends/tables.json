{
  "kinds": {"debts": ["card", "loan", "tax"], "belongings": ["home", "vehicle", "goods"], "income": ["wages", "benefit"], "spending": ["rent", "food", "travel", "leisure"], "transactions": ["repayment", "transfer"], "earlier_relief": ["order", "bankruptcy"]},
  "procedures": [
    {"name": "Residence", "covers": [{"kinds": ["card", "loan"]}], "unprotected_belongings": "sold", "entry": {"residence": {"months": 6}}},
    {"name": "Wait", "covers": [{"kinds": ["card", "loan"]}], "unprotected_belongings": "sold", "entry": {"waits": [{"after": ["order"], "lasts": {"years": 3}}, {"after": ["bankruptcy"], "lasts": "forever"}]}}
  ]
}
