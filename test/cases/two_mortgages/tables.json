{
  "kinds": {"debts": ["card", "loan", "tax"], "belongings": ["home", "vehicle", "goods"], "income": ["wages", "benefit"], "spending": ["rent", "food", "travel", "leisure"], "transactions": ["repayment", "transfer"], "earlier_relief": ["order", "bankruptcy"]},
  "procedures": [
    {"name": "Shortfalls", "covers": [{"kinds": ["card", "loan"]}], "unprotected_belongings": "sold", "covers_shortfalls": true, "pauses_joint_collection": true},
    {"name": "Unsecured only", "covers": [{"kinds": ["card", "loan"]}], "unprotected_belongings": "sold"}
  ]
}
