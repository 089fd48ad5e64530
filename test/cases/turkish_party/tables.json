{
  "kinds": {"debts": ["card", "tax", "fine"], "belongings": ["home", "pension"], "income": ["wages", "pension"], "spending": ["rent"], "transactions": ["repayment"], "earlier_relief": ["order"]},
  "procedures": [
    {"name": "Order", "covers": [{"kinds": ["card"]}, {"kinds": ["tax"], "older_than": {"years": 3}}], "unprotected_belongings": "kept", "reviews": [{"name": "Favoring a relative", "kinds": ["repayment"], "within": {"months": 6}, "min_total": 500, "blocks_entry": true}]}
  ]
}
