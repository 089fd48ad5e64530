{
  "kinds": {"debts": ["card", "loan", "tax"], "belongings": ["home", "vehicle", "goods"], "income": ["wages", "benefit"], "spending": ["rent", "food", "travel", "leisure"], "transactions": ["repayment", "transfer"], "earlier_relief": ["order", "bankruptcy"]},
  "procedures": [
    {"name": "Order", "covers": [{"kinds": ["card", "loan"]}], "unprotected_belongings": "sold", "exemptions": [{"name": "Modest vehicle", "kinds": ["vehicle"], "max_item_value": 4000}, {"name": "Goods", "kinds": ["goods"], "cap": 1500, "item_cap": 1000}], "entry": {"barred_belongings": ["home"]}}
  ]
}
