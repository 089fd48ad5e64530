{
  "date": "2027-01-09",
  "client": "Ana",
  "members": [{"name": "Ana", "earlier_relief": [{"kind": "plan", "date": "2025-06-30"}]}, {"name": "Ben"}],
  "debts": [{"name": "Card", "kind": "card", "balance": 9000, "borrowers": ["Ana"]}],
  "belongings": [{"name": "Savings", "kind": "savings", "value": 1050, "owners": {"Ana": 100}}],
  "income": [{"kind": "wages", "amount": 2100, "per": "month"}],
  "spending": [{"kind": "rent", "amount": 2000, "per": "month"}],
  "transactions": []
}
