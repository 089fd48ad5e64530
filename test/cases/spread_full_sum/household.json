{
  "date": "2027-01-09",
  "client": "Ana",
  "members": [{"name": "Ana"}, {"name": "Ben"}],
  "debts": [{"name": "Card", "kind": "card", "balance": 3485, "borrowers": ["Ana"]}],
  "belongings": [{"name": "Savings", "kind": "savings", "value": 5000, "owners": {"Ana": 100}}],
  "income": [{"kind": "wages", "amount": 2250, "per": "month"}],
  "spending": [{"kind": "rent", "amount": 2000, "per": "month"}],
  "transactions": []
}
