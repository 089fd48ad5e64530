{
  "date": "2027-01-09",
  "client": "Ana",
  "members": [{"name": "Ana"}, {"name": "Ben"}],
  "debts": [
    {"name": "Card", "kind": "card", "balance": 4500, "borrowers": ["Ana"]}
  ],
  "belongings": [{"name": "Savings", "kind": "savings", "value": 40000, "owners": {"Ana": 100}}],
  "income": [{"kind": "wages", "amount": 2300, "per": "month"}],
  "spending": [{"kind": "rent", "amount": 2000, "per": "month"}],
  "transactions": []
}
