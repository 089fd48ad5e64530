{
  "date": "2027-01-09",
  "client": "Ana",
  "members": [{"name": "Ana"}, {"name": "Ben"}],
  "debts": [
    {"name": "Card", "kind": "card", "balance": 20000, "borrowers": ["Ana"]},
    {"name": "Tax", "kind": "tax", "balance": 10800, "borrowers": ["Ana"]}
  ],
  "belongings": [{"name": "House", "kind": "home", "value": 22000, "owners": {"Ana": 100}}],
  "income": [{"kind": "wages", "amount": 2200, "per": "month"}],
  "spending": [{"kind": "rent", "amount": 2000, "per": "month"}],
  "transactions": []
}
