{
  "date": "2027-01-09",
  "client": "Ana",
  "members": [{"name": "Ana"}, {"name": "Ben"}],
  "debts": [
    {"name": "Card", "kind": "card", "balance": 18000, "borrowers": ["Ana"]},
    {"name": "Loan", "kind": "loan", "balance": 6000, "borrowers": ["Ana", "Ben"]},
    {"name": "Tax", "kind": "tax", "balance": 2000, "borrowers": ["Ana"]},
    {"name": "Fine", "kind": "fine", "balance": 500, "borrowers": ["Ana"]}
  ],
  "belongings": [{"name": "House", "kind": "home", "value": 27000, "owners": {"Ana": 100}}],
  "income": [{"kind": "wages", "amount": 2400, "per": "month"}],
  "spending": [{"kind": "rent", "amount": 2000, "per": "month"}, {"kind": "leisure", "amount": 90, "per": "month"}],
  "transactions": []
}
