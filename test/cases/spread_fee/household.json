{
  "date": "2027-01-09",
  "client": "Ana",
  "members": [{"name": "Ana"}, {"name": "Ben"}],
  "debts": [
    {"name": "Card", "kind": "card", "balance": 14000, "borrowers": ["Ana"]},
    {"name": "Loan", "kind": "loan", "balance": 6000, "borrowers": ["Ana", "Ben"]},
    {"name": "Tax", "kind": "tax", "balance": 2300, "borrowers": ["Ana"]}
  ],
  "belongings": [],
  "income": [{"kind": "wages", "amount": 2470, "per": "month"}],
  "spending": [{"kind": "rent", "amount": 2000, "per": "month"}],
  "transactions": []
}
