{
  "date": "2027-01-09",
  "client": "Ana",
  "members": [{"name": "Ana"}, {"name": "Ben"}],
  "debts": [
    {"name": "Card A", "kind": "card", "balance": 1000, "borrowers": ["Ana"]},
    {"name": "Card B", "kind": "card", "balance": 1000, "borrowers": ["Ana"]},
    {"name": "Loan", "kind": "loan", "balance": 1000, "borrowers": ["Ana"]},
    {"name": "Tax", "kind": "tax", "balance": 4000, "borrowers": ["Ana"]}
  ],
  "belongings": [{"name": "Savings", "kind": "savings", "value": 100.01, "owners": {"Ana": 100}}],
  "income": [{"kind": "wages", "amount": 1900, "per": "month"}],
  "spending": [{"kind": "rent", "amount": 2000, "per": "month"}],
  "transactions": []
}
