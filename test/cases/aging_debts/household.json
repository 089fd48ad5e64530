{
  "date": "2027-01-09",
  "client": "Ana",
  "members": [{"name": "Ana", "earlier_relief": [{"kind": "plan", "date": "2025-06-30"}]}, {"name": "Ben"}],
  "debts": [
    {"name": "Card", "kind": "card", "balance": 9000, "borrowers": ["Ana"]},
    {"name": "Tax", "kind": "tax", "balance": 5000, "borrowers": ["Ana"], "owed_since": "2024-04-15"}
  ],
  "belongings": [],
  "income": [{"kind": "wages", "amount": 2100, "per": "month"}],
  "spending": [{"kind": "rent", "amount": 2000, "per": "month"}],
  "transactions": []
}
