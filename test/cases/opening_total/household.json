{
  "date": "2027-01-09",
  "client": "Ana",
  "members": [{"name": "Ana", "earlier_relief": [{"kind": "order", "date": "2026-04-14"}]}],
  "debts": [
    {"name": "Card", "kind": "card", "balance": 1000, "borrowers": ["Ana"]},
    {"name": "Income tax", "kind": "tax", "balance": 9000, "borrowers": ["Ana"], "owed_since": "2024-04-15"}
  ],
  "belongings": [{"name": "Plot", "kind": "home", "value": 3550, "owners": {"Ana": 100}}],
  "income": [{"kind": "wages", "amount": 250, "per": "month"}],
  "spending": [],
  "transactions": []
}
