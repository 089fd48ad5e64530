{
  "date": "2027-01-09",
  "client": "Ana",
  "members": [{"name": "Ana", "earlier_relief": [{"kind": "order", "date": "2021-06-30"}]}],
  "debts": [
    {"name": "Card", "kind": "card", "balance": 9000, "borrowers": ["Ana"]},
    {"name": "Fine", "kind": "fine", "balance": 1000, "borrowers": ["Ana"]},
    {"name": "Income tax", "kind": "tax", "balance": 2300, "borrowers": ["Ana"], "owed_since": "2024-04-15"}
  ],
  "belongings": [],
  "income": [{"kind": "wages", "amount": 250, "per": "month"}],
  "spending": [],
  "transactions": []
}
