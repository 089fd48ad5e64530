{
  "date": "2027-01-09",
  "client": "Ana",
  "members": [{"name": "Ana", "resident_since": "2026-08-31", "earlier_relief": [{"kind": "order", "date": "2024-02-29"}]}, {"name": "Ben", "earlier_relief": [{"kind": "bankruptcy", "date": "1999-05-01"}]}],
  "debts": [
    {"name": "Card", "kind": "card", "balance": 9000, "borrowers": ["Ana", "Ben"]}
  ],
  "belongings": [],
  "income": [],
  "spending": [],
  "transactions": []
}
