{
  "date": "2027-01-09",
  "client": "Ana",
  "members": [
    {"name": "Ana"},
    {"name": "Ben"}
  ],
  "debts": [{"name": "Card", "kind": "card", "balance": 9000, "borrowers": ["Ana"]}],
  "belongings": [],
  "income": [{"kind": "wages", "amount": 250, "per": "month"}],
  "spending": [],
  "transactions": []
}
