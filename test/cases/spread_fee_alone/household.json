{
  "date": "2027-01-09",
  "client": "Ana",
  "members": [{"name": "Ana"}, {"name": "Ben"}],
  "debts": [{"name": "Card", "kind": "card", "balance": 9000, "borrowers": ["Ana"]}],
  "belongings": [],
  "income": [{"kind": "wages", "amount": 2040, "per": "month"}],
  "spending": [{"kind": "rent", "amount": 2000, "per": "month"}, {"kind": "leisure", "amount": 10, "per": "month"}],
  "transactions": []
}
