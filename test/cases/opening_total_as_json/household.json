{
  "date": "2027-01-09",
  "client": "Ana",
  "members": [
    {"name": "Ana"},
    {"name": "Ben"}
  ],
  "debts": [
    {"name": "Income tax", "kind": "tax", "balance": 2000, "borrowers": ["Ana"], "owed_since": "2024-04-15"},
    {"name": "Road tax", "kind": "tax", "balance": 200, "borrowers": ["Ana"]}
  ],
  "belongings": [],
  "income": [{"kind": "wages", "amount": 250, "per": "month"}],
  "spending": [],
  "transactions": []
}
