{
  "date": "2027-01-09",
  "client": "Ana",
  "members": [{"name": "Ana"}, {"name": "Ben"}],
  "debts": [
    {"name": "Older tax", "kind": "tax", "balance": 5000, "borrowers": ["Ana"], "owed_since": "2024-04-15"},
    {"name": "Newer tax", "kind": "tax", "balance": 0.01, "borrowers": ["Ana"], "owed_since": "2025-04-15"}
  ],
  "belongings": [],
  "income": [],
  "spending": [],
  "transactions": []
}
