{
  "date": "2027-01-09",
  "client": "Ana",
  "members": [{"name": "Ana"}, {"name": "Ben"}],
  "debts": [
    {"name": "Card", "kind": "card", "balance": 9000, "borrowers": ["Ana"]}
  ],
  "belongings": [],
  "income": [],
  "spending": [],
  "transactions": [
    {"date": "2026-06-01", "kind": "transfer", "by": ["Ana"], "party": "Luis", "is_connected": true, "amount": 800, "received": 300},
    {"date": "2025-03-14", "kind": "transfer", "by": ["Ana"], "party": "Luis", "is_connected": true, "amount": 1500, "received": 500},
    {"date": "2026-09-01", "kind": "transfer", "by": ["Ana"], "party": "Luis", "is_connected": true, "amount": 200, "received": 900}
  ],
  "others": ["Luis"]
}
