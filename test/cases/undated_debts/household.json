{
  "date": "2027-01-09",
  "client": "Ana",
  "members": [
    {"name": "Ana"},
    {"name": "Ben"}
  ],
  "debts": [
    {"name": "Card", "kind": "card", "balance": 9000, "borrowers": ["Ana"]},
    {"name": "Income tax", "kind": "tax", "balance": 2300, "borrowers": ["Ana"]},
    {"name": "Ben's tax", "kind": "tax", "balance": 700, "borrowers": ["Ben"]},
    {"name": "Road tax", "kind": "tax", "balance": 200, "borrowers": ["Ana"]}
  ],
  "belongings": [],
  "income": [{"kind": "wages", "amount": 250, "per": "month"}],
  "spending": [],
  "transactions": []
}
