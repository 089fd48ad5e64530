{
  "date": "2027-01-09",
  "client": "Ana",
  "members": [
    {"name": "Ana"},
    {"name": "Ben"}
  ],
  "others": ["Rosa"],
  "debts": [
    {"name": "Visa card", "kind": "card", "balance": 8420.55, "borrowers": ["Ana"]},
    {"name": "Credit union loan", "kind": "loan", "balance": 6000, "borrowers": ["Ana", "Ben"]},
    {"name": "Income tax", "kind": "tax", "balance": 2300, "borrowers": ["Ana"], "owed_since": "2024-04-15"},
    {"name": "Student loan", "kind": "student loan", "balance": 11250, "borrowers": ["Ana", "Rosa"]}
  ]
}
