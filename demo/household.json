{
  "date": "2027-01-09",
  "client": "Ana",
  "members": [
    {"name": "Ana"},
    {"name": "Ben"}
  ],
  "others": ["Rosa"],
  "debts": [
    {"name": "Visa card", "kind": "card", "balance": 8420.55, "borrowers": ["Ana"]},
    {"name": "Credit union loan", "kind": "loan", "balance": 6000, "borrowers": ["Ana", "Ben"]},
    {"name": "Income tax", "kind": "tax", "balance": 2300, "borrowers": ["Ana"], "owed_since": "2024-04-15"},
    {"name": "Student loan", "kind": "student loan", "balance": 11250, "borrowers": ["Ana", "Rosa"]},
    {"name": "Van loan", "kind": "loan", "balance": 3100, "borrowers": ["Ana"], "secured_on": "Van"}
  ],
  "belongings": [
    {"name": "Car", "kind": "vehicle", "value": 7000, "owners": {"Ana": 50, "Ben": 50}},
    {"name": "Van", "kind": "vehicle", "value": 2600, "owners": {"Ana": 100}},
    {"name": "Furniture", "kind": "household goods", "value": 1800, "owners": {"Ana": 50, "Ben": 50}},
    {"name": "Catering equipment", "kind": "work tools", "value": 1900, "owners": {"Ana": 100}},
    {"name": "Savings account", "kind": "savings", "value": 1250, "owners": {"Ana": 100}}
  ]
}
