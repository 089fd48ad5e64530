{
  "debts": [
    {"name": "Visa card", "kind": "card", "balance": 8420.55},
    {"name": "Credit union loan", "kind": "loan", "balance": 6000},
    {"name": "Income tax", "kind": "tax", "balance": 2300},
    {"name": "Student loan", "kind": "student loan", "balance": 11250}
  ]
}
