{
  "date": "2027-01-09",
  "client": "Ana",
  "members": [
    {"name": "Ana", "resident_since": "2015-08-01", "earlier_relief": [{"kind": "small debt order", "date": "2021-06-30"}]},
    {"name": "Ben", "resident_since": "2026-10-01"},
    {"name": "Cy", "is_child": true}
  ],
  "others": ["Rosa", "Luis", "Visa"],
  "debts": [
    {"name": "Visa card", "kind": "card", "balance": 8420.55, "borrowers": ["Ana"]},
    {"name": "Credit union loan", "kind": "loan", "balance": 6000, "borrowers": ["Ana", "Ben"]},
    {"name": "Income tax", "kind": "tax", "balance": 2300, "borrowers": ["Ana"], "owed_since": "2024-04-15"},
    {"name": "Student loan", "kind": "student loan", "balance": 11250, "borrowers": ["Ana", "Rosa"]},
    {"name": "Van loan", "kind": "loan", "balance": 3100, "borrowers": ["Ana"], "secured_on": "Van"}
  ],
  "belongings": [
    {"name": "Car", "kind": "vehicle", "value": 7000, "owners": {"Ana": 50, "Ben": 50}},
    {"name": "Van", "kind": "vehicle", "value": 2600, "owners": {"Ana": 100}},
    {"name": "Furniture", "kind": "household goods", "value": 1800, "owners": {"Ana": 50, "Ben": 50}},
    {"name": "Catering equipment", "kind": "work tools", "value": 1900, "owners": {"Ana": 100}},
    {"name": "Savings account", "kind": "savings", "value": 1250, "owners": {"Ana": 100}}
  ],
  "income": [
    {"kind": "wages", "amount": 390, "per": "week"},
    {"kind": "wages", "amount": 1150, "per": "month"},
    {"kind": "disability benefit", "amount": 180, "per": "month"}
  ],
  "spending": [
    {"kind": "rent", "amount": 1200, "per": "month"},
    {"kind": "utilities", "amount": 630, "per": "quarter"},
    {"kind": "food", "amount": 165, "per": "week"},
    {"kind": "clothing", "amount": 900, "per": "year"},
    {"kind": "transport", "amount": 410, "per": "month"},
    {"kind": "leisure", "amount": 90, "per": "month"}
  ],
  "transactions": [
    {"date": "2026-09-20", "kind": "repayment", "by": ["Ana"], "party": "Rosa", "is_connected": true, "amount": 400},
    {"date": "2026-11-20", "kind": "repayment", "by": ["Ana"], "party": "Rosa", "is_connected": true, "amount": 350},
    {"date": "2026-12-02", "kind": "repayment", "by": ["Ana"], "party": "Visa", "is_connected": false, "amount": 120},
    {"date": "2026-03-14", "kind": "transfer", "by": ["Ana"], "party": "Luis", "is_connected": true, "amount": 1500, "received": 500}
  ]
}
