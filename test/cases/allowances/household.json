{
  "date": "2027-01-09",
  "client": "Ana",
  "members": [{"name": "Ana"}, {"name": "Ben"}, {"name": "Cy", "is_child": true}],
  "debts": [
    {"name": "Card", "kind": "card", "balance": 9000, "borrowers": ["Ana"]}
  ],
  "belongings": [],
  "income": [
    {"kind": "wages", "amount": 300, "per": "week"},
    {"kind": "wages", "amount": 2700, "per": "quarter"},
    {"kind": "benefit", "amount": 100, "per": "fortnight"}
  ],
  "spending": [
    {"kind": "rent", "amount": 900, "per": "month"},
    {"kind": "food", "amount": 130, "per": "week"},
    {"kind": "travel", "amount": 1000, "per": "year"},
    {"kind": "leisure", "amount": 40, "per": "month"}
  ],
  "transactions": []
}
