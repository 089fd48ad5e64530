{
  "date": "2027-01-09",
  "client": "Ana",
  "members": [{"name": "Ana"}, {"name": "Ben"}],
  "debts": [
    {"name": "Card", "kind": "card", "balance": 9000, "borrowers": ["Ana"]}
  ],
  "belongings": [
    {"name": "Car", "kind": "vehicle", "value": 3000, "owners": {"Ana": 66.66, "Ben": 33.33}}
  ],
  "income": [],
  "spending": [],
  "transactions": []
}
