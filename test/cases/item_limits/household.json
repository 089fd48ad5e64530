{
  "date": "2027-01-09",
  "client": "Ana",
  "members": [{"name": "Ana"}, {"name": "Ben"}],
  "debts": [
    {"name": "Card", "kind": "card", "balance": 9000, "borrowers": ["Ana"]}
  ],
  "belongings": [
    {"name": "Car", "kind": "vehicle", "value": 4000.01, "owners": {"Ana": 50, "Ben": 50}},
    {"name": "Van", "kind": "vehicle", "value": 4000, "owners": {"Ana": 100}},
    {"name": "Piano", "kind": "goods", "value": 1400, "owners": {"Ana": 100}},
    {"name": "Sofa", "kind": "goods", "value": 700, "owners": {"Ana": 100}},
    {"name": "Cottage", "kind": "home", "value": 60000, "owners": {"Ana": 1, "Rosa": 99}}
  ],
  "income": [],
  "spending": [],
  "transactions": [],
  "others": ["Rosa"]
}
