{
  "date": "2027-01-09",
  "client": "Ana",
  "members": [{"name": "Ana"}, {"name": "Ben"}],
  "debts": [
    {"name": "Card", "kind": "card", "balance": 9000, "borrowers": ["Ana"]},
    {"name": "First mortgage", "kind": "loan", "balance": 150000, "borrowers": ["Ana", "Ben"], "secured_on": "House"},
    {"name": "Second mortgage", "kind": "loan", "balance": 45000, "borrowers": ["Ana", "Rosa"], "secured_on": "House"}
  ],
  "belongings": [
    {"name": "House", "kind": "home", "value": 180000, "owners": {"Ana": 50, "Ben": 50}}
  ],
  "income": [],
  "spending": [],
  "transactions": [],
  "others": ["Rosa"]
}
