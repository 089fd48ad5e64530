{
  "date": "2027-01-09",
  "client": "Ana",
  "members": [
    {"name": "Ana"},
    {"name": "Ben"}
  ],
  "debts": [{"name": "Card", "kind": "card", "balance": 9000, "borrowers": ["Ana"]}],
  "belongings": [],
  "income": [{"kind": "wages", "amount": 250, "per": "month"}],
  "spending": [],
  "transactions": [
    {"date": "2026-09-20", "kind": "repayment", "by": ["Ana"], "party": "İpek Yılmaz", "is_connected": true, "amount": 400},
    {"date": "2026-11-20", "kind": "repayment", "by": ["Ana"], "party": "İPEK YILMAZ", "is_connected": true, "amount": 50},
    {"date": "2026-12-01", "kind": "repayment", "by": ["Ana"], "party": "ipek yilmaz", "is_connected": true, "amount": 50}
  ],
  "others": ["İpek Yılmaz"]
}
