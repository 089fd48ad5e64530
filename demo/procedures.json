{
  "kinds": {
    "debts": ["card", "loan", "utility", "tax", "fine", "student loan", "child support"],
    "belongings": ["home", "vehicle", "household goods", "work tools", "savings", "pension"]
  },
  "procedures": [
    {
      "name": "Small debt order",
      "covers": [{"kinds": ["card", "loan", "utility", "tax"]}],
      "exemptions": [
        {"name": "Modest vehicle", "kinds": ["vehicle"], "max_item_value": 4000, "one_item": true},
        {"name": "Essentials", "kinds": ["household goods", "work tools", "pension"]}
      ],
      "unprotected_belongings": "kept"
    },
    {
      "name": "Bankruptcy",
      "covers": [
        {"kinds": ["card", "loan", "utility"]},
        {"kinds": ["tax"], "older_than": {"years": 3}}
      ],
      "covers_shortfalls": true,
      "exemptions": [
        {"name": "Home", "kinds": ["home"], "cap": 25000},
        {"name": "Vehicle", "kinds": ["vehicle"], "cap": 3000, "one_item": true},
        {"name": "Household goods", "kinds": ["household goods"], "cap": 8000, "item_cap": 1000},
        {"name": "Work tools", "kinds": ["work tools"], "cap": 1500},
        {"name": "Pension", "kinds": ["pension"]},
        {"name": "Wildcard", "kinds": ["vehicle", "household goods", "work tools", "savings"], "cap": 1200}
      ],
      "unprotected_belongings": "sold"
    },
    {
      "name": "Court repayment plan",
      "covers": [{"kinds": ["card", "loan", "utility", "tax", "fine"]}],
      "covers_shortfalls": true,
      "pauses_joint_collection": true,
      "exemptions": [
        {"name": "Essentials", "kinds": ["household goods", "work tools", "pension"]},
        {"name": "Allowance", "kinds": ["home", "vehicle", "savings"], "cap": 4000}
      ],
      "unprotected_belongings": "paid_for"
    },
    {
      "name": "Voluntary arrangement",
      "covers": [{"kinds": ["card", "loan"]}],
      "unprotected_belongings": "kept"
    }
  ]
}
