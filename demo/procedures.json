{
  "kinds": {
    "debts": ["card", "loan", "utility", "tax", "fine", "student loan", "child support"],
    "belongings": ["home", "vehicle", "household goods", "work tools", "savings", "pension"],
    "income": ["wages", "pension", "disability benefit"],
    "spending": ["rent", "utilities", "food", "clothing", "transport", "leisure"],
    "transactions": ["repayment", "transfer"],
    "earlier_relief": ["small debt order", "bankruptcy"]
  },
  "procedures": [
    {
      "name": "Small debt order",
      "covers": [{"kinds": ["card", "loan", "utility", "tax"]}],
      "exemptions": [
        {"name": "Modest vehicle", "kinds": ["vehicle"], "max_item_value": 4000, "one_item": true},
        {"name": "Essentials", "kinds": ["household goods", "work tools", "pension"]}
      ],
      "unprotected_belongings": "kept",
      "ignored_income": ["disability benefit"],
      "allowances": [
        {"name": "Housing", "kinds": ["rent", "utilities"], "allows": "actual"},
        {"name": "Living costs", "kinds": ["food", "clothing"], "allows": {"up_to": {"per_adult": 320, "per_child": 190}}},
        {"name": "Transport", "kinds": ["transport"], "allows": {"up_to": {"base": 350}}}
      ],
      "reviews": [
        {"name": "Favoring a relative", "kinds": ["repayment"], "within": {"months": 6}, "min_total": 500, "connected_only": true, "blocks_entry": true},
        {"name": "Gift or cheap sale", "kinds": ["transfer"], "within": {"years": 2}}
      ],
      "entry": {
        "max_debt": 30000,
        "max_unprotected": 5000,
        "barred_belongings": ["home"],
        "max_surplus": 500,
        "waits": [{"after": ["small debt order", "bankruptcy"], "lasts": {"years": 6}}]
      },
      "cost": {"fee": 90}
    },
    {
      "name": "Bankruptcy",
      "covers": [
        {"kinds": ["card", "loan", "utility"]},
        {"kinds": ["tax"], "older_than": {"years": 3}}
      ],
      "covers_shortfalls": true,
      "exemptions": [
        {"name": "Home", "kinds": ["home"], "cap": 25000},
        {"name": "Vehicle", "kinds": ["vehicle"], "cap": 3000, "one_item": true},
        {"name": "Household goods", "kinds": ["household goods"], "cap": 8000, "item_cap": 1000},
        {"name": "Work tools", "kinds": ["work tools"], "cap": 1500},
        {"name": "Pension", "kinds": ["pension"]},
        {"name": "Wildcard", "kinds": ["vehicle", "household goods", "work tools", "savings"], "cap": 1200}
      ],
      "unprotected_belongings": "sold",
      "ignored_income": ["disability benefit"],
      "allowances": [
        {"name": "Housing", "kinds": ["rent", "utilities"], "allows": "actual"},
        {"name": "Living costs", "kinds": ["food", "clothing"], "allows": {"standard": {"per_adult": 320, "per_child": 190}}},
        {"name": "Transport", "kinds": ["transport"], "allows": {"up_to": {"base": 350}}}
      ],
      "reviews": [
        {"name": "Favoring a creditor", "kinds": ["repayment"], "within": {"days": 90}, "min_total": 600},
        {"name": "Favoring a relative", "kinds": ["repayment"], "within": {"years": 1}, "min_total": 600, "connected_only": true},
        {"name": "Gift or cheap sale", "kinds": ["transfer"], "within": {"years": 2}}
      ],
      "entry": {
        "min_debt": 5000,
        "debt_counted": "all",
        "max_income": {"base": 2400, "per_adult": 700, "per_child": 500},
        "residence": {"days": 180},
        "waits": [{"after": ["bankruptcy"], "lasts": {"years": 8}}]
      },
      "cost": {"fee": 680, "months": 12, "charge_percent": 15, "priority": ["tax"]}
    },
    {
      "name": "Court repayment plan",
      "covers": [{"kinds": ["card", "loan", "utility", "tax", "fine"]}],
      "covers_shortfalls": true,
      "pauses_joint_collection": true,
      "exemptions": [
        {"name": "Essentials", "kinds": ["household goods", "work tools", "pension"]},
        {"name": "Allowance", "kinds": ["home", "vehicle", "savings"], "cap": 4000}
      ],
      "unprotected_belongings": "paid_for",
      "allowances": [
        {"name": "Housing", "kinds": ["rent", "utilities"], "allows": "actual"},
        {"name": "Living costs", "kinds": ["food", "clothing"], "allows": {"up_to": {"per_adult": 320, "per_child": 190}}},
        {"name": "Transport", "kinds": ["transport"], "allows": {"up_to": {"base": 350}}}
      ],
      "entry": {"min_surplus": 150},
      "cost": {"fee": 310, "months": 24, "max_months": 60, "charge_percent": 7.25, "priority": ["tax", "fine"]}
    },
    {
      "name": "Voluntary arrangement",
      "covers": [{"kinds": ["card", "loan"]}],
      "unprotected_belongings": "kept",
      "allowances": [
        {"name": "Essentials", "kinds": ["rent", "utilities", "food", "clothing", "transport"], "allows": "actual"}
      ],
      "entry": {"min_debt": 7500, "min_surplus": 500},
      "cost": {"months": 60, "charge_percent": 20}
    }
  ]
}
