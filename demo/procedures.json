{
  "kinds": {
    "debts": ["card", "loan", "utility", "tax", "fine", "student loan", "child support"],
    "belongings": ["home", "vehicle", "household goods", "work tools", "savings", "pension"]
  },
  "procedures": [
    {
      "name": "Small debt order",
      "covers": [{"kinds": ["card", "loan", "utility", "tax"]}]
    },
    {
      "name": "Bankruptcy",
      "covers": [
        {"kinds": ["card", "loan", "utility"]},
        {"kinds": ["tax"], "older_than": {"years": 3}}
      ],
      "covers_shortfalls": true
    },
    {
      "name": "Court repayment plan",
      "covers": [{"kinds": ["card", "loan", "utility", "tax", "fine"]}],
      "covers_shortfalls": true,
      "pauses_joint_collection": true
    },
    {
      "name": "Voluntary arrangement",
      "covers": [{"kinds": ["card", "loan"]}]
    }
  ]
}
