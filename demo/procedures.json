{
  "kinds": {
    "debts": ["card", "loan", "utility", "tax", "fine", "student loan", "child support"]
  },
  "procedures": [
    {
      "name": "Small debt order",
      "covers": [{"kinds": ["card", "loan", "utility", "tax"]}]
    },
    {
      "name": "Bankruptcy",
      "covers": [
        {"kinds": ["card", "loan", "utility"]},
        {"kinds": ["tax"], "older_than": {"years": 3}}
      ]
    },
    {
      "name": "Court repayment plan",
      "covers": [{"kinds": ["card", "loan", "utility", "tax", "fine"]}],
      "pauses_joint_collection": true
    },
    {
      "name": "Voluntary arrangement",
      "covers": [{"kinds": ["card", "loan"]}]
    }
  ]
}
