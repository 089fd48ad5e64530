{
  "client": "Ana",
  "date": "2027-01-09",
  "total_owed": 9000.00,
  "options": [
    {
      "procedure": "Plan",
      "status": "available",
      "barriers": [],
      "covered": 9000.00,
      "surviving": 0.00,
      "debts": [
        {
          "name": "Card",
          "balance": 9000.00,
          "covered": 9000.00,
          "surviving": 0.00,
          "survives_because": [],
          "still_liable": []
        }
      ],
      "belongings": [
        {
          "name": "Savings",
          "stake": 1050.00,
          "exempt": [],
          "unprotected": 1050.00,
          "risks": [
            "buyout"
          ],
          "other_owners": []
        }
      ],
      "exemptions": [],
      "may_protect_more": false,
      "budget": {
        "income": 2100.00,
        "ignored_income": 0.00,
        "spending": [
          {
            "name": "Housing",
            "spent": 2000.00,
            "allowed": 2000.00
          }
        ],
        "surplus": 100.00
      },
      "flags": [],
      "cost": {
        "fee": 75.25,
        "fee_due": 0.00,
        "sales": 0.00,
        "payments": 1050.00,
        "total": 1125.25,
        "monthly": 100.00,
        "months": 12,
        "last_payment": 25.25,
        "charge": 76.13,
        "written_off": 8026.13,
        "debts": [
          {
            "name": "Card",
            "paid": 973.87,
            "written_off": 8026.13
          }
        ]
      }
    },
    {
      "procedure": "Fee first",
      "status": "available",
      "barriers": [],
      "covered": 9000.00,
      "surviving": 0.00,
      "debts": [
        {
          "name": "Card",
          "balance": 9000.00,
          "covered": 9000.00,
          "surviving": 0.00,
          "survives_because": [],
          "still_liable": []
        }
      ],
      "belongings": [
        {
          "name": "Savings",
          "stake": 1050.00,
          "exempt": [],
          "unprotected": 1050.00,
          "risks": [
            "buyout"
          ],
          "other_owners": []
        }
      ],
      "exemptions": [],
      "may_protect_more": false,
      "budget": {
        "income": 2100.00,
        "ignored_income": 0.00,
        "spending": [
          {
            "name": "Housing",
            "spent": 2000.00,
            "allowed": 2000.00
          }
        ],
        "surplus": 100.00
      },
      "flags": [],
      "cost": {
        "fee": 75.25,
        "sales": 0.00,
        "payments": 1050.00,
        "total": 1125.25,
        "monthly": 100.00,
        "months": 11,
        "last_payment": 50.00,
        "charge": 76.13,
        "written_off": 8026.13,
        "debts": [
          {
            "name": "Card",
            "paid": 973.87,
            "written_off": 8026.13
          }
        ]
      }
    }
  ]
}
