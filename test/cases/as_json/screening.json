{
  "client": "Ana",
  "date": "2027-01-09",
  "total_owed": 9500.00,
  "options": [
    {
      "procedure": "Plan",
      "status": "available",
      "barriers": [],
      "covered": 9000.00,
      "surviving": 500.00,
      "debts": [
        {
          "name": "Card",
          "balance": 9000.00,
          "covered": 9000.00,
          "surviving": 0.00,
          "survives_because": [],
          "still_liable": []
        },
        {
          "name": "Fine",
          "balance": 500.00,
          "covered": 0.00,
          "surviving": 500.00,
          "survives_because": [
            "kind_not_covered"
          ],
          "still_liable": []
        }
      ],
      "belongings": [
        {
          "name": "Savings",
          "stake": 1050.00,
          "exempt": [],
          "unprotected": 1050.00,
          "risks": [
            "buyout"
          ],
          "other_owners": []
        }
      ],
      "exemptions": [],
      "may_protect_more": false,
      "budget": {
        "income": 2100.00,
        "ignored_income": 0.00,
        "spending": [
          {
            "name": "Housing",
            "spent": 2000.00,
            "allowed": 2000.00
          }
        ],
        "surplus": 100.00
      },
      "flags": [],
      "cost": {
        "fee": 50.00,
        "sales": 0.00,
        "payments": 1050.00,
        "total": 1100.00,
        "monthly": 100.00,
        "months": 11,
        "last_payment": 50.00,
        "charge": 76.13,
        "written_off": 8026.13,
        "debts": [
          {
            "name": "Card",
            "paid": 973.87,
            "written_off": 8026.13
          },
          {
            "name": "Fine",
            "paid": 0.00,
            "written_off": 0.00
          }
        ]
      }
    },
    {
      "procedure": "Short plan",
      "status": "blocked",
      "barriers": [
        {
          "cause": {
            "unaffordable": {
              "actual": 1050.00,
              "limit": 600.00
            }
          }
        }
      ],
      "covered": 9000.00,
      "surviving": 500.00,
      "debts": [
        {
          "name": "Card",
          "balance": 9000.00,
          "covered": 9000.00,
          "surviving": 0.00,
          "survives_because": [],
          "still_liable": []
        },
        {
          "name": "Fine",
          "balance": 500.00,
          "covered": 0.00,
          "surviving": 500.00,
          "survives_because": [
            "kind_not_covered"
          ],
          "still_liable": []
        }
      ],
      "belongings": [
        {
          "name": "Savings",
          "stake": 1050.00,
          "exempt": [],
          "unprotected": 1050.00,
          "risks": [
            "buyout"
          ],
          "other_owners": []
        }
      ],
      "exemptions": [],
      "may_protect_more": false,
      "budget": {
        "income": 2100.00,
        "ignored_income": 0.00,
        "spending": [
          {
            "name": "Housing",
            "spent": 2000.00,
            "allowed": 2000.00
          }
        ],
        "surplus": 100.00
      },
      "flags": []
    }
  ]
}
